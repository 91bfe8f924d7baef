// Winds a diary round a period, so that nights which are whole cycles apart lie along one spoke.
import ./diary { Day, Diary, Night }
import ./moon
import ./period { Period, units_per_day }

// The pivot is the night that stays at the top of the coil, at any period.
pub data Winding { pivot: Day, period: Period }

// A turn is counted from the pivot's, and a phase is the way round that turn, in a Period's units.
pub data Place { turn: Int, phase: Int }

pub data Bead { night: Night, place: Place }

// Pivoting on a full moon puts all the full moons at the top when the period is the moon's. The
// one in the middle is used, so that a spoke holds still while the coil twists either side of it.
pub fn Winding.new(diary: Diary, period: Period) -> Winding {
  claim result.period == period

  middle = (diary.first_day() + diary.last_day()) / 2
  Winding { pivot: Day.of(moon.nearest_full_night(middle)) else middle, period }
}

pub fn Winding.place(self, day: Day) -> Place {
  claim 0 <= result.phase < @period.units
  claim along(result, @period) == (day - @pivot) * 10_000

  distance = (day - @pivot) * units_per_day
  Place { turn: distance.floor_div(@period.units), phase: distance.floor_mod(@period.units) }
}

// This is how far a place is along the thread.
spec fn along(place: Place, period: Period) -> Int { place.turn * period.units + place.phase }

pub fn Winding.beads(self, diary: Diary) -> List<Bead> {
  // Each recorded night has one bead, and there are no others.
  claim result.size == diary.nights.size
  claim every i, bead in result {
    bead.night == diary.nights[i] and bead.place == @place(bead.night.day)
  }

  // No night lies on top of another, since each has a whole day of the thread to itself.
  claim every later in 0..result.size {
    every earlier in 0..later {
      along(result[later].place, @period) - along(result[earlier].place, @period) >= 10_000
    }
  }

  diary.nights.map(night => Bead { night, place: @place(night.day) })
}
