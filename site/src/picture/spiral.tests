import /site/src/rules/helpers { diary_of }
import /site/src/rules/period { Period }

type LastDay = Int where 0 <= it < diary.longest_span

test "every night lies between the hub and the rim, at any winding" (
  last: LastDay,
  length: Period,
) {
  nights = diary_of([(0, 1), (last, 1)])
  spiral = Spiral(nights, Winding(nights, length))
  for bead in spiral.winding.beads(nights) {
    radius = spiral.point(bead.place).radius
    expect inner_radius < radius - spiral.pitch / 2.0 and radius + spiral.pitch / 2.0 < outer_radius
  }
}

test "pointing at a night finds that night and no other" (
  last: LastDay,
  day: LastDay,
  length: Period,
) {
  nights = diary_of([(0, 1), (last, 1)])
  spiral = Spiral(nights, Winding(nights, length))
  found = spiral.day_at(nights, spiral.point(spiral.winding.place(day)))
  if day <= last { expect found == day } else { expect found is none }
}
