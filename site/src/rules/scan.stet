// Puts a diary through the whole test: the moon, the week, and the strongest other periods.
import ./diary { Diary }
import ./echoes
import ./finding { Finding }
import ./period { Period }
import ./remainder { Remainder }
import ./rivals { Rivals, score_alone }
import ./score
import ./spokes
import ./sweep { Sweep }
import ./tuning

part proofs/scan

// A strong rhythm has dozens of echoes, which may all outscore a second, fainter rhythm.
const peaks_judged = 40
const fewest_listed = 6

// The findings are the moon's, the week's, and then the peaks' from the highest down.
pub type Scan {
  pub readonly diary: Diary,
  pub readonly allows_for_week: Bool,
  pub readonly sweep: Sweep,
  findings: List<Finding>,
}
  claim @findings.size >= 2
  claim @findings[0].period == period.lunar_month and @findings[1].period == period.week
  claim @sweep.is_about(@diary)
  claim every found in @findings { is_fair(found, @diary, @sweep) }
  claim every found in @findings {
    found.is_allowed_for == (@allows_for_week and found.period == period.week)
  }

// A named period meets the shuffles at that period. Any other was picked out of hundreds, so each
// shuffle gets to pick its best too.
spec fn is_fair(found: Finding, diary: Diary, swept: Sweep) -> Bool {
  found.is_about(diary)
    and if period.is_named(found.period) {
      every rival, scored in found.rival_scores {
        scored == score_alone(diary, rival, found.period)
      }
    } else {
      found.rival_scores == swept.rival_bests and swept.has_tried(found.period)
    }
}

// Counts the shuffled diaries that score less than the real one, each wound and scored by itself.
pub spec fn outscored(diary: Diary, tried: Period) -> Int {
  range_list(0, 200).count(rival => score_alone(diary, rival, tried) < score.score_at(diary, tried))
}

pub fn Scan.new(diary: Diary, allows_for_week: Bool = false) -> Scan {
  claim result.diary == diary and result.allows_for_week == allows_for_week

  shuffles = Rivals(diary)
  swept = Sweep(diary, shuffles)
  moon = Finding(diary, period.lunar_month, shuffles.scores_at(period.lunar_month))
  var week = Finding(diary, period.week, shuffles.scores_at(period.week))
  week.is_allowed_for = allows_for_week
  var findings: List<Finding> = [moon, week]
  for rough_peak in swept.peaks(diary, peaks_judged) {
    peak = sharpened(diary, swept, rough_peak)
    if period.is_named(peak) or is_peak_of(diary, peak, moon) or is_peak_of(diary, peak, week) {
      continue
    }

    findings.push(Finding(diary, peak, swept.rival_bests))
  }

  for i, source in echoes.sources(diary, findings) { findings[i].echo_of = source }
  Scan { diary, allows_for_week, sweep: swept, findings }
}

// The score is level for as long as a spoke stays in its wedges, so the peak is anywhere there.
// This moves it to where the spoke is straightest, among the periods near it that pass.
fn sharpened(diary: Diary, swept: Sweep, peak: Period) -> Period {
  claim result == peak or swept.has_tried(result)

  to_beat = finding.score_to_beat(swept.rival_bests)
  near = swept.samples.filter(
    it => it.score > to_beat and sweep.drift(diary, it.period, peak) < tuning.sharpening_drift
  )
  if near.size < 2 { return peak }
  cycle = spokes.best(Remainder(diary), peak).cycle()
  near.min_by(it => (it.period.units - cycle).abs())?.period else peak
}

// Noise moves a rhythm's peak a little to one side of its true period. But five bad nights in 28
// make a far sharper spoke there than at the moon's.
fn is_peak_of(diary: Diary, peak: Period, named: Finding) -> Bool {
  if not named.is_suggested() or sweep.drift(diary, peak, named.period) > tuning.own_peak_drift {
    return false
  }

  whole = Remainder(diary)
  not spokes.best(whole, peak).outdoes(spokes.best(whole, named.period), whole)
}

pub fn Scan.moon(self) -> Finding { @findings[0] }

pub fn Scan.week(self) -> Finding { @findings[1] }

pub fn Scan.rivals_beaten_at(self, tried: Period) -> Int {
  spec own = score.score_at(@diary, tried)
  claim if period.is_named(tried) { result == outscored(@diary, tried) }
  claim if not period.is_named(tried) { result == @sweep.rival_bests.count(best => best < own) }

  // The readout never contradicts the table, or flatters a period that was scanned.
  claim every found in @findings {
    if found.period == tried { result == found.rivals_beaten() }
  }

  claim if @sweep.has_tried(tried) { result <= outscored(@diary, tried) }

  prove if @sweep.has_tried(tried) {
    @sweep.rival_bests.count(best => best < own) <= outscored(@diary, tried)
  } by {
    bests_are_harder_to_beat(@diary, @sweep, tried)
  }

  if @findings.first_where(it => it.period == tried) is some(known) { return known.rivals_beaten() }
  Finding(@diary, tried, @sweep.rival_bests).rivals_beaten()
}

// Returns the periods to suggest, strongest first.
pub fn Scan.suggestions(self) -> List<Finding> {
  claim every found in result {
    @diary.nights_outside_breaks() * 10_000 >= 3 * found.period.units
      and is_fair(found, @diary, @sweep)
      and found.rival_scores.count(rival => rival < found.score) >= 198
  }

  // Anyone who looked through all the shuffles at that period would find two as good, at most.
  claim every found in result { outscored(@diary, found.period) >= 198 }
  claim is_permutation(result, @findings.filter(it => it.is_suggested()))
  claim if @allows_for_week {
    every found in result { found.period != period.week }
  }

  prove every found in @findings { found.rivals_beaten() <= outscored(@diary, found.period) } by {
    fair_is_not_flattering(found, @diary, @sweep)
  }

  @findings.filter(it => it.is_suggested()).sorted_by(it => -it.score.units)
}

// Returns every suggestion, and the moon and the week if they can be judged, with enough of the
// runners-up to compare them to.
pub fn Scan.strongest(self) -> List<Finding> {
  claim every found in result { is_fair(found, @diary, @sweep) }
  claim every found in @findings {
    if found.is_suggested() { result.has(found) }
  }

  claim every i in 1..result.size { result[i - 1].score >= result[i].score }

  // The table and the dial say "Suggested" for themselves, so they have to agree with the verdict.
  claim every found in result { @findings.has(found) }

  var listed = @findings.filter(is_always_listed)
  for found in @findings[2..] {
    if listed.size < fewest_listed and not is_always_listed(found) { listed.push(found) }
  }

  listed.sorted_by(it => -it.score.units)
}

fn is_always_listed(found: Finding) -> Bool {
  found.is_suggested()
    or (period.is_named(found.period) and found.standing() is not :too_few_cycles)
}
