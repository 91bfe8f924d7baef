// Puts a diary through the whole test: the moon, the week, and the strongest other periods.
import ./diary { Diary }
import ./echoes
import ./finding { Finding }
import ./period { Period }
import ./rivals { Rivals }
import ./sweep { Sweep }

// A strong rhythm has dozens of echoes, which may all outscore a second, fainter rhythm.
const peaks_judged = 40
const fewest_listed = 6

// The findings are the moon's, the week's, and then the peaks' from the highest down.
pub type Scan { pub readonly diary: Diary, pub readonly sweep: Sweep, findings: List<Finding> }
  claim @findings.size >= 2
  claim @findings[0].period == period.lunar_month and @findings[1].period == period.week
  claim every found in @findings { is_fair(found, @diary, @sweep) }

// A named period meets the shuffles at that period. Any other was picked out of hundreds, so each
// shuffle gets to pick its best too.
spec fn is_fair(found: Finding, diary: Diary, swept: Sweep) -> Bool {
  found.is_about(diary)
    and found.rival_scores
      == if period.is_named(found.period) {
        Rivals(diary).scores_at(found.period)
      } else {
        swept.rival_bests
      }
}

pub fn Scan.new(diary: Diary) -> Scan {
  claim result.diary == diary

  shuffles = Rivals(diary)
  swept = Sweep(diary, shuffles)
  moon = Finding(diary, period.lunar_month, shuffles.scores_at(period.lunar_month))
  week = Finding(diary, period.week, shuffles.scores_at(period.week))
  var findings: List<Finding> = [moon, week]
  for peak in swept.peaks(diary, peaks_judged) {
    if period.is_named(peak) or is_peak_of(diary, peak, moon) or is_peak_of(diary, peak, week) {
      continue
    }

    findings.push(Finding(diary, peak, swept.rival_bests))
  }

  for i, source in echoes.sources(diary, findings) { findings[i].echo_of = source }
  Scan { diary, sweep: swept, findings }
}

// Noise moves a rhythm's peak a little to one side of its true period.
fn is_peak_of(diary: Diary, peak: Period, named: Finding) -> Bool {
  named.is_suggested() and sweep.drift(diary, peak, named.period) <= 0.3
}

pub fn Scan.moon(self) -> Finding { @findings[0] }

pub fn Scan.week(self) -> Finding { @findings[1] }

pub fn Scan.rivals_beaten_at(self, tried: Period) -> Int {
  if @findings.first_where(it => it.period == tried) is some(known) { return known.rivals_beaten() }
  Finding(@diary, tried, @sweep.rival_bests).rivals_beaten()
}

// Returns the periods to suggest, strongest first.
pub fn Scan.suggestions(self) -> List<Finding> {
  claim every found in result {
    @diary.span() * 10_000 >= 3 * found.period.units
      and is_fair(found, @diary, @sweep)
      and found.rival_scores.count(rival => rival < found.score) >= 198
  }

  claim is_permutation(result, @findings.filter(it => it.is_suggested()))

  @findings.filter(it => it.is_suggested()).sorted_by(it => -it.score.units)
}

// Returns every suggestion, and the moon and the week if they can be judged, with enough of the
// runners-up to compare them to.
pub fn Scan.strongest(self) -> List<Finding> {
  claim every found in result { is_fair(found, @diary, @sweep) }

  var listed = @findings.filter(is_always_listed)
  for found in @findings[2..] {
    if listed.size < fewest_listed and not is_always_listed(found) { listed.push(found) }
  }

  listed.sorted_by(it => -it.score.units)
}

fn is_always_listed(found: Finding) -> Bool {
  found.is_suggested()
    or (period.is_named(found.period) and found.standing() is not :too_few_cycles)
}
