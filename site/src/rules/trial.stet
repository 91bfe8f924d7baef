// Puts a diary through the test with its allowances, and keeps the outcome with them.
import ./allowances { Study }
import ./finding { Finding }
import ./period { lunar_month }
import ./rivals { Rivals }
import ./scan { Scan, outscored }

// The plain moon is how the moon does against the shuffles with no allowances.
pub type Trial {
  pub readonly study: Study,
  pub readonly scan: Scan,
  pub readonly plain_moon: Finding,
}

pub fn Trial.new(study: Study) -> Trial {
  claim result.study == study and result.scan.diary == study.adjusted()
  claim result.scan.allows_for_week == study.allowances.has(:week)
  claim result.plain_moon.rivals_beaten() == outscored(study.recorded, lunar_month)
  claim (result.plain_moon.standing() is :too_few_cycles)
    == (study.recorded.nights_outside_breaks() < 89)

  scanned = Scan(study.adjusted(), allows_for_week: study.allows_for_week())
  plain_moon = if study.allowances.is_empty() {
    scanned.moon()
  } else {
    Finding(study.recorded, lunar_month, Rivals(study.recorded).scores_at(lunar_month))
  }

  Trial { study, scan: scanned, plain_moon }
}
