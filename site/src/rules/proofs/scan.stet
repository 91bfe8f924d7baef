part of scan

proof fn fair_is_not_flattering(found: Finding, diary: Diary, swept: Sweep) {
  require swept.is_about(diary), is_fair(found, diary, swept)
  claim found.rivals_beaten() <= outscored(diary, found.period)

  if period.is_named(found.period) {
    higher_bars_are_harder_to_beat(diary, found.period, found.rival_scores)
  } else {
    bests_are_harder_to_beat(diary, swept, found.period)
  }
}

proof fn bests_are_harder_to_beat(diary: Diary, swept: Sweep, tried: Period) {
  require swept.is_about(diary), swept.has_tried(tried)
  claim swept.rival_bests.count(best => best < score.score_at(diary, tried))
    <= outscored(diary, tried)

  prove every rival, best in swept.rival_bests { score_alone(diary, rival, tried) <= best }

  higher_bars_are_harder_to_beat(diary, tried, swept.rival_bests)
}

proof fn higher_bars_are_harder_to_beat(diary: Diary, tried: Period, bars: [score.Score]) {
  require every rival, bar in bars { score_alone(diary, rival, tried) <= bar }

  spec own = score.score_at(diary, tried)
  claim bars.count(bar => bar < own)
    <= range_list(0, bars.size).count(rival => score_alone(diary, rival, tried) < own)

  if bars.size > 0 {
    higher_bars_are_harder_to_beat(diary, tried, bars[..bars.size - 1])
  }
}
