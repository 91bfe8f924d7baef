part of scan

proof fn fair_is_not_flattering(found: Finding, diary: Diary, swept: Sweep) {
  require swept.is_about(diary), is_fair(found, diary, swept)
  claim found.rivals_beaten() <= outscored(diary, found.period)

  // A named period's rivals are the shuffles' own scores there, so it needs no step.
  if not period.is_named(found.period) { bests_are_harder_to_beat(diary, swept, found.period) }
}

proof fn bests_are_harder_to_beat(diary: Diary, swept: Sweep, tried: Period) {
  require swept.is_about(diary), swept.has_tried(tried)
  claim swept.rival_bests.count(best => best < score.score_at(diary, tried))
    <= outscored(diary, tried)

  prove every rival, best in swept.rival_bests { score_alone(diary, rival, tried) <= best }
}
