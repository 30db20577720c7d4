import ./model { Scene, mends_harmlessly, street_of }

test "no shorter move of an opening would mend something, if its crews kept their turns" (
  scene: Scene,
) {
  set_time_limit(120s)
  rules = scene.policy()
  (before, today) = (plan.coordinated(street_of(scene), rules), scene.today())
  for dig in before.digs.filter(it => not it.opening.is_issued()) {
    offered = for_opening(before, dig, rules, today).map(it => it.adjustments)
    for count in List.filled_by(200, i => i - 100).sorted_by(it => it.abs()) {
      chosen = moves.shift(before, :opening(dig.opening.id()), count) else panic("it can move")
      if offered.has(chosen) { break }
      later = plan.after(before, chosen, rules)
      is_whole = later.digs.any(
        it => it.opening.days == dig.opening.days.shifted(count)
          and it.opening.jobs.map(job => job.id) == dig.opening.jobs.map(job => job.id)
      )
      expect not (is_whole and mends_harmlessly(before, later, today))
    }
  }
}
