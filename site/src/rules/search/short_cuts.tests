import ../moves
import ../span { Span }
import ./model { Request, Scene, street_of }

type Crowd = List<Request> where 5 <= it.size <= 8

// The jobs are strung out along the road, so that a merge can run on from one to the next.
test "an idea has the same result in its vicinity as on the whole street" (
  scene: Scene,
  crowd: Crowd,
) {
  set_time_limit(120s)
  rules = scene.policy()
  street = street_of(Scene { ..scene, requests: crowd })
  jobs = street.jobs.map(it => {
    from = it.id * 4 + it.stretch.from % 3
    Job {
      ..it,
      stretch: Span { from, to: from + 5 + it.stretch.size() % 4 },
      leeway: it.leeway * 3,
    }
  })

  before = plan.coordinated(Street { ..street, jobs }, rules)
  for was in before.bookings() {
    for count in -30..=30 by 6 {
      chosen = moves.shift(before, :job(was.job.id), count) else continue
      idea = Idea { movers: [was.job], adjustments: chosen }
      expect try_nearby(before, idea, rules, 0) == trial.try_out(before, idea, rules, 0)
    }
  }
}
