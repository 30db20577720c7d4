// Picks out the part of a street that a change to one opening could affect. An idea has the same
// result there as on the whole street, and is much quicker to try.
import ../openings { Opening }
import ../plan { Dig, StreetPlan }
import ../span { Span }
import ../works { Job, Policy, Street }
import ./forecast

// The days that an opening's jobs could have had at any stage of their merging.
fn reach(put_on: Span, closed_days: Int) -> Span {
  Span { from: put_on.from, to: put_on.to - 1 + closed_days }
}

fn reach_of(opening: Opening) -> Span {
  var put_on = Span { from: opening.days.from, to: opening.days.from + 1 }
  for job in opening.jobs {
    put_on = put_on.hull(Span { from: job.pencilled, to: job.pencilled + 1 })
  }

  reach(put_on, opening.days.size())
}

// `changed` are the jobs that would take the place of those in `own`. This keeps each opening that
// they could merge with, directly or not, and then all the others on the same road as any of those.
pub fn around(
  current: StreetPlan,
  own: Dig,
  take changed: List<Job>,
  policy: Policy,
) -> StreetPlan {
  var drawn_in = Set.of([own.opening.id()]), road = own.opening.stretch()
  loop {
    merged = forecast.groups(changed, policy).map(it => (it.road, reach(it.put_on, it.closed_days)))
    known = drawn_in.size
    for dig in current.digs {
      (opening, stretch) = (dig.opening, dig.opening.stretch())
      if not stretch.overlaps(road) or not opening.can_merge() or drawn_in.has(opening.id()) {
        continue
      }

      period = reach_of(opening)
      if merged.any(it => it.0.overlaps(stretch) and it.1.is_within(policy.merge_gap, period)) {
        drawn_in.add(opening.id())
        changed.extend(opening.jobs)
        road = road.hull(stretch)
      }
    }

    if drawn_in.size == known { return along(current, road) }
  }
}

// Keeps just the openings that dig some of this road.
pub fn along(current: StreetPlan, road: Span) -> StreetPlan {
  digs = current.digs.filter(dig => dig.opening.stretch().overlaps(road))
  StreetPlan {
    street: Street { ..current.street, jobs: digs.flat_map(dig => dig.opening.jobs) },
    digs,
  }
}
