// Finds the shortest move of each opening that clears a flag, or mends a clash or a broken leeway.
import ../advice/suggestion { Suggestion }
import ../advice/trial { Idea }
import ../moves
import ../plan { Dig, StreetPlan }
import ../warnings/clashes
import ../works { Policy }
import ./outlook { Outlook, is_misplaced, room_to_move }
import ./short_cuts
import ./vicinity

// The moves of a whole opening that would mend something and do no harm, unless it then merged with
// another. The shortest comes first.
fn counts_to_try(dig: Dig, current: StreetPlan, today: Int) -> List<Int> {
  bookings = current.bookings()
  needs_moving = dig.bookings.any(it => is_misplaced(it))
  if not needs_moving and dig.bookings.all(it => clashes.find(it, bookings).is_empty()) {
    return []
  }

  room = room_to_move(dig.bookings, today) else return []

  others = bookings.filter(it => not (it.job.can_merge() and dig.opening.can_merge()))
  outlooks = dig.bookings.map(it => Outlook(it, current, it.open, others))
  var counts = List<Int>()
  for count in room.from..room.to {
    mends = needs_moving or outlooks.any(it => it.ends_a_clash(count))
    if mends and outlooks.all(it => it.allows(count)) { counts.push(count) }
  }

  counts.sorted_by(count => count.abs())
}

// The shortest move of the whole opening that mends something. There are two if it can go either
// way.
fn for_opening(current: StreetPlan, dig: Dig, policy: Policy, today: Int) -> List<Suggestion> {
  var least = List<Suggestion>(), distance: Int? = none
  if dig.opening.is_issued() { return least }
  for count in counts_to_try(dig, vicinity.along(current, dig.opening.stretch()), today) {
    if distance is some(shortest) and count.abs() > shortest { break }
    chosen = moves.shift(current, :opening(dig.opening.id()), count) else continue
    idea = Idea { movers: copy dig.opening.jobs, adjustments: chosen }
    if short_cuts.try_nearby(current, idea, policy, today) is some(found)
        and found.flags_cleared + found.mended() > 0 {
      least.push(found)
      distance = count.abs()
    }
  }

  least
}

pub fn find(current: StreetPlan, policy: Policy, today: Int) -> List<Suggestion> {
  current.digs.flat_map(dig => for_opening(current, dig, policy, today))
}
