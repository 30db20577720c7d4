// Suggests moves and marks that would let jobs share a trench, take them out of a no-dig period, or
// mend a clash or a broken leeway.
//
// All the guessing is in search/, which has no claims. All the checking is in advice/, which is
// proved. They meet here, so a slip in the search can lose a suggestion, but can't offer a harmful
// one.
import ./advice/promises { is_good_advice }
import ./advice/suggestion { Suggestion }
import ./advice/trial { Idea }
import ./plan { StreetPlan }
import ./search/adjacent_dates
import ./search/least_moves
import ./search/marking
import ./search/ranking
import ./works { Policy }

// The finders try each idea on just a part of the street, so nothing is promised of these yet.
fn guesses(current: StreetPlan, policy: Policy, today: Int) -> List<Idea> {
  var found = adjacent_dates.find(current, policy, today)
  found.append(least_moves.find(current, policy, today))
  found.append(marking.find(current, policy, today))
  ranking.best_first(found).map(it => Idea { movers: it.movers, adjustments: it.adjustments })
}

// The best comes first.
pub fn suggestions(current: StreetPlan, policy: Policy, today: Int) -> List<Suggestion> {
  claim every found in result { is_good_advice(found, current, policy, today) }

  guesses(current, policy, today).filter_map(idea => trial.try_out(current, idea, policy, today))
}
