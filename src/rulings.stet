// Applies what staff have ruled to the ties between attempts. A ruling's time plays no part.
import ./attempts { Attempt }
import ./events { Id }
import ./ties { Tie }

// Whether terminals of one merchant have reported both attempts.
fn share_merchant(a: Attempt, b: Attempt) -> Bool {
  a.start() is some(first) and b.start() is some(second) and first.merchant == second.merchant
}

// A tie for each `same_customer` that's usable.
fn ruled_ties(tried: [Attempt], place_of: Map<Id, Size>) -> List<Tie> {
  var ruled = List<Tie>()
  for place, attempt in tried {
    for event in attempt.events {
      :same_customer(ruling) = event.detail else continue
      other = place_of.get(ruling.other) else continue
      if share_merchant(attempt, tried[other]) { ruled.push(Tie { attempt: place, other }) }
    }
  }

  ruled
}

fn ends(tie: Tie) -> (Size, Size) { (min(tie.attempt, tie.other), max(tie.attempt, tie.other)) }

// Takes the ties that were `found` with no regard to rulings, and returns those that then hold. One
// that's confirmed gives way to the ruling's own, so that it no longer rests on timing.
pub fn apply(tried: [Attempt], place_of: Map<Id, Size>, found: [Tie]) -> List<Tie> {
  ruled = ruled_ties(tried, place_of)
  confirmed = Set.of(ruled.map(ends))
  found.filter(tie => not tried[tie.attempt].is_ruled_new() and not confirmed.has(ends(tie)))
    + ruled
}
