// Applies what staff have ruled to the ties between attempts. A ruling's time plays no part.
import ./attempts { Attempt }
import ./events { Id }
import ./ties { Tie }

// A tie for each `same_customer` whose two attempts were reported by terminals of one merchant.
fn ruled_ties(tried: [Attempt], place_of: Map<Id, Size>) -> List<Tie> {
  // These are found once, since a start can come after any number of other events.
  starts = tried.map(attempt => attempt.start())
  var ruled = List<Tie>()
  for place, attempt in tried {
    start = starts[place] else continue
    for event in attempt.events {
      :same_customer(ruling) = event.detail else continue
      other = place_of.get(ruling.other) else continue
      if starts[other]?.merchant == start.merchant { ruled.push(Tie { attempt: place, other }) }
    }
  }

  ruled
}

fn ends(tie: Tie) -> (Size, Size) { (min(tie.attempt, tie.other), max(tie.attempt, tie.other)) }

// Takes the ties that were `found` with no regard to rulings, and returns those that then hold. One
// that's confirmed gives way to the ruling's own, so that it no longer rests on timing.
pub fn apply(tried: [Attempt], place_of: Map<Id, Size>, found: [Tie]) -> List<Tie> {
  ruled = ruled_ties(tried, place_of)
  confirmed = Set.of(ruled.map(ends))
  found.filter(tie => not tried[tie.attempt].is_ruled_new() and not confirmed.has(ends(tie)))
    + ruled
}
