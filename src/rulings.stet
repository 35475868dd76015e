// Applies what staff have ruled to the ties between attempts. A ruling's time plays no part.
import ./attempts { Attempt }
import ./events { Event, Id }
import ./ties { Tie }

pub spec fn names(heard: [Event], other: Id) -> Bool {
  any event in heard {
    event.detail is :same_customer(ruling) and ruling.other == other
  }
}

// Whether a usable `same_customer` of `a`'s names `b`: terminals of one merchant reported both.
pub spec fn are_ruled_same(a: Attempt, b: Attempt) -> Bool {
  names(a.events, b.id)
    and a.start() is some(first)
    and b.start() is some(second)
    and first.merchant == second.merchant
}

pub spec fn are_places(place_of: Map<Id, Size>, tried: [Attempt]) -> Bool {
  every place, attempt in tried { place_of.get(attempt.id) == place }
}

// Whether the usable rulings of the first `count` attempts each have a tie.
pub spec fn has_ruled_ties(held: [Tie], tried: [Attempt], count: Int) -> Bool {
  every place, a in tried {
    every other, b in tried {
      if place < count and are_ruled_same(a, b) {
        any tie in held { tie.attempt == place and tie.other == other }
      }
    }
  }
}

// A tie for each `same_customer` that's usable.
fn ruled_ties(tried: [Attempt], place_of: Map<Id, Size>) -> List<Tie> {
  proved require are_places(place_of, tried)
  claim has_ruled_ties(result, tried, tried.size)

  var ruled = List<Tie>()
  for place, attempt in tried {
    start = attempt.start() else continue
    for at, event in attempt.events {
      invariant every other, b in tried {
        if names(attempt.events[..at], b.id) and b.start()?.merchant == start.merchant {
          any tie in ruled { tie.attempt == place and tie.other == other }
        }
      }

      :same_customer(ruling) = event.detail else continue
      other = place_of.get(ruling.other) else continue
      if tried[other].start()?.merchant == start.merchant {
        ruled.push(Tie { attempt: place, other })
      }
    }
  }

  ruled
}

fn ends(tie: Tie) -> (Size, Size) { (min(tie.attempt, tie.other), max(tie.attempt, tie.other)) }

// Takes the ties that were `found` with no regard to rulings, and returns those that then hold. One
// that's confirmed gives way to the ruling's own, so that it no longer rests on timing.
pub fn apply(tried: [Attempt], place_of: Map<Id, Size>, found: [Tie]) -> List<Tie> {
  proved require are_places(place_of, tried)
  claim has_ruled_ties(result, tried, tried.size)

  ruled = ruled_ties(tried, place_of)
  confirmed = Set.of(ruled.map(ends))
  found.filter(tie => not tried[tie.attempt].is_ruled_new() and not confirmed.has(ends(tie)))
    + ruled
}
