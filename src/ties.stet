// Gathers attempts that are tied together into groups.
import graph
import ./attempts { Attempt }
import ./events { Id }
import ./grouping { Group }

// Says that two attempts are one customer's. Each goes by its place in the order of starting.
pub data Tie { attempt: Size, other: Size, is_by_timing: Bool = false }

// For each attempt, the first one that it's tied to, directly or not. That may be itself.
fn first_tied(count: Size, ties: [Tie]) -> List<Size> {
  claim result.size == count
  claim every tie in ties {
    if tie.attempt < count and tie.other < count { result[tie.attempt] == result[tie.other] }
  }

  var sets = graph.UnionFind.new()
  for at, tie in ties {
    invariant every done in ties[..at] {
      sets.smallest_in_set(done.attempt) == sets.smallest_in_set(done.other)
    }

    _ = sets.union(tie.attempt, tie.other)
  }

  sets.labels(count)
}

// Whether each attempt that's `done` is in the group of the first one that it's tied to.
spec fn has_gathered(
  groups: [Group],
  by_first: Map<Size, Size>,
  firsts: [Size],
  done: [Attempt],
) -> Bool {
  every place, attempt in done {
    firsts.get(place) is some(first)
      and by_first.get(first) is some(index)
      and groups.get(index) is some(found)
      and found.attempts.has(attempt)
  }
}

// The groups, and the attempts in each, keep the order of `tried`.
pub fn gather(take tried: List<Attempt>, ties: [Tie]) -> List<Group> {
  claim every found in result { found.attempts.size > 0 }
  claim every id: Id {
    grouping.places(result, id) == (old tried).count(attempt => attempt.id == id)
  }

  claim every found in result {
    every attempt in found.attempts { (old tried).has(attempt) }
  }

  claim every tie in ties {
    if (old tried).get(tie.attempt) is some(a) and (old tried).get(tie.other) is some(b) {
      any found in result { found.attempts.has(a) and found.attempts.has(b) }
    }
  }

  firsts = first_tied(tried.size, ties)
  var groups = List<Group>(), by_first = Map<Size, Size>()
  for place, attempt in take tried {
    invariant has_gathered(groups, by_first, firsts, (old tried)[..place])
    invariant every id: Id {
      grouping.places(groups, id) == (old tried)[..place].count(done => done.id == id)
    }

    index = by_first.get_or_insert(firsts[place], groups.size)
    if index == groups.size { groups.push(Group { merchant: attempt.start()?.merchant }) }
    edit found = groups[index]
    if found.order is none { found.order = attempt.start()?.order }
    found.attempts.push(attempt)
  }

  for tie in ties {
    if tie.is_by_timing { groups[by_first[firsts[tie.attempt]]].is_by_timing = true }
  }

  groups
}
