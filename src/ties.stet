// Gathers attempts that are tied together into groups.
import graph
import ./attempts { Attempt }
import ./events { Id }
import ./grouping { Group }

// Says that two attempts are one customer's. Each goes by its place in the order of starting.
pub data Tie { attempt: Size, other: Size, is_by_timing: Bool = false }

// For each attempt, the first one that it's tied to, directly or not. That may be itself.
fn first_tied(count: Size, ties: [Tie]) -> List<Size> {
  claim result.size == count

  var sets = graph.UnionFind.new()
  for tie in ties { _ = sets.union(tie.attempt, tie.other) }
  sets.labels(count)
}

// The groups, and the attempts in each, keep the order of `tried`.
pub fn gather(take tried: List<Attempt>, ties: [Tie]) -> List<Group> {
  claim every found in result { found.attempts.size > 0 }
  claim every id: Id {
    grouping.places(result, id) == (old tried).count(attempt => attempt.id == id)
  }

  claim every found in result {
    every attempt in found.attempts { (old tried).has(attempt) }
  }

  firsts = first_tied(tried.size, ties)
  var groups = List<Group>(), by_first = Map<Size, Size>()
  for place, attempt in take tried {
    index = by_first.get_or_insert(firsts[place], groups.size)
    if index == groups.size { groups.push(Group { merchant: attempt.start()?.merchant }) }
    edit found = groups[index]
    if found.order is none { found.order = attempt.start()?.order }
    found.attempts.push(attempt)
  }

  for tie in ties {
    if tie.is_by_timing { groups[by_first[firsts[tie.attempt]]].is_by_timing = true }
  }

  groups
}
