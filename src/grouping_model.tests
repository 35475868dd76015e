// Compares grouping with a slow model of the rules in README.md and NOTES.md. No claim says which
// attempts belong together, so this is what would notice a change in that.
import random
import ./events { Event, Id, Promise, Start }
import ./grouping
import ./samples {
  approval, cancel, decline, journal_of, new_customer, receipt, reversal, same_customer, start,
  timeout,
}

data Begun { id: Id, at: Moment, start: Start }

// A group, with only the ids of its attempts.
data Outline { ids: List<Id>, merchant: Id? = none, order: Id? = none, is_by_timing: Bool = false }

// What the attempt seemed to have paid at the time `now`.
fn looked_paid(timeline: [Event], begun: Begun, now: Moment) -> Int {
  own = timeline.filter(event => event.attempt == begun.id)
  var paid: Int = begun.start.amount, approved = 0
  for event in own {
    if event.detail is :approval(notice) { approved = max(approved, notice.amount) }
  }

  if own.any(event => event.detail is :decline | :reversal) { paid = 0 }
  if approved > 0 { paid = approved }
  for event in own {
    if event.detail is :timeout | :cancel { paid = 0 }
    if event.detail is :receipt(printed) and printed.says == :declined { paid = 0 }
  }

  for event in own.filter(event => event.at <= now) {
    :receipt(printed) = event.detail else continue
    paid = match printed.says {
      :approved => printed.amount
      :declined => 0
      :reversed => max(paid - printed.amount, 0)
    }
  }

  paid
}

// `later` joined a checkout, and is tied to `earlier`.
data Join { later: Id, earlier: Id, is_by_timing: Bool }

// The group that `next` joins by timing, if any, and the attempt that it's tied to.
fn by_timing(
  timeline: [Event],
  earlier: [Begun],
  groups: [Outline],
  next: Begun,
  window: Duration,
) -> (Int, Id)? {
  previous = try earlier.last_where(other => {
    (other.start.merchant, other.start.terminal, other.start.bill)
      == (next.start.merchant, next.start.terminal, next.start.bill)
  })

  index = try groups.find_where(found => found.ids.has(previous.id))
  members = earlier.filter(other => groups[index].ids.has(other.id))
  if next.at - previous.at > window { return none }
  if next.start.order is not none and members.any(other => other.start.order is not none) {
    return none
  }

  unpaid = next.start.bill - members.sum(other => looked_paid(timeline, other, next.at))
  is_near = next.start.amount < next.start.bill and 100 * next.start.amount <= 110 * unpaid
  if unpaid == next.start.bill or next.start.amount <= unpaid or is_near {
    (index, previous.id)
  } else {
    none
  }
}

// The reported attempts in the order that they started, and how they join when rulings are ignored.
fn before_rulings(timeline: [Event], window: Duration) -> (List<Begun>, List<Join>) {
  var groups = List<Outline>(), earlier = List<Begun>(), joins = List<Join>()
  for event in timeline {
    :attempt(record) = event.detail else continue
    if earlier.any(other => other.id == event.attempt) { continue }
    next = Begun { id: event.attempt, at: event.at, start: record }
    same_order = groups.find_where(found => {
      record.order is not none and found.order == record.order and found.merchant == record.merchant
    })

    if same_order is some(index) {
      groups[index].ids.push(next.id)
      previous = earlier.last_where(other => {
        (other.start.merchant, other.start.order) == (record.merchant, record.order)
      }) else panic("an attempt named the group's order")

      joins.push(Join { later: next.id, earlier: previous.id, is_by_timing: false })
    } else if by_timing(timeline, earlier, groups, next, window) is some((index, previous)) {
      groups[index].ids.push(next.id)
      joins.push(Join { later: next.id, earlier: previous, is_by_timing: true })
      if record.order is not none { groups[index].order = record.order }
    } else {
      groups.push(Outline { ids: [next.id], merchant: record.merchant, order: record.order })
    }

    earlier.push(next)
  }

  (earlier, joins)
}

fn is_ruled_same(timeline: [Event], a: Id, b: Id) -> Bool {
  timeline.any(event => {
    :same_customer(ruling) = event.detail else return false
    (event.attempt == a and ruling.other == b) or (event.attempt == b and ruling.other == a)
  })
}

fn is_tied(timeline: [Event], uncut: [Join], a: Begun, b: Begun) -> Bool {
  (a.start.merchant == b.start.merchant and is_ruled_same(timeline, a.id, b.id))
    or uncut.any(join => [a.id, b.id].has(join.later) and [a.id, b.id].has(join.earlier))
}

fn model(timeline: [Event], window: Duration) -> List<Outline> {
  (begun, joins) = before_rulings(timeline, window)
  uncut = joins.filter(join => {
    not timeline.any(event => event.attempt == join.later and event.detail is :new_customer(_))
  })

  var groups = List<Outline>()
  for first in begun {
    if groups.any(found => found.ids.has(first.id)) { continue }
    var members: List<Begun> = [first]
    for _ in begun {
      members = begun.filter(next => {
        members.any(member => member == next or is_tied(timeline, uncut, member, next))
      })
    }

    ids = members.map(member => member.id)
    groups.push(Outline {
      ids,
      merchant: first.start.merchant,
      order: members.filter_map(member => member.start.order).first(),
      is_by_timing: uncut.any(join => {
        join.is_by_timing
          and ids.has(join.later)
          and not is_ruled_same(timeline, join.later, join.earlier)
      }),
    })
  }

  for event in timeline {
    if not groups.any(found => found.ids.has(event.attempt)) {
      groups.push(Outline { ids: [event.attempt] })
    }
  }

  groups
}

// Most attempts share a merchant, a terminal and a bill, and many times tie or are a window apart.
fn any_attempt(edit rng: random.Rng, id: Id) -> List<Event> {
  var reported = List<Event>()
  for _ in 0..[0, 1, 1, 1, 1, 1, 1, 2][rng.below(8)] {
    order: Id? = if rng.below(3) == 0 { "order {rng.below(2)}" } else { none }
    terminal: Id = if rng.below(8) == 0 { "T2" } else { "T1" }
    merchant: Id = if rng.below(8) == 0 { "bar" } else { "shop" }
    bill = if rng.below(8) == 0 { 50 } else { 100 }
    reported.push(
      start(any_second(edit rng), id, any_amount(edit rng), bill, order, terminal, merchant)
    )
  }

  for _ in 0..rng.below(4) {
    second = any_second(edit rng)
    reported.push(match rng.below(9) {
      0 => timeout(second, id)
      1 => decline(second, id)
      2 => reversal(second, id)
      3 | 4 => approval(second, id, any_amount(edit rng))
      5 => cancel(second, id)
      else => receipt(second, id, Promise.all[rng.below(3)], any_amount(edit rng))
    })
  }

  reported
}

fn any_second(edit rng: random.Rng) -> Int { [0, 0, 30, 60, 61, 120, 300, 301][rng.below(8)] }

fn any_amount(edit rng: random.Rng) -> Int { [1, 49, 50, 50, 55, 56, 100, 100][rng.below(8)] }

// Some name an attempt that has no events.
fn any_rulings(edit rng: random.Rng, attempts: Int) -> List<Event> {
  var ruled = List<Event>()
  for _ in 0..rng.below(5) {
    id: Id = "a{rng.below(attempts + 1)}"
    other: Id = "a{rng.below(attempts + 1)}"
    second = any_second(edit rng)
    is_new = id == other or rng.below(3) == 0
    ruled.push(if is_new { new_customer(second, id) } else { same_customer(second, id, other) })
  }

  ruled
}

fn outlines(timeline: [Event], window: Duration) -> List<Outline> {
  grouping.group(timeline, window).map(group => Outline {
    ids: group.attempts.map(attempt => attempt.id),
    merchant: group.merchant,
    order: group.order,
    is_by_timing: group.is_by_timing,
  })
}

test "attempts are grouped as a slow model groups them" (seed: u32) {
  var rng = random.new(seed)
  for _ in 0..20 {
    var reported = List<Event>()
    count = rng.below(7)
    for number in 0..count { reported.append(any_attempt(edit rng, "a{number}")) }
    window = [0s, 1m, 5m][rng.below(3)]
    for given in [reported, reported + any_rulings(edit rng, count)] {
      timeline = journal_of(given).timeline()
      expect outlines(timeline, window) == model(timeline, window)
    }
  }
}

test "rulings regroup no checkout that they don't name" (seed: u32) {
  var rng = random.new(seed)
  for _ in 0..20 {
    var reported = List<Event>()
    for number in 0..8 { reported.append(any_attempt(edit rng, "a{number}")) }
    ruled = any_rulings(edit rng, 8)
    after = outlines(journal_of(reported + ruled).timeline(), 5m)
    for before in outlines(journal_of(reported).timeline(), 5m) {
      expect after.has(before) or before.ids.any(id => ruled.any(event => event.mentions(id)))
    }
  }
}
