// Compares grouping with a slow model of the rules in README.md and NOTES.md. No claim says which
// attempts belong together, so this is what would notice a change in that.
import random
import ./events { Event, Id, Promise, Start }
import ./grouping
import ./samples { approval, decline, journal_of, receipt, reversal, start, timeout }

data Begun { id: Id, at: Moment, start: Start }

// A group, with only the ids of its attempts.
data Outline { ids: List<Id>, merchant: Id? = none, order: Id? = none, is_by_timing: Bool = false }

// What the attempt seemed to have paid at the time `now`.
fn looked_paid(timeline: [Event], begun: Begun, now: Moment) -> Int {
  own = timeline.filter(event => event.attempt == begun.id)
  var paid: Int = begun.start.amount, approved = 0
  for event in own {
    if event.detail is :approval(notice) { approved = max(approved, notice.amount) }
  }

  if own.any(event => event.detail is :decline | :reversal) { paid = 0 }
  if approved > 0 { paid = approved }
  for event in own {
    if event.detail is :timeout { paid = 0 }
    if event.detail is :receipt(printed) and printed.says == :declined { paid = 0 }
  }

  for event in own.filter(event => event.at <= now) {
    :receipt(printed) = event.detail else continue
    paid = match printed.says {
      :approved => printed.amount
      :declined => 0
      :reversed => max(paid - printed.amount, 0)
    }
  }

  paid
}

// The group that `next` joins by timing, if any.
fn by_timing(
  timeline: [Event],
  earlier: [Begun],
  groups: [Outline],
  next: Begun,
  window: Duration,
) -> Int? {
  previous = try earlier.last_where(other => {
    (other.start.merchant, other.start.terminal, other.start.bill)
      == (next.start.merchant, next.start.terminal, next.start.bill)
  })

  index = try groups.find_where(found => found.ids.has(previous.id))
  members = earlier.filter(other => groups[index].ids.has(other.id))
  if next.at - previous.at > window { return none }
  if next.start.order is not none and members.any(other => other.start.order is not none) {
    return none
  }

  unpaid = next.start.bill - members.sum(other => looked_paid(timeline, other, next.at))
  is_near = next.start.amount < next.start.bill and 100 * next.start.amount <= 110 * unpaid
  if unpaid == next.start.bill or next.start.amount <= unpaid or is_near { index } else { none }
}

fn model(timeline: [Event], window: Duration) -> List<Outline> {
  var groups = List<Outline>(), earlier = List<Begun>()
  for event in timeline {
    :attempt(record) = event.detail else continue
    if earlier.any(other => other.id == event.attempt) { continue }
    next = Begun { id: event.attempt, at: event.at, start: record }
    same_order = groups.find_where(found => {
      record.order is not none and found.order == record.order and found.merchant == record.merchant
    })

    if same_order is some(index) {
      groups[index].ids.push(next.id)
    } else if by_timing(timeline, earlier, groups, next, window) is some(index) {
      groups[index].ids.push(next.id)
      groups[index].is_by_timing = true
      if record.order is not none { groups[index].order = record.order }
    } else {
      groups.push(Outline { ids: [next.id], merchant: record.merchant, order: record.order })
    }

    earlier.push(next)
  }

  for event in timeline {
    if not groups.any(found => found.ids.has(event.attempt)) {
      groups.push(Outline { ids: [event.attempt] })
    }
  }

  groups
}

// Most attempts share a merchant, a terminal and a bill, and many times tie or are a window apart.
fn any_attempt(edit rng: random.Rng, id: Id) -> List<Event> {
  var reported = List<Event>()
  for _ in 0..[0, 1, 1, 1, 1, 1, 1, 2][rng.below(8)] {
    order: Id? = if rng.below(3) == 0 { "order {rng.below(2)}" } else { none }
    terminal: Id = if rng.below(8) == 0 { "T2" } else { "T1" }
    merchant: Id = if rng.below(8) == 0 { "bar" } else { "shop" }
    bill = if rng.below(8) == 0 { 50 } else { 100 }
    reported.push(
      start(any_second(edit rng), id, any_amount(edit rng), bill, order, terminal, merchant)
    )
  }

  for _ in 0..rng.below(4) {
    second = any_second(edit rng)
    reported.push(match rng.below(8) {
      0 => timeout(second, id)
      1 => decline(second, id)
      2 => reversal(second, id)
      3 | 4 => approval(second, id, any_amount(edit rng))
      else => receipt(second, id, Promise.all[rng.below(3)], any_amount(edit rng))
    })
  }

  reported
}

fn any_second(edit rng: random.Rng) -> Int { [0, 0, 30, 60, 61, 120, 300, 301][rng.below(8)] }

fn any_amount(edit rng: random.Rng) -> Int { [1, 49, 50, 50, 55, 56, 100, 100][rng.below(8)] }

test "attempts are grouped as a slow model groups them" (seed: u32) {
  var rng = random.new(seed)
  for _ in 0..20 {
    var reported = List<Event>()
    for number in 0..rng.below(7) { reported.append(any_attempt(edit rng, "a{number}")) }
    timeline = journal_of(reported).timeline()
    window = [0s, 1m, 5m][rng.below(3)]
    found = grouping.group(timeline, window).map(group => Outline {
      ids: group.attempts.map(attempt => attempt.id),
      merchant: group.merchant,
      order: group.order,
      is_by_timing: group.is_by_timing,
    })

    expect found == model(timeline, window)
  }
}
