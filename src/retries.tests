import random
import ./events { Event, Id }
import ./payments { paid, payment, timed_out }
import ./runs
import ./samples {
  approval, cancel, decline, new_customer, receipt, refund, same_customer, start, timeout,
}

// Writes each open checkout and its possible retries, as in "a: b c".
fn listed(reported: [Event]) -> List<Text> {
  reviewed = runs.reviewed(reported)
  var lines = List<Text>()
  for place, others in search(reviewed) {
    ids = others.map(other => reviewed[other].id()).join(" ")
    if not others.is_empty() { lines.push("{reviewed[place].id()}: {ids}") }
  }

  lines
}

// A payment that went through, at a terminal of its own.
fn paid_elsewhere(second: Int, id: Id, bill: Amount = 100) -> List<Event> {
  paid(payment(second, id, amount: bill, bill: bill, terminal: id))
}

fn waiting() -> List<Event> { timed_out(payment(0, "a")) }

test "a checkout is open while money that looked failed is held, or may be" {
  retried = waiting() + paid_elsewhere(60, "b")
  expect listed(retried) == ["a: b"]
  expect listed(retried + [approval(900, "a"), refund(901, "a", 99)]) == ["a: b"]
  expect listed(retried + [approval(900, "a"), refund(901, "a")]).is_empty()
  expect listed(retried + [decline(900, "a")]).is_empty()
  expect listed(retried + [approval(900, "a"), approval(901, "a", 99)]).is_empty()
  expect listed([start(0, "a")] + paid_elsewhere(60, "b")).is_empty()
}

test "a cancel leaves a checkout open only if it was charged, or also timed out" {
  retried = [start(0, "a"), cancel(15, "a")] + paid_elsewhere(60, "b")
  expect listed(retried).is_empty()
  expect listed(retried + [each(approval(900, "a"), timeout(30, "a"))]) == ["a: b"]
  expect listed(retried + [approval(3, "a"), receipt(4, "a", :approved)]).is_empty()
}

test "a checkout isn't open once the payments that went through cover its bill" {
  retried = waiting() + [start(40, "c")] + paid_elsewhere(60, "b")
  expect listed(retried + [approval(41, "c", 99)]) == ["a: b"]
  expect listed(retried + [approval(41, "c", each(100, 101))]).is_empty()
}

test "a retry starts after the open checkout's last attempt, by half an hour at most" {
  twice = waiting() + [start(200, "c"), timeout(230, "c")]
  expect listed(twice + paid_elsewhere(each(201, 2000), "b")) == ["a: b"]
  expect listed(twice + paid_elsewhere(each(-1, 100, 200, 2001), "b")).is_empty()
}

test "a tenth of the open checkout's bill is exact, even for a huge one" {
  bill = each(109, 8_000_000_000_000_000_009)
  sign = each(1, -1)
  open: List<Event> = [start(0, "a", 1, bill), timeout(30, "a")]
  expect listed(open + [start(60, "b", 1, bill + sign * (bill / 10))]) == ["a: b"]
  expect listed(open + [start(60, "b", 1, bill + sign * (bill / 10 + 1))]).is_empty()
}

test "of many with one bill, the earliest are listed, whether it's higher or lower" {
  bill = each(95, 100, 105)
  others =
    ["e", "d", "c", "b"].flat_map(id => paid_elsewhere(if id == "e" { 59 } else { 60 }, id, bill))
  expect listed(waiting() + others) == ["a: e b c"]
}

test "only a ruling on its first attempt keeps a checkout off the list" {
  retried =
    waiting() + paid_elsewhere(60, "b") + paid_elsewhere(70, "c") + [same_customer(999, "c", "b")]
  expect listed(retried + [new_customer(999, each("a", "c"))]) == ["a: b"]
  expect listed(retried + [new_customer(999, "b")]).is_empty()
}

// A slow model of the rules on possible retries in README.md and NOTES.md.
fn model(reviewed: [Checkout], open: Checkout) -> List<Size> {
  bill = open.bill else return []
  var gone_through = 0, failed = 0
  for charge in open.charges {
    if charge.looked_failed() { failed += charge.kept() } else { gone_through += charge.kept() }
  }

  is_waiting = open.questions.any(question => question.reason == :timed_out)
  if gone_through >= bill or (failed == 0 and not is_waiting) { return [] }

  left_at = starts(open).max() else panic("a checkout with a bill has started")
  var found = List<(Int, Size)>()
  for place, other in reviewed {
    if other.group.merchant != open.group.merchant or other.verdict == :never_charged { continue }
    wait = (starts(other).min() else panic("a checkout with a merchant has started")) - left_at
    gap = ((other.bill else panic("it has a bill too")) - bill).abs()
    is_new = other.timeline().any(event => {
      event.attempt == other.id() and event.detail is :new_customer(_)
    })

    if wait > 0s and wait <= 1800s and 100 * gap <= 10 * bill and not is_new {
      found.push((gap, place))
    }
  }

  found.sorted().first_items(3).map(((_, place)) => place)
}

fn starts(checkout: Checkout) -> List<Moment> {
  checkout.group.attempts.filter_map(attempt => attempt.started_at())
}

// Times and bills often tie, or are just inside or outside a limit.
fn any_attempt(edit rng: random.Rng, id: Id) -> List<Event> {
  second = [0, 1, 60, 900, 1800, 1801, 1860, 3600][rng.below(8)]
  bill = [89, 90, 95, 95, 100, 100, 100, 105, 110, 111][rng.below(10)]
  amount = if rng.below(6) == 0 { 50 } else { bill }
  order: Id? = if rng.below(6) == 0 { "order {rng.below(2)}" } else { none }
  merchant: Id = ["bar", "shop", "shop", "shop", "shop", "zoo"][rng.below(6)]
  record = start(second, id, amount, bill, order, "T{rng.below(4)}", merchant)
  approved = approval(second + 2, id, amount)
  match rng.below(14) {
    0 => [record, timeout(second + 30, id)]
    1 => [record, timeout(second + 30, id), approved]
    2 => [record, receipt(second + 1, id, :declined, amount), approved]
    3 => [record, timeout(second + 30, id), decline(second + 99, id)]
    4 => [record, approved, new_customer(0, id)]
    5 => [record, approved, same_customer(0, id, "a0")]
    6 => [timeout(second, id), approved]
    7 => [record, cancel(second + 15, id)]
    8 => [record, cancel(second + 15, id), approved]
    9 => [record, cancel(second + 15, id), timeout(second + 30, id)]
    10 => [record, approved, receipt(second + 20, id, :reversed, amount)]
    else => [record, approved]
  }
}

test "the search lists what a slow model lists" (seed: u32) {
  var rng = random.new(seed)
  for _ in 0..3 {
    var reported = any_attempt(edit rng, "a1") + paid_elsewhere(60, "a0")
    for number in 2..rng.below(60) { reported.append(any_attempt(edit rng, "a{number}")) }
    reviewed = runs.reviewed(reported)
    expect search(reviewed) == reviewed.map(open => model(reviewed, open))
  }
}
