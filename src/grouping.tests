import ./samples {
  approval, cancel, decline, journal_of, new_customer, receipt, reversal, same_customer, start,
  timeout,
}

// Writes the groups as "a b | c", with a ~ before each one that was joined by timing.
fn grouped(reported: [Event]) -> Text {
  group(journal_of(reported).timeline(), 5m)
    .map(found => {
      mark = if found.is_by_timing { "~" } else { "" }
      mark + found.attempts.map(attempt => attempt.id).join(" ")
    })
    .join(" | ")
}

test "an order holds attempts together across terminals and days, but not across merchants" {
  first = start(0, "a", order: "7")
  expect grouped([first, start(200_000, "b", order: "7", terminal: "T2")]) == "a b"
  expect grouped([first, timeout(30, "a"), start(40, "b", order: "7", merchant: "bar")]) == "a | b"
  expect grouped([first, timeout(30, "a"), start(40, "b", order: "8")]) == "a | b"
}

test "an attempt after one that looked failed is a retry" {
  failure = each(timeout(30, "a"), decline(3, "a"), reversal(9, "a"), receipt(4, "a", :declined))
  expect grouped([start(0, "a"), failure, start(40, "b")]) == "~a b"
}

test "a retry stays a retry when the attempt before it turns out to be approved" {
  approved = approval(each(2, 35, 9000), "a")
  expect grouped([start(0, "a"), timeout(each(30, 45), "a"), approved, start(40, "b")]) == "~a b"
}

test "a canceled attempt looks unpaid, whatever the cancel's time, until a receipt says approved" {
  retried: List<Event> = [start(0, "a"), cancel(each(-60, 15, 9000), "a"), start(40, "b")]
  expect grouped(retried) == "~a b"
  expect grouped(retried + [approval(2, "a")]) == "~a b"
  expect grouped(retried + [receipt(4, "a", :approved)]) == "a | b"
  expect grouped(retried + [receipt(41, "a", :approved)]) == "~a b"
}

test "the next customer who pays the same price is another checkout" {
  expect grouped([start(0, "a"), approval(each(2, 9000), "a"), start(40, "b")]) == "a | b"
  expect grouped([start(0, "a"), start(40, "b")]) == "a | b"
  expect grouped([start(0, "a"), approval(2, "a"), start(40, "b"), reversal(9000, "a")]) == "a | b"
}

test "a receipt counts from the moment that it's printed" {
  retried: List<Event> = [start(0, "z"), timeout(30, "z"), start(40, "b")]
  expect grouped(retried + [receipt(40, "z", :approved)]) == "z | b"
  expect grouped(retried + [receipt(41, "z", :approved)]) == "~z b"
}

test "a payment that's reversed at the terminal leaves the bill open, but a part refund doesn't" {
  paid: List<Event> = [start(0, "a"), approval(2, "a"), receipt(3, "a", :approved), start(40, "b")]
  expect grouped(paid + [receipt(20, "a", :reversed)]) == "~a b"
  expect grouped(paid + [receipt(20, "a", :reversed, 20)]) == "a | b"
}

test "a retry has the same merchant, terminal and bill, and starts within the window" {
  failed: List<Event> = [start(0, "a"), timeout(30, "a")]
  expect grouped(failed + [start(300, "b"), decline(301, "b"), start(600, "c")]) == "~a b c"
  other = each(
    start(301, "b"),
    start(40, "b", terminal: "T2"),
    start(40, "b", merchant: "bar"),
    start(40, "b", bill: 101),
  )

  expect grouped(failed + [other]) == "a | b"
}

test "a retry is found past another customer, and when only one attempt names the order" {
  expect grouped([start(0, "a"), timeout(30, "a"), start(40, "x", 7, 7), start(80, "b")])
    == "~a b | x"
  expect grouped([start(0, "a", order: "7"), timeout(30, "a"), start(40, "b")]) == "~a b"
  expect grouped([
    start(0, "a"),
    timeout(30, "a"),
    start(40, "b", order: "7"),
    start(999, "c", order: "7"),
  ]) == "~a b c"
}

test "parts join until the bill looks paid" {
  expect grouped([start(0, "a", 60), start(9, "b", 40), start(20, "c", 40)]) == "~a b | c"
  expect grouped([start(0, "a", 60), start(9, "b", 50), start(20, "c", 50)]) == "a | ~b c"
  expect grouped([start(0, "a"), approval(1, "a", 30), start(9, "b", 70)]) == "~a b"
}

test "a part joins if it's at most a tenth over what looks unpaid, with no rounding" {
  expect grouped([start(0, "a", 50), start(9, "b", 55), start(20, "c", 1)]) == "~a b | c"
  expect grouped([start(0, "a", 50), start(9, "b", 56)]) == "a | b"
  expect grouped([start(0, "a", 81), start(9, "b", 20)]) == "~a b"
  expect grouped([start(0, "a", 81), start(9, "b", 21)]) == "a | b"
  expect grouped([start(0, "a", 5), start(9, "b", 99)]) == "~a b"
  expect grouped([start(0, "a", 5), start(9, "b", each(100, 101))]) == "a | b"
}

test "a tenth of a huge bill is still exact" {
  half = 4_000_000_000_000_000_000
  first = start(0, "a", half, 2 * half)
  expect grouped([first, start(9, "b", half + half / 10, 2 * half)]) == "~a b"
  expect grouped([first, start(9, "b", half + half / 10 + 1, 2 * half)]) == "a | b"
}

test "an attempt with no record, or with two, is still in one group" {
  expect grouped([approval(0, "x"), start(5, "a"), start(6, "a", order: "7")]) == "a | x"
}

// Three attempts in a row, each tied by timing to the one before.
fn three_tries() -> List<Event> {
  [start(0, "a"), timeout(30, "a"), start(40, "b"), timeout(70, "b"), start(80, "c")]
}

test "a new customer is cut from the attempt before, and takes the later ones along" {
  expect grouped(three_tries() + [new_customer(0, "a")]) == "~a b c"
  expect grouped(three_tries() + [new_customer(0, "b")]) == "a | ~b c"
  expect grouped(three_tries() + [new_customer(0, "c")]) == "~a b | c"
}

test "an attempt that joined by order is tied to the latest that names it" {
  reported: List<Event> = [
    start(0, "a", order: "7"),
    timeout(30, "a"),
    start(40, "b"),
    start(80, "c", order: "7"),
  ]
  expect grouped(reported + [new_customer(999, "b")]) == "a c | b"
}

test "a ruling doesn't let another attempt join that didn't without it" {
  reported: List<Event> = [start(0, "a"), timeout(30, "a"), start(40, "b"), start(80, "c")]
  expect grouped(reported + [new_customer(999, "b")]) == "a | b | c"
}

test "a checkout rests on timing until a ruling names both ends of each such tie" {
  first = each(same_customer(999, "a", "b"), same_customer(999, "b", "a"))
  expect grouped(three_tries() + [first]) == "~a b c"
  expect grouped(three_tries() + [first, same_customer(999, "c", "a")]) == "~a b c"
  expect grouped(three_tries() + [first, same_customer(999, "c", "b")]) == "a b c"
  expect grouped(three_tries() + [first, new_customer(999, "b"), new_customer(999, "c")])
    == "a b | c"
}

test "tied checkouts interleave as they started, and take the first order that they name" {
  reported = [
    start(0, "z"),
    timeout(30, "z"),
    start(10, "y", 7, 7, "8", "T2"),
    start(20, "x", 9, 9),
    start(40, "w", order: "7"),
    same_customer(999, "w", "y"),
  ]
  expect grouped(reported) == "~z y w | x"
  expect group(journal_of(reported).timeline(), 5m)[0].order == "8"
}

test "a ruling ties nothing unless the earliest records of both name one merchant" {
  ruling = each(same_customer(999, "a", "b"), same_customer(999, "b", "a"))
  expect grouped([start(0, "a"), start(9, "b", merchant: "bar"), start(10, "b"), ruling]) == "a | b"
  expect grouped([start(0, "a"), approval(9, "b"), ruling]) == "a | b"
  expect grouped([approval(0, "a"), approval(9, "b"), ruling]) == "a | b"
}
