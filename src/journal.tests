import ./samples {
  approval, cancel, journal_of, new_customer, receipt, refund, same_customer, start, timeout,
}

test "a notice that's sent again is kept once, at its earliest time" {
  known = journal_of([approval(90, "a"), approval(5, "a"), timeout(30, "a"), approval(900, "a")])
  expect known.timeline() == [approval(5, "a"), timeout(30, "a")]
  expect known.repeats_of(approval(5, "a")) == 2
  expect known.repeats_of(timeout(30, "a")) == 0
}

test "approvals of different charges aren't repeats" {
  reported = [approval(5, "a", charge: "c1"), approval(5, "a", charge: "c2")]
  expect journal_of(reported).timeline() == reported
}

test "events at the same time have one order, whichever came first" {
  ordered = [
    start(0, "a"),
    timeout(0, "a"),
    cancel(0, "a"),
    approval(0, "a", 1),
    approval(0, "a", 2),
    approval(0, "a", 10),
    receipt(0, "a", :approved),
    same_customer(0, "a", "b", "ana"),
    same_customer(0, "a", "b", "bia"),
    same_customer(0, "a", "c", "ana"),
    new_customer(0, "a", "ana"),
    new_customer(0, "a", "bia"),
    start(0, "b"),
  ]
  expect journal_of(ordered).timeline() == ordered
  expect journal_of(ordered.reversed()).timeline() == ordered
}

test "amounts that can't be added up are refused, but a repeat adds nothing" {
  var known = journal_of([approval(0, "a", Int.max_value())])
  expect known.record(approval(1, "a", Int.max_value())) succeeds
  expect known.record(
    each(approval(2, "b", 1), start(2, "b", 1), refund(2, "a", 1), receipt(2, "a", :reversed, 1))
  ) fails TooMuchMoney {}
}
