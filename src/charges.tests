import ./events { Event }
import ./samples {
  approval, cancel, decline, journal_of, receipt, refund, reversal, start, timeout,
}

fn ledger_for(reported: [Event]) -> Ledger {
  ledger_of(attempts.of_timeline(journal_of(reported).timeline()), Set())
}

// What each charge still holds, and then the reason for each one that's questioned.
fn held(reported: [Event]) -> Text {
  ledger = ledger_for(reported)
  kept = ledger.charges.map((id, charge) => "{id}={charge.kept()}")
  (kept + ledger.questions.map(question => "{question.id}:{question.reason}")).join(" ")
}

test "a charge counts once, even when a retry is answered with it" {
  expect held([approval(0, "a"), approval(9, "a")]) == "ca=100"
  expect held([approval(0, "a"), approval(9, "a", charge: "c2")]) == "ca=100 c2=100"
  retried: List<Event> = [timeout(0, "a"), approval(1, "a"), approval(9, "b", charge: "ca")]
  expect ledger_for(retried).charges.values()
    == [Charge { id: "ca", attempt: "a", look: :went_through, amount: 100, returned: 0 }]
  expect held(retried + [refund(20, "a", 30), refund(21, "b", 30, charge: "ca")]) == "ca=70"
  expect held(retried + [reversal(20, each("a", "b"))]) == "ca=0"
}

test "a charge looked failed only if every attempt that it was approved for did" {
  retried: List<Event> = [approval(1, "a"), approval(9, "b", charge: "ca"), timeout(30, "b")]
  expect not ledger_for(retried).charges["ca"].looked_failed()
  expect ledger_for(retried + [timeout(30, "a")]).charges["ca"].looked_failed()
}

fn looked_failed(reported: [Event]) -> Bool { ledger_for(reported).charges["ca"].looked_failed() }

test "a receipt that says approved makes up for a timeout, unless a retry had already begun" {
  slow: List<Event> = [
    start(0, "a"),
    timeout(30, "a"),
    approval(32, "a"),
    receipt(33, "a", :approved),
  ]
  expect not looked_failed(slow)
  expect not looked_failed(slow + [each(start(33, "b"), receipt(40, "a", :reversed, 20))])
  expect looked_failed(slow + [each(start(32, "b"), receipt(40, "a", :declined))])
}

test "a canceled attempt's charge counts, and looks failed until a receipt says approved" {
  canceled: List<Event> = [start(0, "a"), cancel(each(-60, 15, 9000), "a"), approval(3, "a")]
  expect held(canceled) == "ca=100"
  expect looked_failed(canceled)
  expect not looked_failed(canceled + [receipt(4, "a", :approved)])
  expect looked_failed(canceled + [receipt(41, "a", :approved), start(40, "b")])
}

test "receipts that reverse all that was approved make a charge look failed, whatever else they say" {
  paid: List<Event> = [start(0, "a"), approval(3, "a"), receipt(each(4, 9000), "a", :approved)]
  at = each(-60, 30, 9999)
  expect looked_failed(paid + [receipt(at, "a", :reversed, each(100, 101)), start(40, "b")])
  expect looked_failed(paid + [receipt(at, "a", :reversed, 60), receipt(31, "a", :reversed, 40)])
  expect not looked_failed(paid + [receipt(at, "a", :reversed, 99)])
  expect not looked_failed(
    paid + [receipt(at, "a", :reversed, 50), receipt(31, "a", :reversed, 50)]
  )
}

test "an attempt's receipts have to reverse all its charges, and aren't added to another's" {
  twice: List<Event> = [approval(1, "a"), approval(2, "a", charge: "again")]
  expect not looked_failed(twice + [receipt(30, "a", :reversed, 199)])
  expect ledger_for(twice + [receipt(30, "a", :reversed, 200)]).charges
    .all((_, charge) => charge.looked_failed())

  shared: List<Event> = [approval(1, "a"), approval(9, "b", charge: "ca")]
  expect looked_failed(shared + [receipt(30, each("a", "b"), :reversed)])
  expect not looked_failed(
    shared + [receipt(30, "a", :reversed, 60), receipt(31, "b", :reversed, 40)]
  )
}

test "refunds add up by their ids, and a reversal returns the rest" {
  refunded: List<Event> = [approval(0, "a"), refund(5, "a", 30), refund(6, "a", 30)]
  expect held(refunded) == "ca=70"
  expect held(refunded + [refund(7, "a", 30, "r2")]) == "ca=40"
  expect held(refunded + [refund(7, "a", 70, "r2")]) == "ca=0"
  expect held(refunded + [reversal(7, "a")]) == "ca=0"
}

test "an approval that's dated after its reversal doesn't bring the charge back" {
  expect held([reversal(0, "a"), approval(900, "a"), approval(901, "b")]) == "ca=0 cb=100"
}

test "a charge whose notices don't fit together is questioned and not counted" {
  paid = approval(0, "a")
  expect held([paid, approval(1, "a", 99)]) == "ca:approvals_differ"
  expect held([paid, refund(1, "a", 5), refund(2, "a", 6)]) == "ca:refunds_differ"
  expect held([paid, refund(1, "a", 101)]) == "ca:refunded_too_much"
  expect held([refund(1, "a")]) == "ca:never_approved"
  expect held([paid, decline(1, "a")]) == "ca:approved_and_declined"
  expect held([paid, decline(1, "a"), each(reversal(2, "a"), refund(2, "a"))]) == "ca=0"
}

test "a charge that two checkouts name is counted in neither" {
  reported = [
    start(0, "a", order: "1"),
    approval(1, "a"),
    start(9, "b", order: "2"),
    approval(10, "b", charge: "ca"),
  ]

  groups = grouping.group(journal_of(reported).timeline(), 5m)
  expect ledger_of(groups[each(0, 1)].attempts, find_contested(groups))
    == Ledger { questions: [Question { reason: :in_two_checkouts, id: "ca" }] }
}
