import ./events { Event }
import ./samples { approval, cancel, decline, journal_of, receipt, refund, reversal, timeout }

// The problems with the receipts of the attempt that's reported first.
fn problems(reported: [Event]) -> List<Problem> {
  tried = attempts.of_timeline(journal_of(reported).timeline())
  check_attempt(tried[0], charges.ledger_of(tried, Set()).charges).map(finding => finding.problem)
}

test "a receipt that says approved needs a charge of that amount" {
  printed = receipt(5, "a", :approved)
  expect problems([printed, approval(1, "a")]).is_empty()
  expect problems([printed, approval(1, "a"), refund(900, "a")]).is_empty()
  expect problems([printed, approval(1, "a", 110)]) == [:other_amount(110, 1)]
  expect problems([printed, approval(1, "a", 110), refund(9, "a", 10)]) == [:other_amount(110, 1)]
  expect problems([printed, decline(900, "a")]) == [:was_declined]
  expect problems([printed, reversal(900, "a")]) == [:was_reversed]
  expect problems([printed, approval(1, "a"), reversal(900, "a")]) == [:was_reversed]
  expect problems([printed, approval(1, "a"), approval(7, "b", charge: "ca"), reversal(9, "b")])
    == [:was_reversed]
}

test "a refund of another attempt's charge doesn't make that charge its own" {
  other: List<Event> = [decline(1, "a"), approval(2, "b"), refund(9, "a", 30, charge: "cb")]
  expect problems(other + [receipt(5, "a", :approved)]) == [:was_declined]
  expect problems(other + [receipt(5, "a", :declined)]).is_empty()
}

test "a receipt that says approved is wrong after a decline, even if no money is held" {
  declined: List<Event> = [decline(1, "a"), receipt(5, "a", :approved)]
  expect problems(declined + [approval(2, "a"), refund(9, "a")]) == [:was_declined]
  expect problems(declined + [reversal(8, "a"), receipt(9, "a", :reversed)]) == [:was_declined]
}

test "a reversal is no surprise if a later receipt told of it" {
  undone: List<Event> = [approval(1, "a"), receipt(5, "a", :approved), reversal(900, "a")]
  expect problems(undone + [receipt(60, "a", :reversed)]).is_empty()
  expect problems(undone + [receipt(2, "a", :reversed)]) == [:was_reversed]
}

test "a receipt for giving back a part doesn't tell of a reversal of the rest" {
  undone: List<Event> = [
    approval(1, "a"),
    receipt(5, "a", :approved),
    receipt(60, "a", :reversed, 20),
    refund(61, "a", 20),
    reversal(900, "a"),
  ]
  expect problems(undone) == [:was_reversed]
  expect problems(undone + [receipt(899, "a", :reversed, 79)]) == [:was_reversed]
  expect problems(undone + [receipt(899, "a", :reversed, 80)]).is_empty()
}

test "a receipt that says declined is wrong while any money is kept" {
  printed = receipt(31, "a", :declined)
  expect problems([printed, each(decline(1, "a"), reversal(1, "a"))]).is_empty()
  expect problems([printed, approval(900, "a")]) == [:was_charged(100)]
  expect problems([printed, approval(900, "a"), refund(999, "a", 99)]) == [:was_charged(1)]
  expect problems([printed, approval(900, "a"), refund(999, "a")]).is_empty()
}

test "receipts that say reversed need that much to have gone back" {
  paid = approval(1, "a")
  expect problems([paid, receipt(9, "a", :reversed)]) == [:not_returned(100)]
  expect problems([paid, receipt(9, "a", :reversed), reversal(900, "a")]).is_empty()
  expect problems([decline(1, "a"), receipt(9, "a", :reversed)]).is_empty()
  expect problems([
    paid,
    receipt(8, "a", :reversed, 20),
    receipt(9, "a", :reversed, 30),
    refund(10, "a", 30),
  ]) == [:not_returned(20)]
}

test "no receipt is believed until the processor's answer is clear" {
  printed = receipt(31, "a", each(Promise.all))
  expect problems([printed, timeout(30, "a")]) == [:unconfirmed]
  expect problems([printed, approval(1, "a"), approval(2, "a", 99)]) == [:unconfirmed]
}

test "a cancel that counts as a decline bears out a receipt that says declined" {
  refused: List<Event> = [cancel(15, "a"), receipt(16, "a", :declined)]
  expect problems(refused).is_empty()
  expect problems(refused + [each(timeout(30, "a"), refund(30, "a"))]) == [:unconfirmed]
  expect problems(refused + [receipt(20, "a", each(:approved, :reversed))])
    == [:unconfirmed, :unconfirmed]
}

test "once a canceled attempt is approved, its receipts are judged by that" {
  charged: List<Event> = [cancel(15, "a"), approval(900, "a")]
  expect problems(charged + [receipt(16, "a", :approved)]).is_empty()
  expect problems(charged + [receipt(16, "a", :declined)]) == [:was_charged(100)]
  expect problems(charged + [receipt(16, "a", :reversed)]) == [:not_returned(100)]
}
