import ./events { Event }
import ./runs { Run }
import ./samples { approval, decline, receipt, reversal, start, timeout }

fn only_row(reported: [Event]) -> CheckoutRow {
  Run { known, found, possible } = runs.run(reported)
  [checkout] = found else panic("there's one checkout")
  checkout_row(checkout, possible, known)
}

fn problems(reported: [Event]) -> List<Text> { only_row(reported).receipts.map(row => row.problem) }

test "each kind of wrong receipt has its own name" {
  printed = receipt(5, "a", :approved)
  expect problems([printed, timeout(30, "a")]) == ["unconfirmed"]
  expect problems([printed, decline(1, "a")]) == ["was_declined"]
  expect problems([printed, reversal(1, "a")]) == ["was_reversed"]
  expect problems([printed, approval(1, "a", 99)]) == ["other_amount"]
  expect problems([receipt(5, "a", :declined), approval(1, "a")]) == ["was_charged"]
  expect problems([receipt(5, "a", :reversed), approval(1, "a")]) == ["not_returned"]
}

test "a refund names the attempt that its charge came from" {
  reported = [
    start(0, "a", order: "7"),
    approval(1, "a"),
    start(9, "b", order: "7"),
    approval(10, "b"),
  ]
  expect only_row(reported).refunds == [RefundRow { charge: "cb", attempt: "b", amount: 100 }]
}
