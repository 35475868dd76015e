// The owner's cases, each with the whole report that it has to give.
import ./events { Id, Method, Start }
import ./money { Amount }
import ./payments { Payment, canceled, charged_late, declined_late, paid, timed_out, unanswered }
import ./runs { exported, printed }
import ./samples {
  approval, cancel, decline, new_customer, receipt, refund, reversal, same_customer,
}

// In these cases, terminals print receipts, and attempt A1's charge is NA1.
fn begin(
  second: Int,
  id: Id,
  method: Method,
  amount: Amount,
  bill: Amount,
  order: Id? = none,
  terminal: Id = "T1",
  merchant: Id = "loja",
) -> Payment {
  start = Start { merchant, terminal, order, method, amount, bill }
  Payment { second, id, start, charge: "N{id}", prints_receipt: true }
}

test "a card that timed out is refunded, and not the Pix that earned a discount" {
  reported = [
    charged_late(begin(0, "A1", :credit, 10000, 10000, "7")),
    paid(begin(60, "A2", :pix, 9500, 9500, "7")),
  ].join([])

  expect printed(reported) == """
    1 checkout
      1 charged twice
    Known to be charged R$ 195,00, with R$ 100,00 of it to refund.

    REFUNDS TO REVIEW
      A1 (loja, order 7): refund R$ 100,00 on charge NA1, from attempt A1.

    POSSIBLE RETRIES
      None.

    RECEIPTS THAT WERE WRONG
      A1 (loja, order 7): the receipt for attempt A1 says declined R$ 100,00, but the customer is charged R$ 100,00.

    WAITING FOR EVIDENCE
      None.

    STORIES, IN BRASÍLIA TIME

    Checkout A1 (loja, order 7): charged twice
      Bill R$ 95,00. Known to be charged R$ 195,00.
      2027-01-05 12:00:00  A1  credit attempt for R$ 100,00 at terminal T1, on a bill of R$ 100,00
      2027-01-05 12:00:30  A1  terminal timed out
      2027-01-05 12:00:31  A1  receipt printed: declined, R$ 100,00
      2027-01-05 12:01:00  A2  pix attempt for R$ 95,00 at terminal T1
      2027-01-05 12:01:03  A2  processor approved R$ 95,00 as charge NA2
      2027-01-05 12:01:04  A2  receipt printed: approved, R$ 95,00
      2027-01-05 12:30:00  A1  processor approved R$ 100,00 as charge NA1

    """
}

test "a split that settles a lower bill is kept" {
  reported = [
    charged_late(begin(0, "A1", :credit, 5500, 11000, "8")),
    paid(begin(60, "A2", :pix, 5000, 10000, "8")),
    paid(begin(120, "A3", :debit, 5000, 10000, "8")),
  ].join([])

  expect printed(reported) == """
    1 checkout
      1 charged twice
    Known to be charged R$ 155,00, with R$ 55,00 of it to refund.

    REFUNDS TO REVIEW
      A1 (loja, order 8): refund R$ 55,00 on charge NA1, from attempt A1.

    POSSIBLE RETRIES
      None.

    RECEIPTS THAT WERE WRONG
      A1 (loja, order 8): the receipt for attempt A1 says declined R$ 55,00, but the customer is charged R$ 55,00.

    WAITING FOR EVIDENCE
      None.

    STORIES, IN BRASÍLIA TIME

    Checkout A1 (loja, order 8): charged twice
      Bill R$ 100,00. Known to be charged R$ 155,00.
      2027-01-05 12:00:00  A1  credit attempt for R$ 55,00 at terminal T1, on a bill of R$ 110,00
      2027-01-05 12:00:30  A1  terminal timed out
      2027-01-05 12:00:31  A1  receipt printed: declined, R$ 55,00
      2027-01-05 12:01:00  A2  pix attempt for R$ 50,00 at terminal T1
      2027-01-05 12:01:03  A2  processor approved R$ 50,00 as charge NA2
      2027-01-05 12:01:04  A2  receipt printed: approved, R$ 50,00
      2027-01-05 12:02:00  A3  debit attempt for R$ 50,00 at terminal T1
      2027-01-05 12:02:03  A3  processor approved R$ 50,00 as charge NA3
      2027-01-05 12:02:04  A3  receipt printed: approved, R$ 50,00
      2027-01-05 12:30:00  A1  processor approved R$ 55,00 as charge NA1

    """
}

test "the larger bill stands if the charges add up to it, or one toward it went through" {
  reported = [
    charged_late(begin(0, "A1", :credit, 5000, 10000, "9")),
    paid(begin(60, "A2", :pix, 5000, 5000, "9")),
    paid(begin(600, "B1", :credit, 10000, 10000, "10")),
    paid(begin(660, "B2", :pix, 9500, 9500, "10")),
  ].join([])

  expect printed(reported) == """
    2 checkouts
      1 charged twice
      1 charged once, as a split bill
    Known to be charged R$ 295,00, with R$ 95,00 of it to refund.

    REFUNDS TO REVIEW
      B1 (loja, order 10): refund R$ 95,00 on charge NB2, from attempt B2.

    POSSIBLE RETRIES
      A1 (loja, order 9): may have been retried as checkout B1, at terminal T1, on a bill of R$ 100,00.

    RECEIPTS THAT WERE WRONG
      A1 (loja, order 9): the receipt for attempt A1 says declined R$ 50,00, but the customer is charged R$ 50,00.

    WAITING FOR EVIDENCE
      None.

    STORIES, IN BRASÍLIA TIME

    Checkout A1 (loja, order 9): charged once, as a split bill
      Bill R$ 100,00. Known to be charged R$ 100,00.
      2027-01-05 12:00:00  A1  credit attempt for R$ 50,00 at terminal T1
      2027-01-05 12:00:30  A1  terminal timed out
      2027-01-05 12:00:31  A1  receipt printed: declined, R$ 50,00
      2027-01-05 12:01:00  A2  pix attempt for R$ 50,00 at terminal T1, on a bill of R$ 50,00
      2027-01-05 12:01:03  A2  processor approved R$ 50,00 as charge NA2
      2027-01-05 12:01:04  A2  receipt printed: approved, R$ 50,00
      2027-01-05 12:30:00  A1  processor approved R$ 50,00 as charge NA1
      Charge NA1 looked failed at the terminal. Check that the sale went ahead.
      May have been retried as checkout B1.

    Checkout B1 (loja, order 10): charged twice
      Bill R$ 100,00. Known to be charged R$ 195,00.
      2027-01-05 12:10:00  B1  credit attempt for R$ 100,00 at terminal T1
      2027-01-05 12:10:03  B1  processor approved R$ 100,00 as charge NB1
      2027-01-05 12:10:04  B1  receipt printed: approved, R$ 100,00
      2027-01-05 12:11:00  B2  pix attempt for R$ 95,00 at terminal T1, on a bill of R$ 95,00
      2027-01-05 12:11:03  B2  processor approved R$ 95,00 as charge NB2
      2027-01-05 12:11:04  B2  receipt printed: approved, R$ 95,00
      May be a retry of checkout A1.

    """
}

test "a split whose parts were rounded up is one checkout" {
  reported = [
    paid(begin(0, "A1", :credit, 3334, 10000)),
    paid(begin(60, "A2", :credit, 3334, 10000)),
    paid(begin(120, "A3", :credit, 3334, 10000)),
  ].join([])

  expect printed(reported) == """
    1 checkout
      1 charged more than the bill
    Known to be charged R$ 100,02, with R$ 0,02 of it to refund.

    REFUNDS TO REVIEW
      A1 (loja): refund R$ 0,02 of R$ 33,34 on charge NA3, from attempt A3. Grouped by timing: check that it's one customer.

    POSSIBLE RETRIES
      None.

    RECEIPTS THAT WERE WRONG
      None.

    WAITING FOR EVIDENCE
      None.

    STORIES, IN BRASÍLIA TIME

    Checkout A1 (loja): charged more than the bill
      Bill R$ 100,00. Known to be charged R$ 100,02.
      2027-01-05 12:00:00  A1  credit attempt for R$ 33,34 at terminal T1
      2027-01-05 12:00:03  A1  processor approved R$ 33,34 as charge NA1
      2027-01-05 12:00:04  A1  receipt printed: approved, R$ 33,34
      2027-01-05 12:01:00  A2  credit attempt for R$ 33,34 at terminal T1
      2027-01-05 12:01:03  A2  processor approved R$ 33,34 as charge NA2
      2027-01-05 12:01:04  A2  receipt printed: approved, R$ 33,34
      2027-01-05 12:02:00  A3  credit attempt for R$ 33,34 at terminal T1
      2027-01-05 12:02:03  A3  processor approved R$ 33,34 as charge NA3
      2027-01-05 12:02:04  A3  receipt printed: approved, R$ 33,34
      Grouped by terminal, bill and time, with no order to confirm it.

    """
}

test "a tip on the retry of a last part doesn't hide a double charge" {
  reported = [
    paid(begin(0, "A1", :credit, 5000, 10000)),
    charged_late(begin(60, "A2", :credit, 5000, 10000)),
    paid(begin(120, "A3", :pix, 5500, 10000)),
  ].join([])

  expect printed(reported) == """
    1 checkout
      1 charged twice
    Known to be charged R$ 155,00, with R$ 55,00 of it to refund.

    REFUNDS TO REVIEW
      A1 (loja): refund R$ 50,00 on charge NA2, from attempt A2. Grouped by timing: check that it's one customer.
      A1 (loja): refund R$ 5,00 of R$ 55,00 on charge NA3, from attempt A3. Grouped by timing: check that it's one customer.

    POSSIBLE RETRIES
      None.

    RECEIPTS THAT WERE WRONG
      A1 (loja): the receipt for attempt A2 says declined R$ 50,00, but the customer is charged R$ 50,00.

    WAITING FOR EVIDENCE
      None.

    STORIES, IN BRASÍLIA TIME

    Checkout A1 (loja): charged twice
      Bill R$ 100,00. Known to be charged R$ 155,00.
      2027-01-05 12:00:00  A1  credit attempt for R$ 50,00 at terminal T1
      2027-01-05 12:00:03  A1  processor approved R$ 50,00 as charge NA1
      2027-01-05 12:00:04  A1  receipt printed: approved, R$ 50,00
      2027-01-05 12:01:00  A2  credit attempt for R$ 50,00 at terminal T1
      2027-01-05 12:01:30  A2  terminal timed out
      2027-01-05 12:01:31  A2  receipt printed: declined, R$ 50,00
      2027-01-05 12:02:00  A3  pix attempt for R$ 55,00 at terminal T1
      2027-01-05 12:02:03  A3  processor approved R$ 55,00 as charge NA3
      2027-01-05 12:02:04  A3  receipt printed: approved, R$ 55,00
      2027-01-05 12:31:00  A2  processor approved R$ 50,00 as charge NA2
      Grouped by terminal, bill and time, with no order to confirm it.

    """
}

test "a part that's over by more than a tenth, or a whole bill, starts another checkout" {
  reported = [
    paid(begin(0, "A1", :credit, 5000, 10000)),
    paid(begin(60, "A2", :credit, 5501, 10000)),
    paid(begin(600, "B1", :credit, 500, 8000, terminal: "T2")),
    paid(begin(660, "B2", :credit, 8000, 8000, terminal: "T2")),
  ].join([])

  expect printed(reported) == """
    4 checkouts
      3 charged less than the bill
      1 charged once
    Known to be charged R$ 190,01, with R$ 0,00 of it to refund.

    REFUNDS TO REVIEW
      None.

    POSSIBLE RETRIES
      None.

    RECEIPTS THAT WERE WRONG
      None.

    WAITING FOR EVIDENCE
      None.

    STORIES, IN BRASÍLIA TIME

    Checkout A1 (loja): charged less than the bill
      Bill R$ 100,00. Known to be charged R$ 50,00.
      2027-01-05 12:00:00  A1  credit attempt for R$ 50,00 at terminal T1
      2027-01-05 12:00:03  A1  processor approved R$ 50,00 as charge NA1
      2027-01-05 12:00:04  A1  receipt printed: approved, R$ 50,00

    Checkout A2 (loja): charged less than the bill
      Bill R$ 100,00. Known to be charged R$ 55,01.
      2027-01-05 12:01:00  A2  credit attempt for R$ 55,01 at terminal T1
      2027-01-05 12:01:03  A2  processor approved R$ 55,01 as charge NA2
      2027-01-05 12:01:04  A2  receipt printed: approved, R$ 55,01

    Checkout B1 (loja): charged less than the bill
      Bill R$ 80,00. Known to be charged R$ 5,00.
      2027-01-05 12:10:00  B1  credit attempt for R$ 5,00 at terminal T2
      2027-01-05 12:10:03  B1  processor approved R$ 5,00 as charge NB1
      2027-01-05 12:10:04  B1  receipt printed: approved, R$ 5,00

    Checkout B2 (loja): charged once
      Bill R$ 80,00. Known to be charged R$ 80,00.
      2027-01-05 12:11:00  B2  credit attempt for R$ 80,00 at terminal T2
      2027-01-05 12:11:03  B2  processor approved R$ 80,00 as charge NB2
      2027-01-05 12:11:04  B2  receipt printed: approved, R$ 80,00

    """
}

test "an order's attempts get a warning if they're over an hour apart" {
  reported = [
    paid(begin(0, "A1", :credit, 1200, 1200, "15")),
    paid(begin(3601, "A2", :credit, 4500, 4500, "15")),
    paid(begin(60, "B1", :credit, 2000, 2000, "16")),
    paid(begin(3660, "B2", :credit, 2000, 2000, "16")),
  ].join([])

  expect printed(reported) == """
    2 checkouts
      2 charged twice
    Known to be charged R$ 97,00, with R$ 32,00 of it to refund.

    REFUNDS TO REVIEW
      A1 (loja, order 15): refund R$ 12,00 on charge NA1, from attempt A1. Attempts are over an hour apart: check that the order's id wasn't reused.
      B1 (loja, order 16): refund R$ 20,00 on charge NB2, from attempt B2.

    POSSIBLE RETRIES
      None.

    RECEIPTS THAT WERE WRONG
      None.

    WAITING FOR EVIDENCE
      None.

    STORIES, IN BRASÍLIA TIME

    Checkout A1 (loja, order 15): charged twice
      Bill R$ 45,00. Known to be charged R$ 57,00.
      2027-01-05 12:00:00  A1  credit attempt for R$ 12,00 at terminal T1, on a bill of R$ 12,00
      2027-01-05 12:00:03  A1  processor approved R$ 12,00 as charge NA1
      2027-01-05 12:00:04  A1  receipt printed: approved, R$ 12,00
      2027-01-05 13:00:01  A2  credit attempt for R$ 45,00 at terminal T1
      2027-01-05 13:00:04  A2  processor approved R$ 45,00 as charge NA2
      2027-01-05 13:00:05  A2  receipt printed: approved, R$ 45,00
      Attempts are over an hour apart: check that the order's id wasn't reused.

    Checkout B1 (loja, order 16): charged twice
      Bill R$ 20,00. Known to be charged R$ 40,00.
      2027-01-05 12:01:00  B1  credit attempt for R$ 20,00 at terminal T1
      2027-01-05 12:01:03  B1  processor approved R$ 20,00 as charge NB1
      2027-01-05 12:01:04  B1  receipt printed: approved, R$ 20,00
      2027-01-05 13:01:00  B2  credit attempt for R$ 20,00 at terminal T1
      2027-01-05 13:01:03  B2  processor approved R$ 20,00 as charge NB2
      2027-01-05 13:01:04  B2  receipt printed: approved, R$ 20,00

    """
}

test "the JSON says whether attempts are far apart, whatever the verdict" {
  reported = [
    declined_late(begin(0, "A1", :credit, 3000, 3000, "21")),
    paid(begin(86400, "A2", :pix, 3000, 3000, "21")),
    paid(begin(60, "B1", :credit, 800, 800)),
  ].join([])

  expect exported(reported) == [
    [
      `{"checkout":"A1","merchant":"loja","order":"21","verdict":"once","bill":3000,"charged":3000,`,
      `"grouped_by_timing":false,"far_apart":true,"possible_retries":[],"possible_retry_of":[],`,
      `"charges":[{"id":"NA2","attempt":"A2","looked_failed":false,"amount":3000,"returned":0,"is_reversed":false}],`,
      `"refunds":[],"receipts":[],"questions":[],"events":[`,
      `{"type":"attempt","at":"2027-01-05T15:00:00.000Z","attempt":"A1","repeats":0,`,
      `"merchant":"loja","terminal":"T1","order":"21","method":"credit","amount":3000,"bill":3000},`,
      `{"type":"timeout","at":"2027-01-05T15:00:30.000Z","attempt":"A1","repeats":0},`,
      `{"type":"receipt","at":"2027-01-05T15:00:31.000Z","attempt":"A1","repeats":0,"says":"declined","amount":3000},`,
      `{"type":"decline","at":"2027-01-05T15:30:00.000Z","attempt":"A1","repeats":0},`,
      `{"type":"attempt","at":"2027-01-06T15:00:00.000Z","attempt":"A2","repeats":0,`,
      `"merchant":"loja","terminal":"T1","order":"21","method":"pix","amount":3000,"bill":3000},`,
      `{"type":"approval","at":"2027-01-06T15:00:03.000Z","attempt":"A2","repeats":0,"charge":"NA2","amount":3000},`,
      `{"type":"receipt","at":"2027-01-06T15:00:04.000Z","attempt":"A2","repeats":0,"says":"approved","amount":3000}]}`,
      "\n",
    ].join(""),
    [
      `{"checkout":"B1","merchant":"loja","order":null,"verdict":"once","bill":800,"charged":800,`,
      `"grouped_by_timing":false,"far_apart":false,"possible_retries":[],"possible_retry_of":[],`,
      `"charges":[{"id":"NB1","attempt":"B1","looked_failed":false,"amount":800,"returned":0,"is_reversed":false}],`,
      `"refunds":[],"receipts":[],"questions":[],"events":[`,
      `{"type":"attempt","at":"2027-01-05T15:01:00.000Z","attempt":"B1","repeats":0,`,
      `"merchant":"loja","terminal":"T1","method":"credit","amount":800,"bill":800},`,
      `{"type":"approval","at":"2027-01-05T15:01:03.000Z","attempt":"B1","repeats":0,"charge":"NB1","amount":800},`,
      `{"type":"receipt","at":"2027-01-05T15:01:04.000Z","attempt":"B1","repeats":0,"says":"approved","amount":800}]}`,
      "\n",
    ].join(""),
  ]
}

test "--find keeps a possible retry's line when it shows only the retry" {
  reported = [
    charged_late(begin(0, "A1", :credit, 10000, 10000)),
    paid(begin(90, "B1", :pix, 9500, 9500, terminal: "T2")),
    charged_late(begin(600, "C1", :credit, 3000, 3000)),
    paid(begin(690, "D1", :credit, 3000, 3000, terminal: "T2")),
  ].join([])

  expect printed(reported, find: "B1") == """
    1 checkout
      1 charged once
    Known to be charged R$ 95,00, with R$ 0,00 of it to refund.

    REFUNDS TO REVIEW
      None.

    POSSIBLE RETRIES
      A1 (loja): may have been retried as checkout B1, at terminal T2, on a bill of R$ 95,00.

    RECEIPTS THAT WERE WRONG
      None.

    WAITING FOR EVIDENCE
      None.

    STORIES, IN BRASÍLIA TIME

    Checkout B1 (loja): charged once
      Bill R$ 95,00. Known to be charged R$ 95,00.
      2027-01-05 12:01:30  B1  pix attempt for R$ 95,00 at terminal T2
      2027-01-05 12:01:33  B1  processor approved R$ 95,00 as charge NB1
      2027-01-05 12:01:34  B1  receipt printed: approved, R$ 95,00
      May be a retry of checkout A1.

    """
}

test "a possible retry is at the same merchant, within half an hour and a tenth of the bill" {
  reported = [
    timed_out(begin(0, "A1", :credit, 10000, 10000)),
    paid(begin(0, "B1", :credit, 10000, 10000, terminal: "T2")),
    paid(begin(60, "C1", :credit, 8999, 8999)),
    paid(begin(120, "D1", :credit, 11001, 11001)),
    paid(begin(180, "E1", :credit, 10000, 10000, merchant: "bar")),
    declined_late(begin(240, "F1", :credit, 10000, 10000, terminal: "T3")),
    paid(begin(1800, "G1", :credit, 11000, 11000)),
    paid(begin(1801, "H1", :credit, 10000, 10000)),
  ].join([])

  expect printed(reported) == """
    8 checkouts
      1 unresolved
      1 never charged
      6 charged once
    Known to be charged R$ 610,00, with R$ 0,00 of it to refund.

    REFUNDS TO REVIEW
      None.

    POSSIBLE RETRIES
      A1 (loja): may have been retried as checkout G1, at terminal T1, on a bill of R$ 110,00.

    RECEIPTS THAT WERE WRONG
      None.

    WAITING FOR EVIDENCE
      A1 (loja): attempt A1 timed out, and the processor hasn't answered.
      A1 (loja): the receipt for attempt A1 says declined R$ 100,00, which isn't confirmed yet.

    STORIES, IN BRASÍLIA TIME

    Checkout A1 (loja): unresolved
      Bill R$ 100,00. Known to be charged R$ 0,00.
      2027-01-05 12:00:00  A1  credit attempt for R$ 100,00 at terminal T1
      2027-01-05 12:00:30  A1  terminal timed out
      2027-01-05 12:00:31  A1  receipt printed: declined, R$ 100,00
      Open: attempt A1 timed out, and the processor hasn't answered.
      May have been retried as checkout G1.

    Checkout B1 (loja): charged once
      Bill R$ 100,00. Known to be charged R$ 100,00.
      2027-01-05 12:00:00  B1  credit attempt for R$ 100,00 at terminal T2
      2027-01-05 12:00:03  B1  processor approved R$ 100,00 as charge NB1
      2027-01-05 12:00:04  B1  receipt printed: approved, R$ 100,00

    Checkout C1 (loja): charged once
      Bill R$ 89,99. Known to be charged R$ 89,99.
      2027-01-05 12:01:00  C1  credit attempt for R$ 89,99 at terminal T1
      2027-01-05 12:01:03  C1  processor approved R$ 89,99 as charge NC1
      2027-01-05 12:01:04  C1  receipt printed: approved, R$ 89,99

    Checkout D1 (loja): charged once
      Bill R$ 110,01. Known to be charged R$ 110,01.
      2027-01-05 12:02:00  D1  credit attempt for R$ 110,01 at terminal T1
      2027-01-05 12:02:03  D1  processor approved R$ 110,01 as charge ND1
      2027-01-05 12:02:04  D1  receipt printed: approved, R$ 110,01

    Checkout E1 (bar): charged once
      Bill R$ 100,00. Known to be charged R$ 100,00.
      2027-01-05 12:03:00  E1  credit attempt for R$ 100,00 at terminal T1
      2027-01-05 12:03:03  E1  processor approved R$ 100,00 as charge NE1
      2027-01-05 12:03:04  E1  receipt printed: approved, R$ 100,00

    Checkout F1 (loja): never charged
      Bill R$ 100,00. Known to be charged R$ 0,00.
      2027-01-05 12:04:00  F1  credit attempt for R$ 100,00 at terminal T3
      2027-01-05 12:04:30  F1  terminal timed out
      2027-01-05 12:04:31  F1  receipt printed: declined, R$ 100,00
      2027-01-05 12:34:00  F1  processor declined

    Checkout G1 (loja): charged once
      Bill R$ 110,00. Known to be charged R$ 110,00.
      2027-01-05 12:30:00  G1  credit attempt for R$ 110,00 at terminal T1
      2027-01-05 12:30:03  G1  processor approved R$ 110,00 as charge NG1
      2027-01-05 12:30:04  G1  receipt printed: approved, R$ 110,00
      May be a retry of checkout A1.

    Checkout H1 (loja): charged once
      Bill R$ 100,00. Known to be charged R$ 100,00.
      2027-01-05 12:30:01  H1  credit attempt for R$ 100,00 at terminal T1
      2027-01-05 12:30:04  H1  processor approved R$ 100,00 as charge NH1
      2027-01-05 12:30:05  H1  receipt printed: approved, R$ 100,00

    """
}

test "the three closest bills are listed, and not a new customer's" {
  reported = [
    charged_late(begin(0, "A1", :credit, 2000, 2000)),
    paid(begin(60, "B1", :credit, 1800, 1800)),
    paid(begin(120, "C1", :credit, 2100, 2100)),
    paid(begin(180, "D1", :credit, 1900, 1900)),
    paid(begin(240, "E1", :credit, 2000, 2000, terminal: "T2")),
    [new_customer(7200, "E1", "ana")],
    paid(begin(400, "F1", :credit, 2000, 2000)),
  ].join([])

  expect printed(reported) == """
    6 checkouts
      6 charged once
    Known to be charged R$ 118,00, with R$ 0,00 of it to refund.

    REFUNDS TO REVIEW
      None.

    POSSIBLE RETRIES
      A1 (loja): may have been retried as checkout F1, at terminal T1, on a bill of R$ 20,00.
      A1 (loja): may have been retried as checkout C1, at terminal T1, on a bill of R$ 21,00.
      A1 (loja): may have been retried as checkout D1, at terminal T1, on a bill of R$ 19,00.

    RECEIPTS THAT WERE WRONG
      A1 (loja): the receipt for attempt A1 says declined R$ 20,00, but the customer is charged R$ 20,00.

    WAITING FOR EVIDENCE
      None.

    STORIES, IN BRASÍLIA TIME

    Checkout A1 (loja): charged once
      Bill R$ 20,00. Known to be charged R$ 20,00.
      2027-01-05 12:00:00  A1  credit attempt for R$ 20,00 at terminal T1
      2027-01-05 12:00:30  A1  terminal timed out
      2027-01-05 12:00:31  A1  receipt printed: declined, R$ 20,00
      2027-01-05 12:30:00  A1  processor approved R$ 20,00 as charge NA1
      Charge NA1 looked failed at the terminal. Check that the sale went ahead.
      May have been retried as checkout F1.
      May have been retried as checkout C1.
      May have been retried as checkout D1.

    Checkout B1 (loja): charged once
      Bill R$ 18,00. Known to be charged R$ 18,00.
      2027-01-05 12:01:00  B1  credit attempt for R$ 18,00 at terminal T1
      2027-01-05 12:01:03  B1  processor approved R$ 18,00 as charge NB1
      2027-01-05 12:01:04  B1  receipt printed: approved, R$ 18,00

    Checkout C1 (loja): charged once
      Bill R$ 21,00. Known to be charged R$ 21,00.
      2027-01-05 12:02:00  C1  credit attempt for R$ 21,00 at terminal T1
      2027-01-05 12:02:03  C1  processor approved R$ 21,00 as charge NC1
      2027-01-05 12:02:04  C1  receipt printed: approved, R$ 21,00
      May be a retry of checkout A1.

    Checkout D1 (loja): charged once
      Bill R$ 19,00. Known to be charged R$ 19,00.
      2027-01-05 12:03:00  D1  credit attempt for R$ 19,00 at terminal T1
      2027-01-05 12:03:03  D1  processor approved R$ 19,00 as charge ND1
      2027-01-05 12:03:04  D1  receipt printed: approved, R$ 19,00
      May be a retry of checkout A1.

    Checkout E1 (loja): charged once
      Bill R$ 20,00. Known to be charged R$ 20,00.
      2027-01-05 12:04:00  E1  credit attempt for R$ 20,00 at terminal T2
      2027-01-05 12:04:03  E1  processor approved R$ 20,00 as charge NE1
      2027-01-05 12:04:04  E1  receipt printed: approved, R$ 20,00
      2027-01-05 14:00:00  E1  ana ruled: a new customer

    Checkout F1 (loja): charged once
      Bill R$ 20,00. Known to be charged R$ 20,00.
      2027-01-05 12:06:40  F1  credit attempt for R$ 20,00 at terminal T1
      2027-01-05 12:06:43  F1  processor approved R$ 20,00 as charge NF1
      2027-01-05 12:06:44  F1  receipt printed: approved, R$ 20,00
      May be a retry of checkout A1.

    """
}

test "the JSON has possible retries, rulings and the question about an unusable one" {
  reported = [
    charged_late(begin(0, "A1", :credit, 3000, 3000)),
    paid(begin(90, "B1", :credit, 3000, 3000, terminal: "T2")),
    paid(begin(600, "C1", :credit, 800, 800)),
    [new_customer(7200, "C1", "ana")],
    [same_customer(7260, "C1", "X9", "ana")],
  ].join([])

  expect exported(reported) == [
    [
      `{"checkout":"A1","merchant":"loja","order":null,"verdict":"once","bill":3000,"charged":3000,`,
      `"grouped_by_timing":false,"far_apart":false,"possible_retries":["B1"],"possible_retry_of":[],`,
      `"charges":[{"id":"NA1","attempt":"A1","looked_failed":true,"amount":3000,"returned":0,"is_reversed":false}],`,
      `"refunds":[],"receipts":[{"attempt":"A1","at":"2027-01-05T15:00:31.000Z","says":"declined","amount":3000,"problem":"was_charged"}],`,
      `"questions":[],"events":[`,
      `{"type":"attempt","at":"2027-01-05T15:00:00.000Z","attempt":"A1","repeats":0,`,
      `"merchant":"loja","terminal":"T1","method":"credit","amount":3000,"bill":3000},`,
      `{"type":"timeout","at":"2027-01-05T15:00:30.000Z","attempt":"A1","repeats":0},`,
      `{"type":"receipt","at":"2027-01-05T15:00:31.000Z","attempt":"A1","repeats":0,"says":"declined","amount":3000},`,
      `{"type":"approval","at":"2027-01-05T15:30:00.000Z","attempt":"A1","repeats":0,"charge":"NA1","amount":3000}]}`,
      "\n",
    ].join(""),
    [
      `{"checkout":"B1","merchant":"loja","order":null,"verdict":"once","bill":3000,"charged":3000,`,
      `"grouped_by_timing":false,"far_apart":false,"possible_retries":[],"possible_retry_of":["A1"],`,
      `"charges":[{"id":"NB1","attempt":"B1","looked_failed":false,"amount":3000,"returned":0,"is_reversed":false}],`,
      `"refunds":[],"receipts":[],`,
      `"questions":[],"events":[`,
      `{"type":"attempt","at":"2027-01-05T15:01:30.000Z","attempt":"B1","repeats":0,`,
      `"merchant":"loja","terminal":"T2","method":"credit","amount":3000,"bill":3000},`,
      `{"type":"approval","at":"2027-01-05T15:01:33.000Z","attempt":"B1","repeats":0,"charge":"NB1","amount":3000},`,
      `{"type":"receipt","at":"2027-01-05T15:01:34.000Z","attempt":"B1","repeats":0,"says":"approved","amount":3000}]}`,
      "\n",
    ].join(""),
    [
      `{"checkout":"C1","merchant":"loja","order":null,"verdict":"unresolved","bill":800,"charged":800,`,
      `"grouped_by_timing":false,"far_apart":false,"possible_retries":[],"possible_retry_of":[],`,
      `"charges":[{"id":"NC1","attempt":"C1","looked_failed":false,"amount":800,"returned":0,"is_reversed":false}],`,
      `"refunds":[],"receipts":[],`,
      `"questions":[{"reason":"unusable_ruling","id":"C1"}],"events":[`,
      `{"type":"attempt","at":"2027-01-05T15:10:00.000Z","attempt":"C1","repeats":0,`,
      `"merchant":"loja","terminal":"T1","method":"credit","amount":800,"bill":800},`,
      `{"type":"approval","at":"2027-01-05T15:10:03.000Z","attempt":"C1","repeats":0,"charge":"NC1","amount":800},`,
      `{"type":"receipt","at":"2027-01-05T15:10:04.000Z","attempt":"C1","repeats":0,"says":"approved","amount":800},`,
      `{"type":"new_customer","at":"2027-01-05T17:00:00.000Z","attempt":"C1","repeats":0,"staff":"ana"},`,
      `{"type":"same_customer","at":"2027-01-05T17:01:00.000Z","attempt":"C1","repeats":0,"other":"X9","staff":"ana"}]}`,
      "\n",
    ].join(""),
  ]
}

test "a ruling joins checkouts with different orders, bills or terminals" {
  reported = [
    charged_late(begin(0, "A1", :credit, 10000, 10000, "30")),
    paid(begin(90, "B1", :pix, 9500, 9500, "31", terminal: "T2")),
    [same_customer(7200, "B1", "A1", "ana")],
    paid(begin(600, "C1", :credit, 3000, 6000)),
    charged_late(begin(660, "C2", :credit, 3000, 6000)),
    paid(begin(750, "D1", :credit, 3000, 6000, terminal: "T2")),
    [same_customer(7260, "C2", "D1", "ana")],
  ].join([])

  expect printed(reported) == """
    2 checkouts
      2 charged twice
    Known to be charged R$ 285,00, with R$ 130,00 of it to refund.

    REFUNDS TO REVIEW
      A1 (loja, order 30): refund R$ 100,00 on charge NA1, from attempt A1.
      C1 (loja): refund R$ 30,00 on charge NC2, from attempt C2. Grouped by timing: check that it's one customer.

    POSSIBLE RETRIES
      None.

    RECEIPTS THAT WERE WRONG
      A1 (loja, order 30): the receipt for attempt A1 says declined R$ 100,00, but the customer is charged R$ 100,00.
      C1 (loja): the receipt for attempt C2 says declined R$ 30,00, but the customer is charged R$ 30,00.

    WAITING FOR EVIDENCE
      None.

    STORIES, IN BRASÍLIA TIME

    Checkout A1 (loja, order 30): charged twice
      Bill R$ 95,00. Known to be charged R$ 195,00.
      2027-01-05 12:00:00  A1  credit attempt for R$ 100,00 at terminal T1, on a bill of R$ 100,00
      2027-01-05 12:00:30  A1  terminal timed out
      2027-01-05 12:00:31  A1  receipt printed: declined, R$ 100,00
      2027-01-05 12:01:30  B1  pix attempt for R$ 95,00 at terminal T2, for order 31
      2027-01-05 12:01:33  B1  processor approved R$ 95,00 as charge NB1
      2027-01-05 12:01:34  B1  receipt printed: approved, R$ 95,00
      2027-01-05 12:30:00  A1  processor approved R$ 100,00 as charge NA1
      2027-01-05 14:00:00  B1  ana ruled: the same customer as attempt A1

    Checkout C1 (loja): charged twice
      Bill R$ 60,00. Known to be charged R$ 90,00.
      2027-01-05 12:10:00  C1  credit attempt for R$ 30,00 at terminal T1
      2027-01-05 12:10:03  C1  processor approved R$ 30,00 as charge NC1
      2027-01-05 12:10:04  C1  receipt printed: approved, R$ 30,00
      2027-01-05 12:11:00  C2  credit attempt for R$ 30,00 at terminal T1
      2027-01-05 12:11:30  C2  terminal timed out
      2027-01-05 12:11:31  C2  receipt printed: declined, R$ 30,00
      2027-01-05 12:12:30  D1  credit attempt for R$ 30,00 at terminal T2
      2027-01-05 12:12:33  D1  processor approved R$ 30,00 as charge ND1
      2027-01-05 12:12:34  D1  receipt printed: approved, R$ 30,00
      2027-01-05 12:41:00  C2  processor approved R$ 30,00 as charge NC2
      2027-01-05 14:01:00  C2  ana ruled: the same customer as attempt D1
      Grouped by terminal, bill and time, with no order to confirm it.

    """
}

test "a new customer is cut from a checkout, whether joined by timing or by order" {
  reported = [
    charged_late(begin(0, "A1", :credit, 1200, 1200)),
    declined_late(begin(60, "A2", :credit, 1200, 1200)),
    paid(begin(120, "A3", :pix, 1200, 1200)),
    [new_customer(7200, "A2", "ana")],
    paid(begin(600, "B1", :credit, 4500, 4500, "15")),
    charged_late(begin(5000, "B2", :credit, 8000, 8000, "15")),
    paid(begin(5060, "B3", :credit, 8000, 8000, "15")),
    [new_customer(7260, "B2", "bia")],
  ].join([])

  expect printed(reported) == """
    4 checkouts
      1 charged twice
      3 charged once
    Known to be charged R$ 229,00, with R$ 80,00 of it to refund.

    REFUNDS TO REVIEW
      B2 (loja, order 15): refund R$ 80,00 on charge NB2, from attempt B2.

    POSSIBLE RETRIES
      None.

    RECEIPTS THAT WERE WRONG
      A1 (loja): the receipt for attempt A1 says declined R$ 12,00, but the customer is charged R$ 12,00.
      B2 (loja, order 15): the receipt for attempt B2 says declined R$ 80,00, but the customer is charged R$ 80,00.

    WAITING FOR EVIDENCE
      None.

    STORIES, IN BRASÍLIA TIME

    Checkout A1 (loja): charged once
      Bill R$ 12,00. Known to be charged R$ 12,00.
      2027-01-05 12:00:00  A1  credit attempt for R$ 12,00 at terminal T1
      2027-01-05 12:00:30  A1  terminal timed out
      2027-01-05 12:00:31  A1  receipt printed: declined, R$ 12,00
      2027-01-05 12:30:00  A1  processor approved R$ 12,00 as charge NA1
      Charge NA1 looked failed at the terminal. Check that the sale went ahead.

    Checkout A2 (loja): charged once
      Bill R$ 12,00. Known to be charged R$ 12,00.
      2027-01-05 12:01:00  A2  credit attempt for R$ 12,00 at terminal T1
      2027-01-05 12:01:30  A2  terminal timed out
      2027-01-05 12:01:31  A2  receipt printed: declined, R$ 12,00
      2027-01-05 12:02:00  A3  pix attempt for R$ 12,00 at terminal T1
      2027-01-05 12:02:03  A3  processor approved R$ 12,00 as charge NA3
      2027-01-05 12:02:04  A3  receipt printed: approved, R$ 12,00
      2027-01-05 12:31:00  A2  processor declined
      2027-01-05 14:00:00  A2  ana ruled: a new customer
      Grouped by terminal, bill and time, with no order to confirm it.

    Checkout B1 (loja, order 15): charged once
      Bill R$ 45,00. Known to be charged R$ 45,00.
      2027-01-05 12:10:00  B1  credit attempt for R$ 45,00 at terminal T1
      2027-01-05 12:10:03  B1  processor approved R$ 45,00 as charge NB1
      2027-01-05 12:10:04  B1  receipt printed: approved, R$ 45,00

    Checkout B2 (loja, order 15): charged twice
      Bill R$ 80,00. Known to be charged R$ 160,00.
      2027-01-05 13:23:20  B2  credit attempt for R$ 80,00 at terminal T1
      2027-01-05 13:23:50  B2  terminal timed out
      2027-01-05 13:23:51  B2  receipt printed: declined, R$ 80,00
      2027-01-05 13:24:20  B3  credit attempt for R$ 80,00 at terminal T1
      2027-01-05 13:24:23  B3  processor approved R$ 80,00 as charge NB3
      2027-01-05 13:24:24  B3  receipt printed: approved, R$ 80,00
      2027-01-05 13:53:20  B2  processor approved R$ 80,00 as charge NB2
      2027-01-05 14:01:00  B2  bia ruled: a new customer

    """
}

test "a ruling confirms a tie by timing, and both rulings together move an attempt" {
  reported = [
    charged_late(begin(0, "A1", :credit, 1200, 1200)),
    paid(begin(60, "A2", :credit, 1200, 1200)),
    [same_customer(7200, "A2", "A1", "ana")],
    charged_late(begin(600, "B1", :credit, 2500, 2500)),
    charged_late(begin(610, "C1", :credit, 2500, 2500, terminal: "T2")),
    paid(begin(700, "B2", :credit, 2500, 2500, terminal: "T2")),
    [new_customer(7260, "B2", "ana")],
    [same_customer(7320, "B2", "B1", "ana")],
  ].join([])

  expect printed(reported) == """
    3 checkouts
      2 charged twice
      1 charged once
    Known to be charged R$ 99,00, with R$ 37,00 of it to refund.

    REFUNDS TO REVIEW
      A1 (loja): refund R$ 12,00 on charge NA1, from attempt A1.
      B1 (loja): refund R$ 25,00 on charge NB1, from attempt B1.

    POSSIBLE RETRIES
      None.

    RECEIPTS THAT WERE WRONG
      A1 (loja): the receipt for attempt A1 says declined R$ 12,00, but the customer is charged R$ 12,00.
      B1 (loja): the receipt for attempt B1 says declined R$ 25,00, but the customer is charged R$ 25,00.
      C1 (loja): the receipt for attempt C1 says declined R$ 25,00, but the customer is charged R$ 25,00.

    WAITING FOR EVIDENCE
      None.

    STORIES, IN BRASÍLIA TIME

    Checkout A1 (loja): charged twice
      Bill R$ 12,00. Known to be charged R$ 24,00.
      2027-01-05 12:00:00  A1  credit attempt for R$ 12,00 at terminal T1
      2027-01-05 12:00:30  A1  terminal timed out
      2027-01-05 12:00:31  A1  receipt printed: declined, R$ 12,00
      2027-01-05 12:01:00  A2  credit attempt for R$ 12,00 at terminal T1
      2027-01-05 12:01:03  A2  processor approved R$ 12,00 as charge NA2
      2027-01-05 12:01:04  A2  receipt printed: approved, R$ 12,00
      2027-01-05 12:30:00  A1  processor approved R$ 12,00 as charge NA1
      2027-01-05 14:00:00  A2  ana ruled: the same customer as attempt A1

    Checkout B1 (loja): charged twice
      Bill R$ 25,00. Known to be charged R$ 50,00.
      2027-01-05 12:10:00  B1  credit attempt for R$ 25,00 at terminal T1
      2027-01-05 12:10:30  B1  terminal timed out
      2027-01-05 12:10:31  B1  receipt printed: declined, R$ 25,00
      2027-01-05 12:11:40  B2  credit attempt for R$ 25,00 at terminal T2
      2027-01-05 12:11:43  B2  processor approved R$ 25,00 as charge NB2
      2027-01-05 12:11:44  B2  receipt printed: approved, R$ 25,00
      2027-01-05 12:40:00  B1  processor approved R$ 25,00 as charge NB1
      2027-01-05 14:01:00  B2  ana ruled: a new customer
      2027-01-05 14:02:00  B2  ana ruled: the same customer as attempt B1

    Checkout C1 (loja): charged once
      Bill R$ 25,00. Known to be charged R$ 25,00.
      2027-01-05 12:10:10  C1  credit attempt for R$ 25,00 at terminal T2
      2027-01-05 12:10:40  C1  terminal timed out
      2027-01-05 12:10:41  C1  receipt printed: declined, R$ 25,00
      2027-01-05 12:40:10  C1  processor approved R$ 25,00 as charge NC1
      Charge NC1 looked failed at the terminal. Check that the sale went ahead.

    """
}

test "a ruling that names a missing attempt, or another merchant's, holds up refunds" {
  reported = [
    charged_late(begin(0, "A1", :credit, 1200, 1200, "40")),
    paid(begin(60, "A2", :credit, 1200, 1200, "40")),
    [same_customer(7200, "A2", "X9", "ana")],
    paid(begin(600, "B1", :credit, 2500, 2500)),
    paid(begin(660, "C1", :credit, 2500, 2500, merchant: "bar")),
    [same_customer(7260, "B1", "C1", "ana")],
  ].join([])

  expect printed(reported) == """
    3 checkouts
      2 unresolved
      1 charged once
    Known to be charged R$ 74,00, with R$ 0,00 of it to refund.

    REFUNDS TO REVIEW
      None.

    POSSIBLE RETRIES
      None.

    RECEIPTS THAT WERE WRONG
      A1 (loja, order 40): the receipt for attempt A1 says declined R$ 12,00, but the customer is charged R$ 12,00.

    WAITING FOR EVIDENCE
      A1 (loja, order 40): attempt A2 has a ruling that names an attempt that's missing or at another merchant.
      B1 (loja): attempt B1 has a ruling that names an attempt that's missing or at another merchant.

    STORIES, IN BRASÍLIA TIME

    Checkout A1 (loja, order 40): unresolved
      Bill R$ 12,00. Known to be charged R$ 24,00.
      2027-01-05 12:00:00  A1  credit attempt for R$ 12,00 at terminal T1
      2027-01-05 12:00:30  A1  terminal timed out
      2027-01-05 12:00:31  A1  receipt printed: declined, R$ 12,00
      2027-01-05 12:01:00  A2  credit attempt for R$ 12,00 at terminal T1
      2027-01-05 12:01:03  A2  processor approved R$ 12,00 as charge NA2
      2027-01-05 12:01:04  A2  receipt printed: approved, R$ 12,00
      2027-01-05 12:30:00  A1  processor approved R$ 12,00 as charge NA1
      2027-01-05 14:00:00  A2  ana ruled: the same customer as attempt X9
      Open: attempt A2 has a ruling that names an attempt that's missing or at another merchant.

    Checkout B1 (loja): unresolved
      Bill R$ 25,00. Known to be charged R$ 25,00.
      2027-01-05 12:10:00  B1  credit attempt for R$ 25,00 at terminal T1
      2027-01-05 12:10:03  B1  processor approved R$ 25,00 as charge NB1
      2027-01-05 12:10:04  B1  receipt printed: approved, R$ 25,00
      2027-01-05 14:01:00  B1  ana ruled: the same customer as attempt C1
      Open: attempt B1 has a ruling that names an attempt that's missing or at another merchant.

    Checkout C1 (bar): charged once
      Bill R$ 25,00. Known to be charged R$ 25,00.
      2027-01-05 12:11:00  C1  credit attempt for R$ 25,00 at terminal T1
      2027-01-05 12:11:03  C1  processor approved R$ 25,00 as charge NC1
      2027-01-05 12:11:04  C1  receipt printed: approved, R$ 25,00

    """
}

test "a canceled attempt with no answer counts as declined" {
  reported = [
    canceled(begin(0, "A1", :credit, 4000, 4000, "50")),
    paid(begin(40, "A2", :pix, 4000, 4000, "50")),
    canceled(begin(600, "B1", :credit, 1500, 1500)),
    [receipt(616, "B1", :declined, 1500)],
    canceled(begin(1200, "C1", :credit, 2500, 2500)),
    paid(begin(1240, "C2", :pix, 2500, 2500)),
  ].join([])

  expect printed(reported) == """
    3 checkouts
      1 never charged
      2 charged once
    Known to be charged R$ 65,00, with R$ 0,00 of it to refund.

    REFUNDS TO REVIEW
      None.

    POSSIBLE RETRIES
      None.

    RECEIPTS THAT WERE WRONG
      None.

    WAITING FOR EVIDENCE
      None.

    STORIES, IN BRASÍLIA TIME

    Checkout A1 (loja, order 50): charged once
      Bill R$ 40,00. Known to be charged R$ 40,00.
      2027-01-05 12:00:00  A1  credit attempt for R$ 40,00 at terminal T1
      2027-01-05 12:00:15  A1  canceled at the terminal
      2027-01-05 12:00:40  A2  pix attempt for R$ 40,00 at terminal T1
      2027-01-05 12:00:43  A2  processor approved R$ 40,00 as charge NA2
      2027-01-05 12:00:44  A2  receipt printed: approved, R$ 40,00

    Checkout B1 (loja): never charged
      Bill R$ 15,00. Known to be charged R$ 0,00.
      2027-01-05 12:10:00  B1  credit attempt for R$ 15,00 at terminal T1
      2027-01-05 12:10:15  B1  canceled at the terminal
      2027-01-05 12:10:16  B1  receipt printed: declined, R$ 15,00

    Checkout C1 (loja): charged once
      Bill R$ 25,00. Known to be charged R$ 25,00.
      2027-01-05 12:20:00  C1  credit attempt for R$ 25,00 at terminal T1
      2027-01-05 12:20:15  C1  canceled at the terminal
      2027-01-05 12:20:40  C2  pix attempt for R$ 25,00 at terminal T1
      2027-01-05 12:20:43  C2  processor approved R$ 25,00 as charge NC2
      2027-01-05 12:20:44  C2  receipt printed: approved, R$ 25,00
      Grouped by terminal, bill and time, with no order to confirm it.

    """
}

test "a canceled attempt that's approved is counted, and its charge looked failed" {
  reported = [
    canceled(begin(0, "A1", :credit, 4000, 4000, "51")),
    [approval(1800, "A1", 4000, "NA1")],
    paid(begin(40, "A2", :pix, 4000, 4000, "51")),
    canceled(begin(600, "B1", :credit, 1500, 1500)),
    [approval(1900, "B1", 1500, "NB1")],
    paid(begin(660, "C1", :credit, 1500, 1500, terminal: "T2")),
  ].join([])

  expect printed(reported) == """
    3 checkouts
      1 charged twice
      2 charged once
    Known to be charged R$ 110,00, with R$ 40,00 of it to refund.

    REFUNDS TO REVIEW
      A1 (loja, order 51): refund R$ 40,00 on charge NA1, from attempt A1.

    POSSIBLE RETRIES
      B1 (loja): may have been retried as checkout C1, at terminal T2, on a bill of R$ 15,00.

    RECEIPTS THAT WERE WRONG
      None.

    WAITING FOR EVIDENCE
      None.

    STORIES, IN BRASÍLIA TIME

    Checkout A1 (loja, order 51): charged twice
      Bill R$ 40,00. Known to be charged R$ 80,00.
      2027-01-05 12:00:00  A1  credit attempt for R$ 40,00 at terminal T1
      2027-01-05 12:00:15  A1  canceled at the terminal
      2027-01-05 12:00:40  A2  pix attempt for R$ 40,00 at terminal T1
      2027-01-05 12:00:43  A2  processor approved R$ 40,00 as charge NA2
      2027-01-05 12:00:44  A2  receipt printed: approved, R$ 40,00
      2027-01-05 12:30:00  A1  processor approved R$ 40,00 as charge NA1

    Checkout B1 (loja): charged once
      Bill R$ 15,00. Known to be charged R$ 15,00.
      2027-01-05 12:10:00  B1  credit attempt for R$ 15,00 at terminal T1
      2027-01-05 12:10:15  B1  canceled at the terminal
      2027-01-05 12:31:40  B1  processor approved R$ 15,00 as charge NB1
      Charge NB1 looked failed at the terminal. Check that the sale went ahead.
      May have been retried as checkout C1.

    Checkout C1 (loja): charged once
      Bill R$ 15,00. Known to be charged R$ 15,00.
      2027-01-05 12:11:00  C1  credit attempt for R$ 15,00 at terminal T2
      2027-01-05 12:11:03  C1  processor approved R$ 15,00 as charge NC1
      2027-01-05 12:11:04  C1  receipt printed: approved, R$ 15,00
      May be a retry of checkout B1.

    """
}

test "a receipt that says approved outweighs a cancel" {
  reported = [
    canceled(begin(0, "A1", :credit, 4000, 4000)),
    [receipt(4, "A1", :approved, 4000)],
    paid(begin(600, "B1", :credit, 1500, 1500)),
    [cancel(615, "B1")],
    paid(begin(660, "C1", :credit, 1500, 1500)),
  ].join([])

  expect printed(reported) == """
    3 checkouts
      1 unresolved
      2 charged once
    Known to be charged R$ 30,00, with R$ 0,00 of it to refund.

    REFUNDS TO REVIEW
      None.

    POSSIBLE RETRIES
      None.

    RECEIPTS THAT WERE WRONG
      None.

    WAITING FOR EVIDENCE
      A1 (loja): attempt A1 has no answer from the processor.
      A1 (loja): the receipt for attempt A1 says approved R$ 40,00, which isn't confirmed yet.

    STORIES, IN BRASÍLIA TIME

    Checkout A1 (loja): unresolved
      Bill R$ 40,00. Known to be charged R$ 0,00.
      2027-01-05 12:00:00  A1  credit attempt for R$ 40,00 at terminal T1
      2027-01-05 12:00:04  A1  receipt printed: approved, R$ 40,00
      2027-01-05 12:00:15  A1  canceled at the terminal
      Open: attempt A1 has no answer from the processor.

    Checkout B1 (loja): charged once
      Bill R$ 15,00. Known to be charged R$ 15,00.
      2027-01-05 12:10:00  B1  credit attempt for R$ 15,00 at terminal T1
      2027-01-05 12:10:03  B1  processor approved R$ 15,00 as charge NB1
      2027-01-05 12:10:04  B1  receipt printed: approved, R$ 15,00
      2027-01-05 12:10:15  B1  canceled at the terminal

    Checkout C1 (loja): charged once
      Bill R$ 15,00. Known to be charged R$ 15,00.
      2027-01-05 12:11:00  C1  credit attempt for R$ 15,00 at terminal T1
      2027-01-05 12:11:03  C1  processor approved R$ 15,00 as charge NC1
      2027-01-05 12:11:04  C1  receipt printed: approved, R$ 15,00

    """
}

test "a cancel settles only its own attempt, which may be a part of a split" {
  reported = [
    paid(begin(0, "A1", :credit, 5000, 10000)),
    canceled(begin(60, "A2", :credit, 5000, 10000)),
    paid(begin(120, "A3", :debit, 5000, 10000)),
    paid(begin(600, "B1", :credit, 3000, 6000, "52")),
    canceled(begin(660, "B2", :credit, 3000, 6000, "52")),
    canceled(begin(1200, "C1", :credit, 800, 800, "53")),
    [begin(1260, "C2", :credit, 800, 800, "53").record()],
  ].join([])

  expect printed(reported) == """
    3 checkouts
      1 unresolved
      1 charged less than the bill
      1 charged once, as a split bill
    Known to be charged R$ 130,00, with R$ 0,00 of it to refund.

    REFUNDS TO REVIEW
      None.

    POSSIBLE RETRIES
      None.

    RECEIPTS THAT WERE WRONG
      None.

    WAITING FOR EVIDENCE
      C1 (loja, order 53): attempt C2 has no answer from the processor.

    STORIES, IN BRASÍLIA TIME

    Checkout A1 (loja): charged once, as a split bill
      Bill R$ 100,00. Known to be charged R$ 100,00.
      2027-01-05 12:00:00  A1  credit attempt for R$ 50,00 at terminal T1
      2027-01-05 12:00:03  A1  processor approved R$ 50,00 as charge NA1
      2027-01-05 12:00:04  A1  receipt printed: approved, R$ 50,00
      2027-01-05 12:01:00  A2  credit attempt for R$ 50,00 at terminal T1
      2027-01-05 12:01:15  A2  canceled at the terminal
      2027-01-05 12:02:00  A3  debit attempt for R$ 50,00 at terminal T1
      2027-01-05 12:02:03  A3  processor approved R$ 50,00 as charge NA3
      2027-01-05 12:02:04  A3  receipt printed: approved, R$ 50,00
      Grouped by terminal, bill and time, with no order to confirm it.

    Checkout B1 (loja, order 52): charged less than the bill
      Bill R$ 60,00. Known to be charged R$ 30,00.
      2027-01-05 12:10:00  B1  credit attempt for R$ 30,00 at terminal T1
      2027-01-05 12:10:03  B1  processor approved R$ 30,00 as charge NB1
      2027-01-05 12:10:04  B1  receipt printed: approved, R$ 30,00
      2027-01-05 12:11:00  B2  credit attempt for R$ 30,00 at terminal T1
      2027-01-05 12:11:15  B2  canceled at the terminal

    Checkout C1 (loja, order 53): unresolved
      Bill R$ 8,00. Known to be charged R$ 0,00.
      2027-01-05 12:20:00  C1  credit attempt for R$ 8,00 at terminal T1
      2027-01-05 12:20:15  C1  canceled at the terminal
      2027-01-05 12:21:00  C2  credit attempt for R$ 8,00 at terminal T1
      Open: attempt C2 has no answer from the processor.

    """
}

test "the JSON lists a cancel just before an approval of the same time" {
  reported = [
    [approval(0, "A1", 3000, "NA1"), cancel(0, "A1"), begin(0, "A1", :credit, 3000, 3000).record()],
    canceled(begin(60, "B1", :credit, 3000, 3000, terminal: "T2")),
  ].join([])

  expect exported(reported) == [
    [
      `{"checkout":"A1","merchant":"loja","order":null,"verdict":"once","bill":3000,"charged":3000,`,
      `"grouped_by_timing":false,"far_apart":false,"possible_retries":[],"possible_retry_of":[],`,
      `"charges":[{"id":"NA1","attempt":"A1","looked_failed":true,"amount":3000,"returned":0,"is_reversed":false}],`,
      `"refunds":[],"receipts":[],"questions":[],"events":[`,
      `{"type":"attempt","at":"2027-01-05T15:00:00.000Z","attempt":"A1","repeats":0,`,
      `"merchant":"loja","terminal":"T1","method":"credit","amount":3000,"bill":3000},`,
      `{"type":"cancel","at":"2027-01-05T15:00:00.000Z","attempt":"A1","repeats":0},`,
      `{"type":"approval","at":"2027-01-05T15:00:00.000Z","attempt":"A1","repeats":0,"charge":"NA1","amount":3000}]}`,
      "\n",
    ].join(""),
    [
      `{"checkout":"B1","merchant":"loja","order":null,"verdict":"never_charged","bill":3000,"charged":0,`,
      `"grouped_by_timing":false,"far_apart":false,"possible_retries":[],"possible_retry_of":[],`,
      `"charges":[],`,
      `"refunds":[],"receipts":[],"questions":[],"events":[`,
      `{"type":"attempt","at":"2027-01-05T15:01:00.000Z","attempt":"B1","repeats":0,`,
      `"merchant":"loja","terminal":"T2","method":"credit","amount":3000,"bill":3000},`,
      `{"type":"cancel","at":"2027-01-05T15:01:15.000Z","attempt":"B1","repeats":0}]}`,
      "\n",
    ].join(""),
  ]
}

test "tries that timed out are refunded, and not the whole bill that went through" {
  reported = [
    charged_late(begin(0, "A1", :credit, 5000, 10000, "71")),
    charged_late(begin(60, "A2", :credit, 5000, 10000, "71")),
    paid(begin(120, "A3", :pix, 10000, 10000, "71")),
    charged_late(begin(3600, "B1", :credit, 7000, 10000, "72")),
    charged_late(begin(3660, "B2", :credit, 4000, 10000, "72")),
    paid(begin(3720, "B3", :pix, 10000, 10000, "72")),
    charged_late(begin(7200, "C1", :credit, 5000, 10000, "73")),
    charged_late(begin(7260, "C2", :credit, 5000, 10000, "73")),
  ].join([])

  expect printed(reported) == """
    3 checkouts
      2 charged twice
      1 charged once, as a split bill
    Known to be charged R$ 510,00, with R$ 210,00 of it to refund.

    REFUNDS TO REVIEW
      A1 (loja, order 71): refund R$ 50,00 on charge NA2, from attempt A2.
      A1 (loja, order 71): refund R$ 50,00 on charge NA1, from attempt A1.
      B1 (loja, order 72): refund R$ 40,00 on charge NB2, from attempt B2.
      B1 (loja, order 72): refund R$ 70,00 on charge NB1, from attempt B1.

    POSSIBLE RETRIES
      None.

    RECEIPTS THAT WERE WRONG
      A1 (loja, order 71): the receipt for attempt A1 says declined R$ 50,00, but the customer is charged R$ 50,00.
      A1 (loja, order 71): the receipt for attempt A2 says declined R$ 50,00, but the customer is charged R$ 50,00.
      B1 (loja, order 72): the receipt for attempt B1 says declined R$ 70,00, but the customer is charged R$ 70,00.
      B1 (loja, order 72): the receipt for attempt B2 says declined R$ 40,00, but the customer is charged R$ 40,00.
      C1 (loja, order 73): the receipt for attempt C1 says declined R$ 50,00, but the customer is charged R$ 50,00.
      C1 (loja, order 73): the receipt for attempt C2 says declined R$ 50,00, but the customer is charged R$ 50,00.

    WAITING FOR EVIDENCE
      None.

    STORIES, IN BRASÍLIA TIME

    Checkout A1 (loja, order 71): charged twice
      Bill R$ 100,00. Known to be charged R$ 200,00.
      2027-01-05 12:00:00  A1  credit attempt for R$ 50,00 at terminal T1
      2027-01-05 12:00:30  A1  terminal timed out
      2027-01-05 12:00:31  A1  receipt printed: declined, R$ 50,00
      2027-01-05 12:01:00  A2  credit attempt for R$ 50,00 at terminal T1
      2027-01-05 12:01:30  A2  terminal timed out
      2027-01-05 12:01:31  A2  receipt printed: declined, R$ 50,00
      2027-01-05 12:02:00  A3  pix attempt for R$ 100,00 at terminal T1
      2027-01-05 12:02:03  A3  processor approved R$ 100,00 as charge NA3
      2027-01-05 12:02:04  A3  receipt printed: approved, R$ 100,00
      2027-01-05 12:30:00  A1  processor approved R$ 50,00 as charge NA1
      2027-01-05 12:31:00  A2  processor approved R$ 50,00 as charge NA2

    Checkout B1 (loja, order 72): charged twice
      Bill R$ 100,00. Known to be charged R$ 210,00.
      2027-01-05 13:00:00  B1  credit attempt for R$ 70,00 at terminal T1
      2027-01-05 13:00:30  B1  terminal timed out
      2027-01-05 13:00:31  B1  receipt printed: declined, R$ 70,00
      2027-01-05 13:01:00  B2  credit attempt for R$ 40,00 at terminal T1
      2027-01-05 13:01:30  B2  terminal timed out
      2027-01-05 13:01:31  B2  receipt printed: declined, R$ 40,00
      2027-01-05 13:02:00  B3  pix attempt for R$ 100,00 at terminal T1
      2027-01-05 13:02:03  B3  processor approved R$ 100,00 as charge NB3
      2027-01-05 13:02:04  B3  receipt printed: approved, R$ 100,00
      2027-01-05 13:30:00  B1  processor approved R$ 70,00 as charge NB1
      2027-01-05 13:31:00  B2  processor approved R$ 40,00 as charge NB2

    Checkout C1 (loja, order 73): charged once, as a split bill
      Bill R$ 100,00. Known to be charged R$ 100,00.
      2027-01-05 14:00:00  C1  credit attempt for R$ 50,00 at terminal T1
      2027-01-05 14:00:30  C1  terminal timed out
      2027-01-05 14:00:31  C1  receipt printed: declined, R$ 50,00
      2027-01-05 14:01:00  C2  credit attempt for R$ 50,00 at terminal T1
      2027-01-05 14:01:30  C2  terminal timed out
      2027-01-05 14:01:31  C2  receipt printed: declined, R$ 50,00
      2027-01-05 14:30:00  C1  processor approved R$ 50,00 as charge NC1
      2027-01-05 14:31:00  C2  processor approved R$ 50,00 as charge NC2
      Charge NC1 looked failed at the terminal. Check that the sale went ahead.
      Charge NC2 looked failed at the terminal. Check that the sale went ahead.

    """
}

test "a tip is refunded after a charge that looked failed, and a part is if it's all that's over" {
  reported = [
    paid(begin(0, "A1", :credit, 11000, 10000, "74")),
    charged_late(begin(60, "A2", :credit, 10000, 10000, "74")),
    charged_late(begin(3600, "B1", :credit, 8000, 8000, "75")),
    paid(begin(3660, "B2", :credit, 4000, 8000, "75")),
  ].join([])

  expect printed(reported) == """
    2 checkouts
      2 charged twice
    Known to be charged R$ 330,00, with R$ 150,00 of it to refund.

    REFUNDS TO REVIEW
      A1 (loja, order 74): refund R$ 100,00 on charge NA2, from attempt A2.
      A1 (loja, order 74): refund R$ 10,00 of R$ 110,00 on charge NA1, from attempt A1.
      B1 (loja, order 75): refund R$ 40,00 on charge NB2, from attempt B2.

    POSSIBLE RETRIES
      None.

    RECEIPTS THAT WERE WRONG
      A1 (loja, order 74): the receipt for attempt A2 says declined R$ 100,00, but the customer is charged R$ 100,00.
      B1 (loja, order 75): the receipt for attempt B1 says declined R$ 80,00, but the customer is charged R$ 80,00.

    WAITING FOR EVIDENCE
      None.

    STORIES, IN BRASÍLIA TIME

    Checkout A1 (loja, order 74): charged twice
      Bill R$ 100,00. Known to be charged R$ 210,00.
      2027-01-05 12:00:00  A1  credit attempt for R$ 110,00 at terminal T1
      2027-01-05 12:00:03  A1  processor approved R$ 110,00 as charge NA1
      2027-01-05 12:00:04  A1  receipt printed: approved, R$ 110,00
      2027-01-05 12:01:00  A2  credit attempt for R$ 100,00 at terminal T1
      2027-01-05 12:01:30  A2  terminal timed out
      2027-01-05 12:01:31  A2  receipt printed: declined, R$ 100,00
      2027-01-05 12:31:00  A2  processor approved R$ 100,00 as charge NA2

    Checkout B1 (loja, order 75): charged twice
      Bill R$ 80,00. Known to be charged R$ 120,00.
      2027-01-05 13:00:00  B1  credit attempt for R$ 80,00 at terminal T1
      2027-01-05 13:00:30  B1  terminal timed out
      2027-01-05 13:00:31  B1  receipt printed: declined, R$ 80,00
      2027-01-05 13:01:00  B2  credit attempt for R$ 40,00 at terminal T1
      2027-01-05 13:01:03  B2  processor approved R$ 40,00 as charge NB2
      2027-01-05 13:01:04  B2  receipt printed: approved, R$ 40,00
      2027-01-05 13:30:00  B1  processor approved R$ 80,00 as charge NB1

    """
}

test "a payment that was reversed on its receipt is refunded, and not the one that replaced it" {
  reported = [
    paid(begin(0, "A1", :credit, 5000, 10000, "66")),
    [receipt(30, "A1", :reversed, 5000)],
    paid(begin(60, "A2", :pix, 5000, 10000, "66")),
    paid(begin(120, "A3", :debit, 5000, 10000, "66")),
    paid(begin(3600, "B1", :credit, 10000, 10000, "67")),
    [receipt(3630, "B1", :reversed, 10000)],
    paid(begin(3660, "B2", :pix, 9500, 9500, "67")),
  ].join([])

  expect printed(reported) == """
    2 checkouts
      2 charged twice
    Known to be charged R$ 345,00, with R$ 150,00 of it to refund.

    REFUNDS TO REVIEW
      A1 (loja, order 66): refund R$ 50,00 on charge NA1, from attempt A1.
      B1 (loja, order 67): refund R$ 100,00 on charge NB1, from attempt B1.

    POSSIBLE RETRIES
      None.

    RECEIPTS THAT WERE WRONG
      A1 (loja, order 66): the receipt for attempt A1 says reversed R$ 50,00, but R$ 50,00 hasn't been returned.
      B1 (loja, order 67): the receipt for attempt B1 says reversed R$ 100,00, but R$ 100,00 hasn't been returned.

    WAITING FOR EVIDENCE
      None.

    STORIES, IN BRASÍLIA TIME

    Checkout A1 (loja, order 66): charged twice
      Bill R$ 100,00. Known to be charged R$ 150,00.
      2027-01-05 12:00:00  A1  credit attempt for R$ 50,00 at terminal T1
      2027-01-05 12:00:03  A1  processor approved R$ 50,00 as charge NA1
      2027-01-05 12:00:04  A1  receipt printed: approved, R$ 50,00
      2027-01-05 12:00:30  A1  receipt printed: reversed, R$ 50,00
      2027-01-05 12:01:00  A2  pix attempt for R$ 50,00 at terminal T1
      2027-01-05 12:01:03  A2  processor approved R$ 50,00 as charge NA2
      2027-01-05 12:01:04  A2  receipt printed: approved, R$ 50,00
      2027-01-05 12:02:00  A3  debit attempt for R$ 50,00 at terminal T1
      2027-01-05 12:02:03  A3  processor approved R$ 50,00 as charge NA3
      2027-01-05 12:02:04  A3  receipt printed: approved, R$ 50,00

    Checkout B1 (loja, order 67): charged twice
      Bill R$ 95,00. Known to be charged R$ 195,00.
      2027-01-05 13:00:00  B1  credit attempt for R$ 100,00 at terminal T1, on a bill of R$ 100,00
      2027-01-05 13:00:03  B1  processor approved R$ 100,00 as charge NB1
      2027-01-05 13:00:04  B1  receipt printed: approved, R$ 100,00
      2027-01-05 13:00:30  B1  receipt printed: reversed, R$ 100,00
      2027-01-05 13:01:00  B2  pix attempt for R$ 95,00 at terminal T1
      2027-01-05 13:01:03  B2  processor approved R$ 95,00 as charge NB2
      2027-01-05 13:01:04  B2  receipt printed: approved, R$ 95,00

    """
}

test "a charge that was reversed on its receipt goes back first, unless only a part was" {
  reported = [
    paid(begin(0, "A1", :credit, 4000, 4000, "68")),
    [receipt(30, "A1", :reversed, 4000)],
    charged_late(begin(60, "A2", :credit, 4000, 4000, "68")),
    paid(begin(3600, "B1", :credit, 10000, 10000, "69")),
    [receipt(3630, "B1", :reversed, 10000)],
    paid(begin(3660, "B2", :pix, 3000, 10000, "69")),
    paid(begin(7200, "C1", :credit, 2000, 2000, "70")),
    [receipt(7230, "C1", :reversed, 1999)],
    paid(begin(7260, "C2", :pix, 2000, 2000, "70")),
  ].join([])

  expect printed(reported) == """
    3 checkouts
      3 charged twice
    Known to be charged R$ 250,00, with R$ 90,00 of it to refund.

    REFUNDS TO REVIEW
      A1 (loja, order 68): refund R$ 40,00 on charge NA1, from attempt A1.
      B1 (loja, order 69): refund R$ 30,00 of R$ 100,00 on charge NB1, from attempt B1.
      C1 (loja, order 70): refund R$ 20,00 on charge NC2, from attempt C2.

    POSSIBLE RETRIES
      None.

    RECEIPTS THAT WERE WRONG
      A1 (loja, order 68): the receipt for attempt A1 says reversed R$ 40,00, but R$ 40,00 hasn't been returned.
      A1 (loja, order 68): the receipt for attempt A2 says declined R$ 40,00, but the customer is charged R$ 40,00.
      B1 (loja, order 69): the receipt for attempt B1 says reversed R$ 100,00, but R$ 100,00 hasn't been returned.
      C1 (loja, order 70): the receipt for attempt C1 says reversed R$ 19,99, but R$ 19,99 hasn't been returned.

    WAITING FOR EVIDENCE
      None.

    STORIES, IN BRASÍLIA TIME

    Checkout A1 (loja, order 68): charged twice
      Bill R$ 40,00. Known to be charged R$ 80,00.
      2027-01-05 12:00:00  A1  credit attempt for R$ 40,00 at terminal T1
      2027-01-05 12:00:03  A1  processor approved R$ 40,00 as charge NA1
      2027-01-05 12:00:04  A1  receipt printed: approved, R$ 40,00
      2027-01-05 12:00:30  A1  receipt printed: reversed, R$ 40,00
      2027-01-05 12:01:00  A2  credit attempt for R$ 40,00 at terminal T1
      2027-01-05 12:01:30  A2  terminal timed out
      2027-01-05 12:01:31  A2  receipt printed: declined, R$ 40,00
      2027-01-05 12:31:00  A2  processor approved R$ 40,00 as charge NA2

    Checkout B1 (loja, order 69): charged twice
      Bill R$ 100,00. Known to be charged R$ 130,00.
      2027-01-05 13:00:00  B1  credit attempt for R$ 100,00 at terminal T1
      2027-01-05 13:00:03  B1  processor approved R$ 100,00 as charge NB1
      2027-01-05 13:00:04  B1  receipt printed: approved, R$ 100,00
      2027-01-05 13:00:30  B1  receipt printed: reversed, R$ 100,00
      2027-01-05 13:01:00  B2  pix attempt for R$ 30,00 at terminal T1
      2027-01-05 13:01:03  B2  processor approved R$ 30,00 as charge NB2
      2027-01-05 13:01:04  B2  receipt printed: approved, R$ 30,00

    Checkout C1 (loja, order 70): charged twice
      Bill R$ 20,00. Known to be charged R$ 40,00.
      2027-01-05 14:00:00  C1  credit attempt for R$ 20,00 at terminal T1
      2027-01-05 14:00:03  C1  processor approved R$ 20,00 as charge NC1
      2027-01-05 14:00:04  C1  receipt printed: approved, R$ 20,00
      2027-01-05 14:00:30  C1  receipt printed: reversed, R$ 19,99
      2027-01-05 14:01:00  C2  pix attempt for R$ 20,00 at terminal T1
      2027-01-05 14:01:03  C2  processor approved R$ 20,00 as charge NC2
      2027-01-05 14:01:04  C2  receipt printed: approved, R$ 20,00

    """
}

test "the JSON says that a charge that was reversed on its receipt looked failed" {
  reported = [
    paid(begin(0, "A1", :credit, 3000, 3000)),
    [receipt(600, "A1", :reversed, 3000)],
    paid(begin(660, "B1", :credit, 3000, 3000, terminal: "T2")),
  ].join([])

  expect exported(reported) == [
    [
      `{"checkout":"A1","merchant":"loja","order":null,"verdict":"once","bill":3000,"charged":3000,`,
      `"grouped_by_timing":false,"far_apart":false,"possible_retries":["B1"],"possible_retry_of":[],`,
      `"charges":[{"id":"NA1","attempt":"A1","looked_failed":true,"amount":3000,"returned":0,"is_reversed":false}],`,
      `"refunds":[],"receipts":[{"attempt":"A1","at":"2027-01-05T15:10:00.000Z","says":"reversed","amount":3000,"problem":"not_returned"}],`,
      `"questions":[],"events":[`,
      `{"type":"attempt","at":"2027-01-05T15:00:00.000Z","attempt":"A1","repeats":0,`,
      `"merchant":"loja","terminal":"T1","method":"credit","amount":3000,"bill":3000},`,
      `{"type":"approval","at":"2027-01-05T15:00:03.000Z","attempt":"A1","repeats":0,"charge":"NA1","amount":3000},`,
      `{"type":"receipt","at":"2027-01-05T15:00:04.000Z","attempt":"A1","repeats":0,"says":"approved","amount":3000},`,
      `{"type":"receipt","at":"2027-01-05T15:10:00.000Z","attempt":"A1","repeats":0,"says":"reversed","amount":3000}]}`,
      "\n",
    ].join(""),
    [
      `{"checkout":"B1","merchant":"loja","order":null,"verdict":"once","bill":3000,"charged":3000,`,
      `"grouped_by_timing":false,"far_apart":false,"possible_retries":[],"possible_retry_of":["A1"],`,
      `"charges":[{"id":"NB1","attempt":"B1","looked_failed":false,"amount":3000,"returned":0,"is_reversed":false}],`,
      `"refunds":[],"receipts":[],`,
      `"questions":[],"events":[`,
      `{"type":"attempt","at":"2027-01-05T15:11:00.000Z","attempt":"B1","repeats":0,`,
      `"merchant":"loja","terminal":"T2","method":"credit","amount":3000,"bill":3000},`,
      `{"type":"approval","at":"2027-01-05T15:11:03.000Z","attempt":"B1","repeats":0,"charge":"NB1","amount":3000},`,
      `{"type":"receipt","at":"2027-01-05T15:11:04.000Z","attempt":"B1","repeats":0,"says":"approved","amount":3000}]}`,
      "\n",
    ].join(""),
  ]
}

test "nobody is refunded while the last part of a split has no answer" {
  reported = [
    charged_late(begin(0, "A1", :credit, 10000, 10000, "60")),
    paid(begin(60, "A2", :pix, 5000, 10000, "60")),
    unanswered(begin(120, "A3", :debit, 5000, 10000, "60")),
    charged_late(begin(3600, "B1", :credit, 10000, 10000, "61")),
    paid(begin(3660, "B2", :pix, 4750, 9500, "61")),
    unanswered(begin(3720, "B3", :pix, 4750, 9500, "61")),
    paid(begin(7200, "C1", :credit, 10000, 10000, "62")),
    charged_late(begin(7260, "C2", :credit, 2000, 14000, "62")),
    unanswered(begin(7320, "C3", :credit, 2000, 14000, "62")),
  ].join([])

  expect printed(reported) == """
    3 checkouts
      3 unresolved
    Known to be charged R$ 417,50, with R$ 0,00 of it to refund.

    REFUNDS TO REVIEW
      None.

    POSSIBLE RETRIES
      None.

    RECEIPTS THAT WERE WRONG
      A1 (loja, order 60): the receipt for attempt A1 says declined R$ 100,00, but the customer is charged R$ 100,00.
      B1 (loja, order 61): the receipt for attempt B1 says declined R$ 100,00, but the customer is charged R$ 100,00.
      C1 (loja, order 62): the receipt for attempt C2 says declined R$ 20,00, but the customer is charged R$ 20,00.

    WAITING FOR EVIDENCE
      A1 (loja, order 60): attempt A3 has no answer from the processor.
      A1 (loja, order 60): the receipt for attempt A3 says approved R$ 50,00, which isn't confirmed yet.
      B1 (loja, order 61): attempt B3 has no answer from the processor.
      B1 (loja, order 61): the receipt for attempt B3 says approved R$ 47,50, which isn't confirmed yet.
      C1 (loja, order 62): attempt C3 has no answer from the processor.
      C1 (loja, order 62): the receipt for attempt C3 says approved R$ 20,00, which isn't confirmed yet.

    STORIES, IN BRASÍLIA TIME

    Checkout A1 (loja, order 60): unresolved
      Bill R$ 100,00. Known to be charged R$ 150,00.
      2027-01-05 12:00:00  A1  credit attempt for R$ 100,00 at terminal T1
      2027-01-05 12:00:30  A1  terminal timed out
      2027-01-05 12:00:31  A1  receipt printed: declined, R$ 100,00
      2027-01-05 12:01:00  A2  pix attempt for R$ 50,00 at terminal T1
      2027-01-05 12:01:03  A2  processor approved R$ 50,00 as charge NA2
      2027-01-05 12:01:04  A2  receipt printed: approved, R$ 50,00
      2027-01-05 12:02:00  A3  debit attempt for R$ 50,00 at terminal T1
      2027-01-05 12:02:04  A3  receipt printed: approved, R$ 50,00
      2027-01-05 12:30:00  A1  processor approved R$ 100,00 as charge NA1
      Open: attempt A3 has no answer from the processor.

    Checkout B1 (loja, order 61): unresolved
      Bill R$ 100,00. Known to be charged R$ 147,50.
      2027-01-05 13:00:00  B1  credit attempt for R$ 100,00 at terminal T1
      2027-01-05 13:00:30  B1  terminal timed out
      2027-01-05 13:00:31  B1  receipt printed: declined, R$ 100,00
      2027-01-05 13:01:00  B2  pix attempt for R$ 47,50 at terminal T1, on a bill of R$ 95,00
      2027-01-05 13:01:03  B2  processor approved R$ 47,50 as charge NB2
      2027-01-05 13:01:04  B2  receipt printed: approved, R$ 47,50
      2027-01-05 13:02:00  B3  pix attempt for R$ 47,50 at terminal T1, on a bill of R$ 95,00
      2027-01-05 13:02:04  B3  receipt printed: approved, R$ 47,50
      2027-01-05 13:30:00  B1  processor approved R$ 100,00 as charge NB1
      Open: attempt B3 has no answer from the processor.

    Checkout C1 (loja, order 62): unresolved
      Bill R$ 100,00. Known to be charged R$ 120,00.
      2027-01-05 14:00:00  C1  credit attempt for R$ 100,00 at terminal T1
      2027-01-05 14:00:03  C1  processor approved R$ 100,00 as charge NC1
      2027-01-05 14:00:04  C1  receipt printed: approved, R$ 100,00
      2027-01-05 14:01:00  C2  credit attempt for R$ 20,00 at terminal T1, on a bill of R$ 140,00
      2027-01-05 14:01:30  C2  terminal timed out
      2027-01-05 14:01:31  C2  receipt printed: declined, R$ 20,00
      2027-01-05 14:02:00  C3  credit attempt for R$ 20,00 at terminal T1, on a bill of R$ 140,00
      2027-01-05 14:02:04  C3  receipt printed: approved, R$ 20,00
      2027-01-05 14:31:00  C2  processor approved R$ 20,00 as charge NC2
      Open: attempt C3 has no answer from the processor.

    """
}

test "a refund doesn't wait if each attempt is for the bill, or those that went through pay it" {
  reported = [
    charged_late(begin(0, "A1", :credit, 4000, 4000, "63")),
    charged_late(begin(60, "A2", :credit, 4000, 4000, "63")),
    timed_out(begin(120, "A3", :credit, 4000, 4000, "63")),
    paid(begin(3600, "B1", :credit, 3000, 6000, "64")),
    charged_late(begin(3660, "B2", :credit, 3000, 6000, "64")),
    timed_out(begin(3720, "B3", :credit, 3000, 6000, "64")),
    paid(begin(3780, "B4", :pix, 3000, 6000, "64")),
    charged_late(begin(7200, "C1", :credit, 8000, 8000, "65")),
    paid(begin(7260, "C2", :credit, 4000, 8000, "65")),
    timed_out(begin(7320, "C3", :credit, 4000, 8000, "65")),
  ].join([])

  expect printed(reported) == """
    3 checkouts
      2 charged twice
      1 unresolved
    Known to be charged R$ 290,00, with R$ 70,00 of it to refund.

    REFUNDS TO REVIEW
      A1 (loja, order 63): refund R$ 40,00 on charge NA2, from attempt A2.
      B1 (loja, order 64): refund R$ 30,00 on charge NB2, from attempt B2.

    POSSIBLE RETRIES
      None.

    RECEIPTS THAT WERE WRONG
      A1 (loja, order 63): the receipt for attempt A1 says declined R$ 40,00, but the customer is charged R$ 40,00.
      A1 (loja, order 63): the receipt for attempt A2 says declined R$ 40,00, but the customer is charged R$ 40,00.
      B1 (loja, order 64): the receipt for attempt B2 says declined R$ 30,00, but the customer is charged R$ 30,00.
      C1 (loja, order 65): the receipt for attempt C1 says declined R$ 80,00, but the customer is charged R$ 80,00.

    WAITING FOR EVIDENCE
      A1 (loja, order 63): attempt A3 timed out, and the processor hasn't answered.
      A1 (loja, order 63): the receipt for attempt A3 says declined R$ 40,00, which isn't confirmed yet.
      B1 (loja, order 64): attempt B3 timed out, and the processor hasn't answered.
      B1 (loja, order 64): the receipt for attempt B3 says declined R$ 30,00, which isn't confirmed yet.
      C1 (loja, order 65): attempt C3 timed out, and the processor hasn't answered.
      C1 (loja, order 65): the receipt for attempt C3 says declined R$ 40,00, which isn't confirmed yet.

    STORIES, IN BRASÍLIA TIME

    Checkout A1 (loja, order 63): charged twice
      Bill R$ 40,00. Known to be charged R$ 80,00.
      2027-01-05 12:00:00  A1  credit attempt for R$ 40,00 at terminal T1
      2027-01-05 12:00:30  A1  terminal timed out
      2027-01-05 12:00:31  A1  receipt printed: declined, R$ 40,00
      2027-01-05 12:01:00  A2  credit attempt for R$ 40,00 at terminal T1
      2027-01-05 12:01:30  A2  terminal timed out
      2027-01-05 12:01:31  A2  receipt printed: declined, R$ 40,00
      2027-01-05 12:02:00  A3  credit attempt for R$ 40,00 at terminal T1
      2027-01-05 12:02:30  A3  terminal timed out
      2027-01-05 12:02:31  A3  receipt printed: declined, R$ 40,00
      2027-01-05 12:30:00  A1  processor approved R$ 40,00 as charge NA1
      2027-01-05 12:31:00  A2  processor approved R$ 40,00 as charge NA2
      Open: attempt A3 timed out, and the processor hasn't answered.

    Checkout B1 (loja, order 64): charged twice
      Bill R$ 60,00. Known to be charged R$ 90,00.
      2027-01-05 13:00:00  B1  credit attempt for R$ 30,00 at terminal T1
      2027-01-05 13:00:03  B1  processor approved R$ 30,00 as charge NB1
      2027-01-05 13:00:04  B1  receipt printed: approved, R$ 30,00
      2027-01-05 13:01:00  B2  credit attempt for R$ 30,00 at terminal T1
      2027-01-05 13:01:30  B2  terminal timed out
      2027-01-05 13:01:31  B2  receipt printed: declined, R$ 30,00
      2027-01-05 13:02:00  B3  credit attempt for R$ 30,00 at terminal T1
      2027-01-05 13:02:30  B3  terminal timed out
      2027-01-05 13:02:31  B3  receipt printed: declined, R$ 30,00
      2027-01-05 13:03:00  B4  pix attempt for R$ 30,00 at terminal T1
      2027-01-05 13:03:03  B4  processor approved R$ 30,00 as charge NB4
      2027-01-05 13:03:04  B4  receipt printed: approved, R$ 30,00
      2027-01-05 13:31:00  B2  processor approved R$ 30,00 as charge NB2
      Open: attempt B3 timed out, and the processor hasn't answered.

    Checkout C1 (loja, order 65): unresolved
      Bill R$ 80,00. Known to be charged R$ 120,00.
      2027-01-05 14:00:00  C1  credit attempt for R$ 80,00 at terminal T1
      2027-01-05 14:00:30  C1  terminal timed out
      2027-01-05 14:00:31  C1  receipt printed: declined, R$ 80,00
      2027-01-05 14:01:00  C2  credit attempt for R$ 40,00 at terminal T1
      2027-01-05 14:01:03  C2  processor approved R$ 40,00 as charge NC2
      2027-01-05 14:01:04  C2  receipt printed: approved, R$ 40,00
      2027-01-05 14:02:00  C3  credit attempt for R$ 40,00 at terminal T1
      2027-01-05 14:02:30  C3  terminal timed out
      2027-01-05 14:02:31  C3  receipt printed: declined, R$ 40,00
      2027-01-05 14:30:00  C1  processor approved R$ 80,00 as charge NC1
      Open: attempt C3 timed out, and the processor hasn't answered.

    """
}

test "a retry that's just outside a shorter window is only a possible retry" {
  reported = [
    charged_late(begin(0, "A1", :credit, 4000, 4000)),
    paid(begin(120, "A2", :credit, 4000, 4000)),
    charged_late(begin(3600, "B1", :credit, 2500, 2500)),
    paid(begin(3721, "B2", :credit, 2500, 2500)),
  ].join([])

  expect printed(reported, window: 2m) == """
    3 checkouts
      1 charged twice
      2 charged once
    Known to be charged R$ 130,00, with R$ 40,00 of it to refund.

    REFUNDS TO REVIEW
      A1 (loja): refund R$ 40,00 on charge NA1, from attempt A1. Grouped by timing: check that it's one customer.

    POSSIBLE RETRIES
      B1 (loja): may have been retried as checkout B2, at terminal T1, on a bill of R$ 25,00.

    RECEIPTS THAT WERE WRONG
      A1 (loja): the receipt for attempt A1 says declined R$ 40,00, but the customer is charged R$ 40,00.
      B1 (loja): the receipt for attempt B1 says declined R$ 25,00, but the customer is charged R$ 25,00.

    WAITING FOR EVIDENCE
      None.

    STORIES, IN BRASÍLIA TIME

    Checkout A1 (loja): charged twice
      Bill R$ 40,00. Known to be charged R$ 80,00.
      2027-01-05 12:00:00  A1  credit attempt for R$ 40,00 at terminal T1
      2027-01-05 12:00:30  A1  terminal timed out
      2027-01-05 12:00:31  A1  receipt printed: declined, R$ 40,00
      2027-01-05 12:02:00  A2  credit attempt for R$ 40,00 at terminal T1
      2027-01-05 12:02:03  A2  processor approved R$ 40,00 as charge NA2
      2027-01-05 12:02:04  A2  receipt printed: approved, R$ 40,00
      2027-01-05 12:30:00  A1  processor approved R$ 40,00 as charge NA1
      Grouped by terminal, bill and time, with no order to confirm it.

    Checkout B1 (loja): charged once
      Bill R$ 25,00. Known to be charged R$ 25,00.
      2027-01-05 13:00:00  B1  credit attempt for R$ 25,00 at terminal T1
      2027-01-05 13:00:30  B1  terminal timed out
      2027-01-05 13:00:31  B1  receipt printed: declined, R$ 25,00
      2027-01-05 13:30:00  B1  processor approved R$ 25,00 as charge NB1
      Charge NB1 looked failed at the terminal. Check that the sale went ahead.
      May have been retried as checkout B2.

    Checkout B2 (loja): charged once
      Bill R$ 25,00. Known to be charged R$ 25,00.
      2027-01-05 13:02:01  B2  credit attempt for R$ 25,00 at terminal T1
      2027-01-05 13:02:04  B2  processor approved R$ 25,00 as charge NB2
      2027-01-05 13:02:05  B2  receipt printed: approved, R$ 25,00
      May be a retry of checkout B1.

    """
}

test "money that was refunded or reversed isn't proposed again" {
  reported = [
    charged_late(begin(0, "A1", :credit, 4000, 4000, "81")),
    paid(begin(60, "A2", :credit, 4000, 4000, "81")),
    [refund(9000, "A1", 4000, "R1", "NA1")],
    charged_late(begin(3600, "B1", :credit, 6000, 6000, "82")),
    paid(begin(3660, "B2", :credit, 6000, 6000, "82")),
    [refund(9060, "B1", 2500, "R2", "NB1")],
    charged_late(begin(7200, "C1", :credit, 1500, 1500, "83")),
    [reversal(7235, "C1")],
  ].join([])

  expect printed(reported) == """
    3 checkouts
      1 charged twice
      1 never charged
      1 charged once
    Known to be charged R$ 135,00, with R$ 35,00 of it to refund.

    REFUNDS TO REVIEW
      B1 (loja, order 82): refund R$ 35,00 of R$ 60,00 on charge NB1, from attempt B1.

    POSSIBLE RETRIES
      None.

    RECEIPTS THAT WERE WRONG
      B1 (loja, order 82): the receipt for attempt B1 says declined R$ 60,00, but the customer is charged R$ 35,00.

    WAITING FOR EVIDENCE
      None.

    STORIES, IN BRASÍLIA TIME

    Checkout A1 (loja, order 81): charged once
      Bill R$ 40,00. Known to be charged R$ 40,00.
      2027-01-05 12:00:00  A1  credit attempt for R$ 40,00 at terminal T1
      2027-01-05 12:00:30  A1  terminal timed out
      2027-01-05 12:00:31  A1  receipt printed: declined, R$ 40,00
      2027-01-05 12:01:00  A2  credit attempt for R$ 40,00 at terminal T1
      2027-01-05 12:01:03  A2  processor approved R$ 40,00 as charge NA2
      2027-01-05 12:01:04  A2  receipt printed: approved, R$ 40,00
      2027-01-05 12:30:00  A1  processor approved R$ 40,00 as charge NA1
      2027-01-05 14:30:00  A1  processor returned R$ 40,00 of charge NA1 as refund R1

    Checkout B1 (loja, order 82): charged twice
      Bill R$ 60,00. Known to be charged R$ 95,00.
      2027-01-05 13:00:00  B1  credit attempt for R$ 60,00 at terminal T1
      2027-01-05 13:00:30  B1  terminal timed out
      2027-01-05 13:00:31  B1  receipt printed: declined, R$ 60,00
      2027-01-05 13:01:00  B2  credit attempt for R$ 60,00 at terminal T1
      2027-01-05 13:01:03  B2  processor approved R$ 60,00 as charge NB2
      2027-01-05 13:01:04  B2  receipt printed: approved, R$ 60,00
      2027-01-05 13:30:00  B1  processor approved R$ 60,00 as charge NB1
      2027-01-05 14:31:00  B1  processor returned R$ 25,00 of charge NB1 as refund R2

    Checkout C1 (loja, order 83): never charged
      Bill R$ 15,00. Known to be charged R$ 0,00.
      2027-01-05 14:00:00  C1  credit attempt for R$ 15,00 at terminal T1
      2027-01-05 14:00:30  C1  terminal timed out
      2027-01-05 14:00:31  C1  receipt printed: declined, R$ 15,00
      2027-01-05 14:00:35  C1  processor reversed the attempt
      2027-01-05 14:30:00  C1  processor approved R$ 15,00 as charge NC1

    """
}

test "a questioned charge is in no total, and leaves its checkout unresolved" {
  reported = [
    charged_late(begin(0, "A1", :credit, 4000, 4000, "84")),
    [decline(900, "A1")],
    paid(begin(60, "A2", :credit, 4000, 4000, "84")),
    paid(begin(3600, "B1", :credit, 6000, 6000, "85")),
    [approval(3700, "B1", 6600, "NB1")],
    paid(begin(7200, "C1", :credit, 1500, 1500, "86")),
    [begin(7260, "D1", :credit, 1500, 1500, "87").record(), approval(7263, "D1", 1500, "NC1")],
  ].join([])

  expect printed(reported) == """
    4 checkouts
      4 unresolved
    Known to be charged R$ 40,00, with R$ 0,00 of it to refund.

    REFUNDS TO REVIEW
      None.

    POSSIBLE RETRIES
      None.

    RECEIPTS THAT WERE WRONG
      None.

    WAITING FOR EVIDENCE
      A1 (loja, order 84): charge NA1 was approved, but its attempt was also declined.
      A1 (loja, order 84): the receipt for attempt A1 says declined R$ 40,00, which isn't confirmed yet.
      B1 (loja, order 85): charge NB1 was approved for different amounts.
      B1 (loja, order 85): the receipt for attempt B1 says approved R$ 60,00, which isn't confirmed yet.
      C1 (loja, order 86): charge NC1 is also named in another checkout.
      C1 (loja, order 86): the receipt for attempt C1 says approved R$ 15,00, which isn't confirmed yet.
      D1 (loja, order 87): charge NC1 is also named in another checkout.

    STORIES, IN BRASÍLIA TIME

    Checkout A1 (loja, order 84): unresolved
      Bill R$ 40,00. Known to be charged R$ 40,00.
      2027-01-05 12:00:00  A1  credit attempt for R$ 40,00 at terminal T1
      2027-01-05 12:00:30  A1  terminal timed out
      2027-01-05 12:00:31  A1  receipt printed: declined, R$ 40,00
      2027-01-05 12:01:00  A2  credit attempt for R$ 40,00 at terminal T1
      2027-01-05 12:01:03  A2  processor approved R$ 40,00 as charge NA2
      2027-01-05 12:01:04  A2  receipt printed: approved, R$ 40,00
      2027-01-05 12:15:00  A1  processor declined
      2027-01-05 12:30:00  A1  processor approved R$ 40,00 as charge NA1
      Open: charge NA1 was approved, but its attempt was also declined.

    Checkout B1 (loja, order 85): unresolved
      Bill R$ 60,00. Known to be charged R$ 0,00.
      2027-01-05 13:00:00  B1  credit attempt for R$ 60,00 at terminal T1
      2027-01-05 13:00:03  B1  processor approved R$ 60,00 as charge NB1
      2027-01-05 13:00:04  B1  receipt printed: approved, R$ 60,00
      2027-01-05 13:01:40  B1  processor approved R$ 66,00 as charge NB1
      Open: charge NB1 was approved for different amounts.

    Checkout C1 (loja, order 86): unresolved
      Bill R$ 15,00. Known to be charged R$ 0,00.
      2027-01-05 14:00:00  C1  credit attempt for R$ 15,00 at terminal T1
      2027-01-05 14:00:03  C1  processor approved R$ 15,00 as charge NC1
      2027-01-05 14:00:04  C1  receipt printed: approved, R$ 15,00
      Open: charge NC1 is also named in another checkout.

    Checkout D1 (loja, order 87): unresolved
      Bill R$ 15,00. Known to be charged R$ 0,00.
      2027-01-05 14:01:00  D1  credit attempt for R$ 15,00 at terminal T1
      2027-01-05 14:01:03  D1  processor approved R$ 15,00 as charge NC1
      Open: charge NC1 is also named in another checkout.

    """
}

test "a receipt is wrong after a decline, a reversal, another amount or too small a refund" {
  reported = [
    unanswered(begin(0, "A1", :credit, 4000, 4000)),
    [decline(900, "A1")],
    paid(begin(3600, "B1", :credit, 6000, 6000)),
    [reversal(4500, "B1")],
    unanswered(begin(7200, "C1", :credit, 1500, 1500)),
    [approval(7203, "C1", 1650, "NC1")],
    paid(begin(10800, "D1", :credit, 2000, 2000)),
    [receipt(10830, "D1", :reversed, 2000), refund(10900, "D1", 500, "R3", "ND1")],
  ].join([])

  expect printed(reported) == """
    4 checkouts
      1 charged more than the bill
      1 charged less than the bill
      2 never charged
    Known to be charged R$ 31,50, with R$ 1,50 of it to refund.

    REFUNDS TO REVIEW
      C1 (loja): refund R$ 1,50 of R$ 16,50 on charge NC1, from attempt C1.

    POSSIBLE RETRIES
      None.

    RECEIPTS THAT WERE WRONG
      A1 (loja): the receipt for attempt A1 says approved R$ 40,00, but the processor declined it.
      B1 (loja): the receipt for attempt B1 says approved R$ 60,00, but the processor reversed it.
      C1 (loja): the receipt for attempt C1 says approved R$ 15,00, but the processor approved R$ 16,50.
      D1 (loja): the receipt for attempt D1 says reversed R$ 20,00, but R$ 15,00 hasn't been returned.

    WAITING FOR EVIDENCE
      None.

    STORIES, IN BRASÍLIA TIME

    Checkout A1 (loja): never charged
      Bill R$ 40,00. Known to be charged R$ 0,00.
      2027-01-05 12:00:00  A1  credit attempt for R$ 40,00 at terminal T1
      2027-01-05 12:00:04  A1  receipt printed: approved, R$ 40,00
      2027-01-05 12:15:00  A1  processor declined

    Checkout B1 (loja): never charged
      Bill R$ 60,00. Known to be charged R$ 0,00.
      2027-01-05 13:00:00  B1  credit attempt for R$ 60,00 at terminal T1
      2027-01-05 13:00:03  B1  processor approved R$ 60,00 as charge NB1
      2027-01-05 13:00:04  B1  receipt printed: approved, R$ 60,00
      2027-01-05 13:15:00  B1  processor reversed the attempt

    Checkout C1 (loja): charged more than the bill
      Bill R$ 15,00. Known to be charged R$ 16,50.
      2027-01-05 14:00:00  C1  credit attempt for R$ 15,00 at terminal T1
      2027-01-05 14:00:03  C1  processor approved R$ 16,50 as charge NC1
      2027-01-05 14:00:04  C1  receipt printed: approved, R$ 15,00

    Checkout D1 (loja): charged less than the bill
      Bill R$ 20,00. Known to be charged R$ 15,00.
      2027-01-05 15:00:00  D1  credit attempt for R$ 20,00 at terminal T1
      2027-01-05 15:00:03  D1  processor approved R$ 20,00 as charge ND1
      2027-01-05 15:00:04  D1  receipt printed: approved, R$ 20,00
      2027-01-05 15:00:30  D1  receipt printed: reversed, R$ 20,00
      2027-01-05 15:01:40  D1  processor returned R$ 5,00 of charge ND1 as refund R3
      Charge ND1 looked failed at the terminal. Check that the sale went ahead.

    """
}

test "a charge that timed out is kept if another attempt went through with it" {
  reported = [
    charged_late(begin(0, "A1", :credit, 10000, 10000, "88")),
    paid(begin(60, "A2", :pix, 10000, 10000, "88")),
    [begin(120, "A3", :credit, 10000, 10000, "88").record(), approval(1900, "A3", 10000, "NA1")],
  ].join([])

  expect printed(reported) == """
    1 checkout
      1 charged twice
    Known to be charged R$ 200,00, with R$ 100,00 of it to refund.

    REFUNDS TO REVIEW
      A1 (loja, order 88): refund R$ 100,00 on charge NA2, from attempt A2.

    POSSIBLE RETRIES
      None.

    RECEIPTS THAT WERE WRONG
      A1 (loja, order 88): the receipt for attempt A1 says declined R$ 100,00, but the customer is charged R$ 100,00.

    WAITING FOR EVIDENCE
      None.

    STORIES, IN BRASÍLIA TIME

    Checkout A1 (loja, order 88): charged twice
      Bill R$ 100,00. Known to be charged R$ 200,00.
      2027-01-05 12:00:00  A1  credit attempt for R$ 100,00 at terminal T1
      2027-01-05 12:00:30  A1  terminal timed out
      2027-01-05 12:00:31  A1  receipt printed: declined, R$ 100,00
      2027-01-05 12:01:00  A2  pix attempt for R$ 100,00 at terminal T1
      2027-01-05 12:01:03  A2  processor approved R$ 100,00 as charge NA2
      2027-01-05 12:01:04  A2  receipt printed: approved, R$ 100,00
      2027-01-05 12:02:00  A3  credit attempt for R$ 100,00 at terminal T1
      2027-01-05 12:30:00  A1  processor approved R$ 100,00 as charge NA1
      2027-01-05 12:31:40  A3  processor approved R$ 100,00 as charge NA1

    """
}

test "the JSON has a shared charge, a reversed one and one whose attempt has no record" {
  reported = [
    paid(begin(0, "A1", :credit, 3000, 3000, "89")),
    [begin(60, "A2", :credit, 3000, 3000, "89").record(), approval(63, "A2", 3000, "NA1")],
    [receipt(90, "A2", :reversed, 3000)],
    paid(begin(120, "A3", :pix, 3000, 3000, "89")),
    charged_late(begin(3600, "B1", :credit, 800, 800)),
    [reversal(5500, "B1")],
    [approval(30, "X1", 1200, "NX1")],
  ].join([])

  expect exported(reported) == [
    [
      `{"checkout":"A1","merchant":"loja","order":"89","verdict":"twice","bill":3000,"charged":6000,`,
      `"grouped_by_timing":false,"far_apart":false,"possible_retries":[],"possible_retry_of":[],`,
      `"charges":[{"id":"NA1","attempt":"A1","looked_failed":true,"amount":3000,"returned":0,"is_reversed":false},`,
      `{"id":"NA3","attempt":"A3","looked_failed":false,"amount":3000,"returned":0,"is_reversed":false}],`,
      `"refunds":[{"charge":"NA1","attempt":"A1","amount":3000}],"receipts":[{"attempt":"A2","at":"2027-01-05T15:01:30.000Z","says":"reversed","amount":3000,"problem":"not_returned"}],`,
      `"questions":[],"events":[`,
      `{"type":"attempt","at":"2027-01-05T15:00:00.000Z","attempt":"A1","repeats":0,`,
      `"merchant":"loja","terminal":"T1","order":"89","method":"credit","amount":3000,"bill":3000},`,
      `{"type":"approval","at":"2027-01-05T15:00:03.000Z","attempt":"A1","repeats":0,"charge":"NA1","amount":3000},`,
      `{"type":"receipt","at":"2027-01-05T15:00:04.000Z","attempt":"A1","repeats":0,"says":"approved","amount":3000},`,
      `{"type":"attempt","at":"2027-01-05T15:01:00.000Z","attempt":"A2","repeats":0,`,
      `"merchant":"loja","terminal":"T1","order":"89","method":"credit","amount":3000,"bill":3000},`,
      `{"type":"approval","at":"2027-01-05T15:01:03.000Z","attempt":"A2","repeats":0,"charge":"NA1","amount":3000},`,
      `{"type":"receipt","at":"2027-01-05T15:01:30.000Z","attempt":"A2","repeats":0,"says":"reversed","amount":3000},`,
      `{"type":"attempt","at":"2027-01-05T15:02:00.000Z","attempt":"A3","repeats":0,`,
      `"merchant":"loja","terminal":"T1","order":"89","method":"pix","amount":3000,"bill":3000},`,
      `{"type":"approval","at":"2027-01-05T15:02:03.000Z","attempt":"A3","repeats":0,"charge":"NA3","amount":3000},`,
      `{"type":"receipt","at":"2027-01-05T15:02:04.000Z","attempt":"A3","repeats":0,"says":"approved","amount":3000}]}`,
      "\n",
    ].join(""),
    [
      `{"checkout":"B1","merchant":"loja","order":null,"verdict":"never_charged","bill":800,"charged":0,`,
      `"grouped_by_timing":false,"far_apart":false,"possible_retries":[],"possible_retry_of":[],`,
      `"charges":[{"id":"NB1","attempt":"B1","looked_failed":true,"amount":800,"returned":800,"is_reversed":true}],`,
      `"refunds":[],"receipts":[],`,
      `"questions":[],"events":[`,
      `{"type":"attempt","at":"2027-01-05T16:00:00.000Z","attempt":"B1","repeats":0,`,
      `"merchant":"loja","terminal":"T1","method":"credit","amount":800,"bill":800},`,
      `{"type":"timeout","at":"2027-01-05T16:00:30.000Z","attempt":"B1","repeats":0},`,
      `{"type":"receipt","at":"2027-01-05T16:00:31.000Z","attempt":"B1","repeats":0,"says":"declined","amount":800},`,
      `{"type":"approval","at":"2027-01-05T16:30:00.000Z","attempt":"B1","repeats":0,"charge":"NB1","amount":800},`,
      `{"type":"reversal","at":"2027-01-05T16:31:40.000Z","attempt":"B1","repeats":0}]}`,
      "\n",
    ].join(""),
    [
      `{"checkout":"X1","merchant":null,"order":null,"verdict":"unresolved","bill":null,"charged":1200,`,
      `"grouped_by_timing":false,"far_apart":false,"possible_retries":[],"possible_retry_of":[],`,
      `"charges":[{"id":"NX1","attempt":"X1","looked_failed":false,"amount":1200,"returned":0,"is_reversed":false}],`,
      `"refunds":[],"receipts":[],`,
      `"questions":[{"reason":"no_record","id":"X1"}],"events":[`,
      `{"type":"approval","at":"2027-01-05T15:00:30.000Z","attempt":"X1","repeats":0,"charge":"NX1","amount":1200}]}`,
      "\n",
    ].join(""),
  ]
}
