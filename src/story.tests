import ./events { Event }
import ./runs { Run }
import ./samples { approval, decline, receipt, refund, reversal, start, timeout }

fn told(reported: [Event]) -> List<Text> {
  Run { known, found, possible } = runs.run(reported)
  found.flat_map(checkout => tell(checkout, possible, known).lines().map(line => "{line}"))
}

test "a story has each event once, in the order that it happened" {
  reported = [
    refund(86_400, "a", 30),
    approval(600, "a"),
    approval(700, "a"),
    start(0, "a", order: "7"),
    timeout(30, "a"),
    receipt(31, "a", :declined),
    start(40, "b", 95, 95, "7"),
    decline(41, "b"),
    start(50, "c", 30, order: "7", terminal: "T2"),
    reversal(55, "c"),
  ]

  expect told(reported) == [
    "Checkout a (shop, order 7): charged less than the bill",
    "  Bill R$ 1,00. Known to be charged R$ 0,70.",
    "  2027-01-05 12:00:00  a  credit attempt for R$ 1,00 at terminal T1",
    "  2027-01-05 12:00:30  a  terminal timed out",
    "  2027-01-05 12:00:31  a  receipt printed: declined, R$ 1,00",
    "  2027-01-05 12:00:40  b  credit attempt for R$ 0,95 at terminal T1, on a bill of R$ 0,95",
    "  2027-01-05 12:00:41  b  processor declined",
    "  2027-01-05 12:00:50  c  credit attempt for R$ 0,30 at terminal T2",
    "  2027-01-05 12:00:55  c  processor reversed the attempt",
    "  2027-01-05 12:10:00  a  processor approved R$ 1,00 as charge ca (reported 2 times)",
    "  2027-01-06 12:00:00  a  processor returned R$ 0,30 of charge ca as refund r",
    "  Charge ca looked failed at the terminal. Check that the sale went ahead.",
  ]
}

test "staff are asked to check a sale only while a charge that looked failed holds money" {
  late: List<Event> = [start(0, "a"), timeout(30, "a"), approval(900, "a")]
  remark = "  Charge ca looked failed at the terminal. Check that the sale went ahead."
  expect told(late).has(remark)
  expect not told(late + [reversal(901, "a"), start(40, "b"), approval(41, "b")]).has(remark)
}

test "the warning comes after the line about timing, and before a charge that looked failed" {
  reported = [
    start(0, "a"),
    decline(1, "a"),
    start(40, "b", order: "7"),
    decline(41, "b"),
    start(3641, "c", order: "7"),
    timeout(3670, "c"),
    approval(9000, "c"),
  ]

  expect told(reported).last_items(3) == [
    "  Grouped by terminal, bill and time, with no order to confirm it.",
    "  Attempts are over an hour apart: check that the order's id wasn't reused.",
    "  Charge cc looked failed at the terminal. Check that the sale went ahead.",
  ]
}

test "a story says which attempt named no order" {
  expect told([start(0, "a", order: "7"), timeout(30, "a"), start(40, "b")])
    .has("  2027-01-05 12:00:40  b  credit attempt for R$ 1,00 at terminal T1, with no order")
}

test "a story shows how records differ, and what's still unknown" {
  reported = [
    start(0, "a"),
    start(1, "a", order: "7", merchant: "bar"),
    decline(2, "a"),
    approval(3, "x"),
  ]
  expect told(reported) == [
    "Checkout a (shop): unresolved",
    "  Bill R$ 1,00. Known to be charged R$ 0,00.",
    "  2027-01-05 12:00:00  a  credit attempt for R$ 1,00 at terminal T1",
    "  2027-01-05 12:00:01  a  credit attempt for R$ 1,00 at terminal T1 of bar, for order 7",
    "  2027-01-05 12:00:02  a  processor declined",
    "  Open: attempt a has terminal records that differ.",
    "Checkout x: unresolved",
    "  Bill unknown. Known to be charged R$ 1,00.",
    "  2027-01-05 12:00:03  x  processor approved R$ 1,00 as charge cx",
    "  Open: attempt x hasn't been reported by a terminal.",
  ]
}

test "a story ends with its own possible retries, and then the open checkouts in the report's order" {
  reported = [
    start(0, "z"),
    timeout(30, "z"),
    start(40, "z2"),
    decline(41, "z2"),
    start(10, "y", terminal: "T2"),
    timeout(40, "y"),
    start(60, "b", terminal: "T3"),
    timeout(90, "b"),
    start(1850, "c"),
  ]

  expect told(reported).last_items(9).first_items(4) == [
    "  Open: attempt b timed out, and the processor hasn't answered.",
    "  May have been retried as checkout c.",
    "  May be a retry of checkout z.",
    "  May be a retry of checkout y.",
  ]
}
