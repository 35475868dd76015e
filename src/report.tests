import ./runs { printed }
import ./samples { approval, decline, receipt, refund, start, timeout }

test "a refund says when it rests on timing, and when it's only part of a charge" {
  reported = [
    start(0, "a", 60),
    timeout(30, "a"),
    start(40, "b", 60),
    approval(41, "b", 60),
    approval(900, "a", 60),
  ]
  expect printed(reported).contains(
    "  a (shop): refund R$ 0,20 of R$ 0,60 on charge ca, from attempt a. Grouped by timing: check that it's one customer.\n"
  )
}

test "the warning about a reused order follows the caution about timing" {
  reported = [
    start(0, "a"),
    timeout(30, "a"),
    approval(900, "a"),
    start(40, "b", order: "7"),
    decline(41, "b"),
    start(3641, "c", order: "7"),
    approval(3642, "c"),
  ]
  expect printed(reported).contains(
    "from attempt a. Grouped by timing: check that it's one customer. Attempts are over an hour apart: check that the order's id wasn't reused.\n"
  )
}

test "a refund of what's left of a charge names the amount that was approved" {
  reported = [
    start(0, "a", order: "7"),
    approval(1, "a"),
    refund(2, "a", 30),
    start(9, "b", order: "7"),
    approval(10, "b"),
  ]
  expect printed(reported).contains("refund R$ 0,70 of R$ 1,00 on charge ca, from attempt a.\n")
}

test "each kind of wrong receipt is explained" {
  text = printed([
    approval(0, "a", 110),
    receipt(1, "a", :approved),
    receipt(2, "a", :reversed, 40),
    decline(3, "b"),
    receipt(4, "b", :approved),
  ])

  expected = """
    REFUNDS TO REVIEW
      None.

    POSSIBLE RETRIES
      None.

    RECEIPTS THAT WERE WRONG
      a: the receipt for attempt a says approved R$ 1,00, but the processor approved R$ 1,10.
      a: the receipt for attempt a says reversed R$ 0,40, but R$ 0,40 hasn't been returned.
      b: the receipt for attempt b says approved R$ 1,00, but the processor declined it.

    """
  expect text.contains(expected)
}

test "an attempt's charges aren't passed off as one approval" {
  text = printed([approval(0, "a", 60), approval(1, "a", 40, "c2"), receipt(2, "a", :approved)])
  expect text.contains("says approved R$ 1,00, but the processor approved R$ 1,00 in 2 charges.\n")
}

expect printed([]) == "0 checkouts\nKnown to be charged R$ 0,00, with R$ 0,00 of it to refund.\n"
