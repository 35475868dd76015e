import ./payments { charged_late, paid, payment }
import ./runs { only_checkout, reviewed }
import ./samples { approval, cancel, decline, receipt, refund, reversal, start, timeout }

fn verdicts_of(reported: [Event]) -> List<Verdict> {
  reviewed(reported).map(checkout => checkout.verdict)
}

fn retried() -> List<Event> {
  [start(0, "a"), timeout(30, "a"), start(40, "b"), approval(42, "b")]
}

test "a retry after a timeout is unresolved until the processor answers" {
  expect verdicts_of(retried()) == [:unresolved]
  expect verdicts_of(retried() + [start(9_000_000, "z"), decline(9_000_001, "z")])
    == [:unresolved, :never_charged]
  expect verdicts_of(retried() + [approval(900, "a")]) == [:twice]
  expect verdicts_of(retried() + [each(decline(900, "a"), reversal(900, "a"))]) == [:once]
  expect verdicts_of(retried() + [approval(900, "a", charge: "cb")]) == [:once]
  expect verdicts_of(retried() + [approval(900, "a"), refund(999, "a")]) == [:once]
  expect verdicts_of(retried() + [reversal(900, "a"), reversal(900, "b")]) == [:never_charged]
}

test "a cancel settles its own attempt until the processor answers, but never a timeout" {
  canceled: List<Event> = [start(0, "a"), cancel(15, "a")]
  replaced = paid(payment(40, "b"))
  expect verdicts_of(canceled) == [:never_charged]
  expect verdicts_of(canceled + replaced) == [:once]
  expect verdicts_of(canceled + replaced + [approval(900, "a")]) == [:twice]
  expect verdicts_of(canceled + [start(40, "b")]) == [:unresolved]
  expect verdicts_of(canceled + [timeout(each(10, 30), "a")]) == [:unresolved]
  expect verdicts_of(retried() + [cancel(each(15, 35), "a")]) == [:unresolved]
  expect verdicts_of(retried() + [cancel(35, "a"), decline(900, "a")]) == [:once]
}

test "a retry is caught when a tip takes its amount over the bill" {
  first = each(100, 110)
  waiting: List<Event> = [
    start(0, "a", first),
    timeout(30, "a"),
    start(40, "b", 110),
    approval(42, "b", 110),
  ]
  expect reviewed(waiting).size == 1
  expect reviewed(waiting + [approval(900, "a", first)])
      .map(checkout => (checkout.verdict, checkout.to_refund()))
    == [(:twice, first + 10)]
}

test "a record that's repeated with an earlier time can turn an attempt into a retry" {
  apart: List<Event> = [
    start(0, "a"),
    timeout(30, "a"),
    start(400, "b"),
    approval(402, "b"),
    approval(900, "a"),
  ]
  expect verdicts_of(apart + [start(each(400, 600), "b")]) == [:once, :once]
  expect verdicts_of(apart + [each(approval(200, "b"), timeout(1, "a"))]) == [:once, :once]

  joined = only_checkout(apart + [start(200, "b")])
  expect (joined.verdict, joined.to_refund()) == (:twice, 100)
}

test "a receipt that's repeated with an earlier time can turn a retry into another customer" {
  twice = retried() + [approval(900, "a"), receipt(50, "a", :approved)]
  expect verdicts_of(twice + [receipt(each(50, 60), "a", :approved)]) == [:twice]
  expect verdicts_of(twice + [receipt(35, "a", :approved)]) == [:once, :once]
}

test "a split bill isn't a second payment, even if its parts are equal and one timed out" {
  order: Id? = each(none, "7")
  parts = [
    start(0, "a", 50, order: order),
    timeout(30, "a"),
    start(40, "b", 50, order: order),
    approval(42, "b", 50),
    approval(900, "a", 50),
  ]

  expect verdicts_of(parts) == [:split]
}

fn refunds_of(reported: [Event]) -> List<Text> {
  reviewed(reported)
    .flat_map(checkout => checkout.refunds.map(refund => "{refund.charge.id} {refund.amount}"))
    .sorted()
}

test "two friends who each paid twice are refunded, and not a third whose part equals the excess" {
  ana = charged_late(payment(0, "a", 25)) + paid(payment(40, "b", 25, prints_receipt: true))
  bia = charged_late(payment(80, "c", 25)) + paid(payment(120, "d", 25, prints_receipt: true))
  expect refunds_of(ana + bia + paid(payment(160, "e", 50, prints_receipt: true)))
    == ["ca 25", "cc 25"]
}

test "a friend who was charged twice for one attempt is refunded, and not the next to pay" {
  ana = paid(payment(0, "a", 50, prints_receipt: true)) + [approval(4, "a", 50, "again")]
  expect refunds_of(ana + paid(payment(60, "b", 50, prints_receipt: true))) == ["again 50"]
}

test "a friend who retried is refunded, and not one whose receipt came just after a timeout" {
  ana = charged_late(payment(0, "a", 50)) + paid(payment(40, "b", 50, prints_receipt: true))
  bia = charged_late(payment(80, "c", 50)) + [receipt(113, "c", :approved, 50)]
  expect refunds_of(ana + bia) == ["ca 50"]
}

test "an order that's paid in full twice needs no timeout to be caught" {
  reported = [
    start(0, "a", order: "7"),
    approval(1, "a"),
    start(9000, "b", order: "7"),
    approval(9001, "b"),
  ]
  expect verdicts_of(reported) == [:twice]
}

test "notices that contradict each other leave the checkout unresolved" {
  twice = retried() + [approval(900, "a")]
  expect verdicts_of(twice + [each(approval(901, "a", 99), decline(901, "a"), start(1, "a", 5))])
    == [:unresolved]
}

test "an approval that arrives before its attempt has no bill yet" {
  checkout = only_checkout([approval(0, "a")])
  expect (checkout.id(), checkout.bill, checkout.kept(), checkout.verdict)
    == ("a", none, 100, :unresolved)
}

test "the bill is the largest that anything was paid toward" {
  discounted = [
    start(0, "a", order: "7"),
    decline(1, "a"),
    start(9, "b", 95, 95, "7"),
    approval(10, "b", 95),
  ]
  expect verdicts_of(discounted) == [:once]
  remainder = [
    start(0, "a", 60, order: "7"),
    approval(1, "a", 60),
    start(9, "b", 40, 40, "7"),
    approval(10, "b", 40),
  ]
  expect verdicts_of(remainder) == [:split]
}

test "a discount is kept even if some of the other charges add up to the full price" {
  halves =
    charged_late(payment(0, "a", 50, 100, "7")) + charged_late(payment(60, "b", 50, 100, "7"))
  expect refunds_of(halves + paid(payment(120, "c", 95, 95, "7"))) == ["ca 50", "cb 50"]
}

test "a canceled card that was charged is refunded, and not the Pix that earned a discount" {
  canceled = paid(payment(0, "a", 100, 100, "7")) + [cancel(each(15, 9000), "a")]
  expect refunds_of(canceled + paid(payment(60, "b", 95, 95, "7"))) == ["ca 100"]
}

test "a refund can lead to another if it empties the last charge toward the largest bill" {
  both_late =
    charged_late(payment(0, "a", 100, 100, "7")) + charged_late(payment(60, "b", 95, 95, "7"))
  reported = both_late + charged_late(payment(120, "c", 95, 95, "7"))
  expect refunds_of(reported) == ["ca 100", "cc 90"]
  expect refunds_of(reported + [refund(9000, "a", 100), refund(9000, "c", 90)]) == ["cc 5"]
}

test "a refund of a discounted checkout can drop out of the list if it's made in pieces" {
  reported = charged_late(payment(0, "a", 100, 100, "7")) + paid(payment(60, "b", 95, 95, "7"))
  expect refunds_of(reported + [refund(9000, "a", 90)]) == ["ca 10"]
  expect verdicts_of(reported + [refund(9000, "a", 95)]) == [:split]
}

test "a sure second payment is refunded while a third is awaited, but not while one is questioned" {
  waiting = retried() + [approval(900, "a"), start(20, "c"), timeout(35, "c")]
  proposed = reviewed(waiting)[0].refunds.map(proposal => "{proposal.charge.id} {proposal.amount}")
  expect proposed == ["ca 100"]
  expect reviewed(waiting + [refund(950, "c")])[0].refunds.is_empty()
}

test "a refund waits for an answer if a part or another bill could still change it" {
  twice =
    charged_late(payment(0, "a", 100, 100, "7")) + charged_late(payment(60, "b", 100, 100, "7"))
  expect refunds_of(twice + [start(120, "c", 100, 100, "7")]) == ["cb 100"]

  (amount, bill) = each((99, 100), (101, 100), (100, 101), (95, 95))
  other = start(120, "c", amount, bill, "7")
  expect verdicts_of(twice + [other]) == [:unresolved]
  expect refunds_of(twice + [other, each(decline(121, "c"), cancel(121, "c"))]) == ["cb 100"]
  expect refunds_of(twice + [other, decline(121, "c"), start(180, "d", 100, 100, "7")]).is_empty()
}

test "a part's answer isn't waited for once the payments that went through hold just the bill" {
  reported = charged_late(payment(0, "a", 30, 100, "7")) + [start(60, "b", 50, 100, "7")]
  expect refunds_of(reported + paid(payment(120, "c", 100, 100, "7"))) == ["ca 30"]
  expect verdicts_of(reported + paid(payment(120, "c", each(99, 101), 100, "7"))) == [:unresolved]
}

test "a refund can move if the missing answer names a charge that was already made" {
  waiting = charged_late(payment(0, "a", 100, 100, "7"))
    + paid(payment(60, "b", 100, 100, "7"))
    + [start(120, "c", order: "7")]
  expect refunds_of(waiting) == ["ca 100"]
  expect refunds_of(waiting + [approval(999, "c", charge: "ca")]) == ["cb 100"]
  expect verdicts_of(waiting + [approval(999, "c", charge: "ca"), refund(9000, "a")]) == [:once]
}
