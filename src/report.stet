// The report for support staff: a summary, what needs their attention, and then every story.
import ./checkouts { Checkout }
import ./journal { Journal }
import ./money { reais }
import ./receipts { Finding, Problem }
import ./refunds { Proposal }
import ./story
import ./verdicts { Verdict }

fn summary(reviewed: [Checkout]) -> Text {
  var text = "{reviewed.size.with_noun("checkout", "checkouts")}\n"
  for verdict in Verdict.all {
    count = reviewed.count(checkout => checkout.verdict == verdict)
    if count > 0 { text += "  {count.with_commas()} {verdict.title}\n" }
  }

  kept = reviewed.sum(checkout => checkout.kept())
  to_refund = reviewed.sum(checkout => checkout.to_refund())
  text + "Known to be charged {reais(kept)}, with {reais(to_refund)} of it to refund.\n"
}

fn describe_refund(checkout: Checkout, proposal: Proposal) -> Text {
  charge = proposal.charge
  share = if proposal.amount < charge.amount { " of {reais(charge.amount)}" } else { "" }
  caution = if checkout.group.is_by_timing {
    " Grouped by timing: check that it's one customer."
  } else {
    ""
  }

  "refund {reais(proposal.amount)}{share} on charge {charge.id}, from attempt {charge.attempt}.{caution}"
}

fn describe_problem(problem: Problem) -> Text {
  match problem {
    :unconfirmed => "which isn't confirmed yet"
    :was_declined => "but the processor declined it"
    :was_reversed => "but the processor reversed it"
    :other_amount(charged) => "but the processor approved {reais(charged)}"
    :was_charged(kept) => "but the customer is charged {reais(kept)}"
    :not_returned(missing) => "but {reais(missing)} hasn't been returned"
  }
}

fn describe_receipt(finding: Finding) -> Text {
  promise = "{finding.receipt.says} {reais(finding.receipt.amount)}"
  "the receipt for attempt {finding.attempt} says {promise}, {describe_problem(finding.problem)}."
}

fn wrong_receipts(checkout: Checkout) -> List<Text> {
  checkout.receipts.filter(finding => finding.problem != :unconfirmed).map(describe_receipt)
}

fn open_points(checkout: Checkout) -> List<Text> {
  checkout.questions.map(question => "{question.text()}.")
    + checkout.receipts.filter(finding => finding.problem == :unconfirmed).map(describe_receipt)
}

fn section(title: Str, reviewed: [Checkout], points_of: fn(Checkout) -> List<Text>) -> Text {
  var lines = ""
  for checkout in reviewed {
    for point in points_of(checkout) { lines += "  {story.name(checkout)}: {point}\n" }
  }

  "\n{title}\n" + if lines.is_empty() { "  None.\n" } else { lines }
}

// Passes the report to `add` a piece at a time.
pub fn write<E>(reviewed: [Checkout], known: Journal, add: fn([u8]) fails E) {
  add(summary(reviewed))
  if reviewed.is_empty() { return }

  add(
    section(
      "REFUNDS TO REVIEW",
      reviewed,
      checkout => checkout.refunds.map(proposal => describe_refund(checkout, proposal)),
    )
  )
  add(section("RECEIPTS THAT WERE WRONG", reviewed, wrong_receipts))
  add(section("WAITING FOR EVIDENCE", reviewed, open_points))
  add("\nSTORIES, IN BRASÍLIA TIME\n")
  for checkout in reviewed { add("\n{story.tell(checkout, known)}") }
}
