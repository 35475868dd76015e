// The report for support staff: a summary, what needs their attention, and then every story.
import ./checkouts { Checkout }
import ./grouping
import ./journal { Journal }
import ./money { reais }
import ./receipts { Finding, Problem }
import ./refunds { Proposal }
import ./retries { Retries, Retry }
import ./story
import ./verdicts { Verdict }

fn summary(reviewed: [Checkout]) -> Text {
  var text = "{reviewed.size.with_noun("checkout", "checkouts")}\n"
  for verdict in Verdict.all {
    count = reviewed.count(checkout => checkout.verdict == verdict)
    if count > 0 { text += "  {count.with_commas()} {verdict.title}\n" }
  }

  kept = reviewed.sum(checkout => checkout.kept())
  to_refund = reviewed.sum(checkout => checkout.to_refund())
  text + "Known to be charged {reais(kept)}, with {reais(to_refund)} of it to refund.\n"
}

fn describe_refund(checkout: Checkout, proposal: Proposal) -> Text {
  charge = proposal.charge
  share = if proposal.amount < charge.amount { " of {reais(charge.amount)}" } else { "" }
  caution = if checkout.group.is_by_timing {
    " Grouped by timing: check that it's one customer."
  } else {
    ""
  }

  warning = if checkout.is_far_apart { " {story.far_apart_warning}" } else { "" }
  "refund {reais(proposal.amount)}{share} on charge {charge.id}, from attempt {charge.attempt}.{caution}{warning}"
}

fn describe_problem(problem: Problem) -> Text {
  match problem {
    :unconfirmed => "which isn't confirmed yet"
    :was_declined => "but the processor declined it"
    :was_reversed => "but the processor reversed it"
    :other_amount(charged, 1) => "but the processor approved {reais(charged)}"
    :other_amount(charged, charges) =>
      "but the processor approved {reais(charged)} in {charges} charges"
    :was_charged(kept) => "but the customer is charged {reais(kept)}"
    :not_returned(missing) => "but {reais(missing)} hasn't been returned"
  }
}

fn describe_receipt(finding: Finding) -> Text {
  promise = "{finding.receipt.says} {reais(finding.receipt.amount)}"
  "the receipt for attempt {finding.attempt} says {promise}, {describe_problem(finding.problem)}."
}

// One line of a list, about one checkout.
fn entry(checkout: Checkout, point: Str) -> Text { "  {checkout.name()}: {point}\n" }

fn refund_entry(checkout: Checkout, proposal: Proposal) -> Text {
  // No refund is proposed without a warning when the order's id may have been reused.
  claim if grouping.has_long_gap(checkout.group) {
    result.ends_with(" Attempts are over an hour apart: check that the order's id wasn't reused.\n")
  }

  entry(checkout, describe_refund(checkout, proposal))
}

fn receipt_entry(checkout: Checkout, finding: Finding) -> Text {
  entry(checkout, describe_receipt(finding))
}

fn refunds_due(checkout: Checkout) -> List<Text> {
  claim every proposal in checkout.refunds { result.has(refund_entry(checkout, proposal)) }

  checkout.refunds.map(proposal => refund_entry(checkout, proposal))
}

fn wrong_receipts(checkout: Checkout) -> List<Text> {
  claim every finding in checkout.receipts {
    finding.problem == :unconfirmed or result.has(receipt_entry(checkout, finding))
  }

  checkout.receipts
    .filter(finding => finding.problem != :unconfirmed)
    .map(finding => receipt_entry(checkout, finding))
}

fn open_points(checkout: Checkout) -> List<Text> {
  claim every finding in checkout.receipts {
    finding.problem != :unconfirmed or result.has(receipt_entry(checkout, finding))
  }

  checkout.questions.map(question => entry(checkout, "{question.text()}."))
    + checkout.receipts
      .filter(finding => finding.problem == :unconfirmed)
      .map(finding => receipt_entry(checkout, finding))
}

fn section(title: Str, entries: [Text]) -> Text {
  claim every line in entries { result.contains(line) }

  var text = "\n{title}\n"
  if entries.is_empty() { text += "  None.\n" }
  for line in entries { text += line }

  text
}

fn refunds_section(reviewed: [Checkout]) -> Text {
  claim every checkout in reviewed {
    every proposal in checkout.refunds { result.contains(refund_entry(checkout, proposal)) }
  }

  section("REFUNDS TO REVIEW", reviewed.flat_map(refunds_due))
}

fn retry_entry(open_name: Str, retry: Retry) -> Text {
  place = "at terminal {retry.terminal}, on a bill of {reais(retry.bill)}"
  "  {open_name}: may have been retried as checkout {retry.id}, {place}.\n"
}

// With --find, `possible` also covers checkouts that aren't shown. A line needs one that is.
fn retries_section(reviewed: [Checkout], possible: Retries) -> Text {
  claim every id, open in possible.by_open {
    every retry in open.retries {
      if any checkout in reviewed { checkout.id() == id or checkout.id() == retry.id } {
        result.contains(retry_entry(open.name, retry))
      }
    }
  }

  shown = Set.of(reviewed.map(checkout => checkout.id()))
  prove every checkout in reviewed { shown.has(checkout.id()) }
  var entries = List<Text>()
  for id, open in possible.by_open {
    invariant every done, listed in possible.by_open {
      _rest.has(done) or every retry in listed.retries {
        if shown.has(done) or shown.has(retry.id) { entries.has(retry_entry(listed.name, retry)) }
      }
    }

    kept = open.retries.filter(retry => shown.has(id) or shown.has(retry.id))
    entries += kept.map(retry => retry_entry(open.name, retry))
  }

  section("POSSIBLE RETRIES", entries)
}

fn receipts_section(reviewed: [Checkout]) -> Text {
  claim every checkout in reviewed {
    every finding in checkout.receipts {
      finding.problem == :unconfirmed or result.contains(receipt_entry(checkout, finding))
    }
  }

  entries = reviewed.flat_map(wrong_receipts)

  // Without this step, the proof takes a long search.
  prove every checkout in reviewed {
    every finding in checkout.receipts {
      finding.problem == :unconfirmed or entries.has(receipt_entry(checkout, finding))
    }
  }

  section("RECEIPTS THAT WERE WRONG", entries)
}

fn waiting_section(reviewed: [Checkout]) -> Text {
  claim every checkout in reviewed {
    every finding in checkout.receipts {
      finding.problem != :unconfirmed or result.contains(receipt_entry(checkout, finding))
    }
  }

  section("WAITING FOR EVIDENCE", reviewed.flat_map(open_points))
}

// Passes the report to `add` a piece at a time.
pub fn write<E>(reviewed: [Checkout], possible: Retries, known: Journal, add: fn([u8]) fails E) {
  add(summary(reviewed))
  if reviewed.is_empty() { return }

  add(refunds_section(reviewed))
  add(retries_section(reviewed, possible))
  add(receipts_section(reviewed))
  add(waiting_section(reviewed))
  add("\nSTORIES, IN BRASÍLIA TIME\n")
  for checkout in reviewed { add("\n{story.tell(checkout, possible, known)}") }
}
