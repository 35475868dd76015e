// The report for other programs: one JSON object for each checkout, with amounts in centavos.
import format
import json { Json }
import ./charges { Charge }
import ./checkouts { Checkout }
import ./events { Detail, Id, Promise }
import ./journal { Journal }
import ./questions { Question }
import ./receipts { Finding }
import ./retries { Retries }
import ./verdicts { Verdict }

data CheckoutRow {
  checkout: Text,
  merchant: Text?,
  order: Text?,
  verdict: Verdict,
  bill: Int?,
  charged: Int,
  grouped_by_timing: Bool,
  far_apart: Bool,
  possible_retries: List<Id>,
  possible_retry_of: List<Id>,
  charges: List<ChargeRow>,
  refunds: List<RefundRow>,
  receipts: List<ReceiptRow>,
  questions: List<Question>,
  events: List<EventRow>,
}

CheckoutRow is Json { writes_null = true }

data ChargeRow {
  id: Text,
  attempt: Text,
  looked_failed: Bool,
  amount: Int,
  returned: Int,
  is_reversed: Bool,
}

data RefundRow { charge: Text, attempt: Text, amount: Int }
data ReceiptRow { attempt: Text, at: Moment, says: Promise, amount: Int, problem: Text }
data EventRow { at: Moment, attempt: Text, detail: format.Flat<Detail>, repeats: Int }

table problem_name(problem: receipts.Problem) -> Str {
  :unconfirmed        => "unconfirmed"
  :was_declined       => "was_declined"
  :was_reversed       => "was_reversed"
  :other_amount(_, _) => "other_amount"
  :was_charged(_)     => "was_charged"
  :not_returned(_)    => "not_returned"
}

fn charge_row(charge: Charge) -> ChargeRow {
  ChargeRow {
    id: charge.id,
    attempt: charge.attempt,
    looked_failed: charge.looked_failed(),
    amount: charge.amount,
    returned: charge.returned,
    is_reversed: charge.is_reversed,
  }
}

fn receipt_row(finding: Finding) -> ReceiptRow {
  ReceiptRow {
    attempt: finding.attempt,
    at: finding.at,
    says: finding.receipt.says,
    amount: finding.receipt.amount,
    problem: problem_name(finding.problem),
  }
}

fn checkout_row(checkout: Checkout, possible: Retries, known: Journal) -> CheckoutRow {
  // The row has just the checkout's refunds, and just the receipts that it lists.
  claim result.refunds.size == checkout.refunds.size and every at, row in result.refunds {
    row.charge == checkout.refunds[at].charge.id and row.amount == checkout.refunds[at].amount
  }

  claim result.receipts.size == checkout.receipts.size and every at, row in result.receipts {
    row.attempt == checkout.receipts[at].attempt
      and row.says == checkout.receipts[at].receipt.says
      and row.amount == checkout.receipts[at].receipt.amount
  }

  claim result.far_apart == checkout.is_far_apart

  CheckoutRow {
    checkout: checkout.id(),
    merchant: checkout.group.merchant,
    order: checkout.group.order,
    verdict: checkout.verdict,
    bill: checkout.bill,
    charged: checkout.kept(),
    grouped_by_timing: checkout.group.is_by_timing,
    far_apart: checkout.is_far_apart,
    possible_retries: possible.after(checkout),
    possible_retry_of: possible.before(checkout),
    charges: checkout.charges.map(charge_row),
    refunds: checkout.refunds.map(proposal => RefundRow {
      charge: proposal.charge.id,
      attempt: proposal.charge.attempt,
      amount: proposal.amount,
    }),
    receipts: checkout.receipts.map(receipt_row),
    questions: checkout.questions,
    events: checkout.timeline().map(event => EventRow {
      at: event.at,
      attempt: event.attempt,
      detail: format.Flat(event.detail),
      repeats: known.repeats_of(event),
    }),
  }
}

pub fn line(checkout: Checkout, possible: Retries, known: Journal) -> Text {
  "{json.encode(checkout_row(checkout, possible, known))}\n"
}
