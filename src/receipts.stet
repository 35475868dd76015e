// Compares what each printed receipt promised with what the processor did.
part proofs/receipts

import ./attempts { Attempt }
import ./charges { Charge }
import ./events { Id, Promise, Receipt }
import ./money { Centavos }
import ./notices
import ./promises

pub type Problem =
  | unconfirmed  // The attempt is still waited for, or a charge that it names is questioned.
  | was_declined
  | was_reversed
  | other_amount(charged: Centavos, charges: Int)
  | was_charged(kept: Centavos)
  | not_returned(missing: Centavos)

pub data Finding { attempt: Id, at: Moment, receipt: Receipt, problem: Problem }

// What the processor did with an attempt. `amounts` has the amount of each of its charges.
data Outcome {
  amounts: Set<Int>,
  charges: Int,
  charged: Centavos,
  returned: Centavos,
  is_reversed: Bool,
  is_declined: Bool,
} where returned <= charged and (charged > 0 or is_reversed or is_declined)

// The charges that were approved for the attempt, or none if it names one that's questioned. A
// refund can be reported under any attempt in the checkout, so it doesn't make the charge its own.
fn charges_of(attempt: Attempt, settled: Map<Id, Charge>) -> List<Charge>? {
  proved require charges.is_by_id(settled)
  claim (result is not none) == every id: Id {
    if notices.names(attempt.events, id) { settled.has(id) }
  }

  claim if result is some(found) {
    is_permutation(found, promises.own(attempt, settled.values()))
  }

  var own = Map<Id, Charge>()
  for at, event in attempt.events {
    spec heard = attempt.events[..at]

    invariant every id: Id {
      if notices.names(heard, id) { settled.has(id) }
    }

    invariant every id: Id {
      own.get(id) == if notices.approves(heard, id) { settled.get(id) } else { none }
    }

    id = charges.charge_named_by(event.detail) else continue
    charge = try settled.get(id)
    if event.detail is :approval(_) { own[id] = charge }
  }

  proof charges.same_charges(own.values(), promises.own(attempt, settled.values()))
  own.values()
}

fn outcome_of(attempt: Attempt, settled: Map<Id, Charge>) -> Outcome? {
  proved require charges.is_by_id(settled)
  claim (result is not none) == promises.is_confirmed(attempt, settled.values())
  claim if result is some(outcome) {
    sums_up(outcome, attempt, promises.own(attempt, settled.values()))
  }

  if attempt.is_waiting() { return none }
  own = try charges_of(attempt, settled)
  proof something_is_kept(own)
  Outcome {
    amounts: Set.of(own.map(charge => Int(charge.amount))),
    charges: own.size,
    charged: own.sum(charge => charge.amount),
    returned: own.sum(charge => charge.returned),
    is_reversed: attempt.has(:reversal) or own.any(charge => charge.is_reversed),
    is_declined: attempt.has(:decline) or attempt.counts_as_declined(),
  }
}

// `is_withdrawn` says that later receipts told the customer that all of `amount` was reversed.
fn check_approved(amount: Int, is_withdrawn: Bool, outcome: Outcome) -> Problem? {
  // A receipt that still stands as proof of payment has a charge of that amount behind it.
  claim if result is none and not is_withdrawn {
    outcome.amounts.has(amount) and not outcome.is_reversed
  }

  if outcome.is_reversed and not is_withdrawn { return :was_reversed }
  if outcome.charged > 0 and not outcome.amounts.has(amount) {
    return :other_amount(outcome.charged, outcome.charges)
  }

  if outcome.is_declined { :was_declined } else { none }
}

fn check_declined(outcome: Outcome) -> Problem? {
  kept = outcome.charged - outcome.returned
  if kept > 0 { :was_charged(kept) } else { none }
}

// `promised` adds up the attempt's receipts for reversals, as far as this one.
fn check_reversed(promised: Int, outcome: Outcome) -> Problem? {
  // With no charge there's nothing to give back.
  if outcome.charged == 0 or outcome.returned >= promised { return none }
  :not_returned(promised - outcome.returned)
}

// Returns the attempt's receipts that are wrong or can't be confirmed, in the order of printing.
fn check_attempt(attempt: Attempt, settled: Map<Id, Charge>) -> List<Finding> {
  proved require charges.is_by_id(settled)
  spec charged = settled.values()
  claim promises.are_listed(attempt, charged, result)
  claim every finding in result { promises.is_due(finding, attempt, charged) }

  known = outcome_of(attempt, settled)
  promised_in_all = attempt.promised_back()
  var findings = List<Finding>(), promised_back = 0
  for index, event in attempt.events {
    invariant promised_back == promises.promised_back(attempt.events[..index])
    invariant every at in 0..index {
      if promises.needs_listing(attempt, at, charged) {
        any finding in findings { promises.is_about(finding, attempt, at, charged) }
      }
    }

    invariant every finding in findings {
      any at in 0..index {
        promises.needs_listing(attempt, at, charged)
          and promises.is_about(finding, attempt, at, charged)
      }
    }

    :receipt(receipt) = event.detail else continue
    if receipt.says == :reversed { promised_back += receipt.amount }
    is_withdrawn = promised_in_all - promised_back >= receipt.amount
    prove promised_back == promises.promised_back(attempt.events.first_items(index + 1))
    prove is_withdrawn == promises.is_withdrawn(receipt, attempt, index)
    found: Problem? = if known is some(outcome) {
      match receipt.says {
        :approved => check_approved(receipt.amount, is_withdrawn, outcome)
        :declined => check_declined(outcome)
        :reversed => check_reversed(promised_back, outcome)
      }
    } else {
      :unconfirmed
    }

    prove (found is not none) == promises.needs_listing(attempt, index, charged)
    if found is some(problem) {
      findings.push(Finding { attempt: attempt.id, at: event.at, receipt, problem })
    }
  }

  findings
}

pub fn check_all(tried: [Attempt], settled: Map<Id, Charge>) -> List<Finding> {
  proved require charges.is_by_id(settled)
  claim every attempt in tried { promises.are_listed(attempt, settled.values(), result) }
  claim every finding in result {
    any attempt in tried { promises.is_due(finding, attempt, settled.values()) }
  }

  tried.flat_map(attempt => check_attempt(attempt, settled))
}
