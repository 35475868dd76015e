// Works out what the processor took in a checkout, and how much of it went back.
import ./attempts { Attempt }
import ./events { Detail, Id }
import ./grouping { Group }
import ./money { Amount, Centavos }
import ./questions { Question, Reason }

// A processor may answer a retry with the charge that it had already made. That's still one charge.
// `attempt` is the first that it was approved for, and `looked_failed` says that they all did.
pub data Charge {
  id: Id,
  attempt: Id,
  looked_failed: Bool,
  amount: Amount,
  returned: Centavos,
  is_reversed: Bool = false,
} where returned <= amount

pub fn Charge.kept(self) -> Centavos { @amount - @returned }

// A charge that's in doubt has a question instead of an entry, so it's in no total.
pub data Ledger { charges: Map<Id, Charge> = Map(), questions: List<Question> = [] }

// All that a checkout's events say about one charge.
data Evidence {
  attempt: Id? = none,
  amounts: Set<Amount> = Set(),
  refunds: Map<Id, Amount> = Map(),
  do_refunds_differ: Bool = false,
  is_reversed: Bool = false,
  is_declined: Bool = false,
  looked_failed: Bool = true,
}

pub fn charge_named_by(detail: Detail) -> Id? {
  match detail {
    :approval(approval) => approval.charge
    :refund(refund) => refund.charge
    else => none
  }
}

// The charges that more than one checkout names.
pub fn find_contested(groups: [Group]) -> Set<Id> {
  var owners = Map<Id, Int>(), contested = Set<Id>()
  for index, group in groups {
    for attempt in group.attempts {
      for event in attempt.events {
        id = charge_named_by(event.detail) else continue
        if owners.get_or_insert(id, index) != index { contested.add(id) }
      }
    }
  }

  contested
}

fn add_evidence(edit by_charge: Map<Id, Evidence>, attempt: Attempt) {
  is_reversed = attempt.has(:reversal)
  is_declined = attempt.has(:decline)
  looked_failed = attempt.looked_failed()
  for event in attempt.events {
    if event.detail is :approval(approval) {
      edit evidence = by_charge.get_or_insert(approval.charge, Evidence {})
      if evidence.attempt is none { evidence.attempt = attempt.id }
      evidence.amounts.add(approval.amount)
      if is_reversed { evidence.is_reversed = true }
      if is_declined { evidence.is_declined = true }
      if not looked_failed { evidence.looked_failed = false }
    } else if event.detail is :refund(refund) {
      edit evidence = by_charge.get_or_insert(refund.charge, Evidence {})
      if evidence.refunds.get_or_insert(refund.refund, refund.amount) != refund.amount {
        evidence.do_refunds_differ = true
      }
    }
  }
}

fn settle(id: Id, evidence: Evidence) -> Charge {
  attempt = evidence.attempt else fail Reason.never_approved
  [amount] = evidence.amounts.keys() else fail Reason.approvals_differ
  if evidence.do_refunds_differ { fail Reason.refunds_differ }
  refunded = evidence.refunds.values().sum()
  if refunded > amount { fail Reason.refunded_too_much }

  // A reversal gives back whatever the refunds haven't.
  returned = if evidence.is_reversed { amount } else { refunded }

  // Once the money is back, it no longer matters which of the two answers was right.
  if evidence.is_declined and returned < amount { fail Reason.approved_and_declined }
  Charge {
    id,
    attempt,
    looked_failed: evidence.looked_failed,
    amount,
    returned,
    is_reversed: evidence.is_reversed,
  }
}

pub fn ledger_of(tried: [Attempt], contested: Set<Id>) -> Ledger {
  claim every id, charge in result.charges { charge.id == id }

  var by_charge = Map<Id, Evidence>()
  for attempt in tried { add_evidence(edit by_charge, attempt) }

  var ledger = Ledger {}
  for id, evidence in by_charge {
    if contested.has(id) {
      ledger.questions.push(Question { reason: :in_two_checkouts, id })
      continue
    }

    ledger.charges[id] = settle(id, evidence) catch reason {
      ledger.questions.push(Question { reason, id })
      continue
    }
  }

  ledger
}
