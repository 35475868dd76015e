// Works out what the processor took in a checkout, and how much of it went back.
part proofs/charges

import ./attempts { Attempt }
import ./events { Detail, Event, Id, Refund }
import ./grouping { Group }
import ./looks { Look }
import ./money { Amount, Centavos }
import ./notices
import ./promises
import ./questions { Question, Reason }
import ./totals

// A processor may answer a retry with the charge that it had already made. That's still one charge.
// `attempt` is the first that it was approved for, and `look` combines how they all looked.
pub data Charge {
  id: Id,
  attempt: Id,
  look: Look,
  amount: Amount,
  returned: Centavos,
  is_reversed: Bool = false,
} where returned <= amount

pub fn Charge.looked_failed(self) -> Bool {
  claim result == (@look is :left_in_trouble | :reversed_on_receipts)

  @look != :went_through
}

pub fn Charge.kept(self) -> Centavos {
  claim result + @returned == @amount

  @amount - @returned
}

pub fn total_held(charged: [Charge]) -> Centavos {
  claim result == totals.held(charged)

  charged.sum(charge => charge.kept())
}

// What's held by the charges that didn't look failed.
pub fn total_gone_through(charged: [Charge]) -> Centavos {
  claim result == totals.gone_through(charged)

  charged.sum(charge => if charge.looked_failed() { 0 } else { charge.kept() })
}

// A charge that's questioned has no entry in `charges`, so it's in no total.
pub data Ledger { charges: Map<Id, Charge> = Map(), questions: List<Question> = [] }

pub spec fn is_by_id(settled: Map<Id, Charge>) -> Bool {
  every id, charge in settled { charge.id == id }
}

pub fn Ledger.counted(self) -> List<Charge> {
  proved require is_by_id(@charges)
  claim result == @charges.values() and result.all_distinct(charge => charge.id)

  @charges.values()
}

// All that a checkout's events say about one charge.
data Evidence {
  attempt: Id? = none,
  amounts: Set<Amount> = Set(),
  refunds: Set<Refund> = Set(),
  is_reversed: Bool = false,
  is_declined: Bool = false,
  look: Look = :left_in_trouble,  // Combining this with any look gives that look.
}

pub fn charge_named_by(detail: Detail) -> Id? {
  match detail {
    :approval(approval) => approval.charge
    :refund(refund) => refund.charge
    else => none
  }
}

fn named_in(tried: [Attempt]) -> Set<Id> {
  claim every id: Id { result.has(id) == notices.is_named(tried, id) }

  var named = Set<Id>()
  for index, attempt in tried {
    for at, event in attempt.events {
      invariant every id: Id {
        named.has(id)
          == (notices.is_named(tried[..index], id) or notices.names(attempt.events[..at], id))
      }

      if charge_named_by(event.detail) is some(id) { named.add(id) }
    }
  }

  named
}

// The charges that more than one checkout names.
pub fn find_contested(groups: [Group]) -> Set<Id> {
  claim every id: Id {
    result.has(id) == any j in 0..groups.size {
      any i in 0..j {
        notices.is_named(groups[i].attempts, id) and notices.is_named(groups[j].attempts, id)
      }
    }
  }

  var seen = Set<Id>(), contested = Set<Id>()
  for at, group in groups {
    invariant every id: Id {
      seen.has(id) == any i in 0..at { notices.is_named(groups[i].attempts, id) }
    }

    invariant every id: Id {
      contested.has(id) == any j in 0..at {
        any i in 0..j {
          notices.is_named(groups[i].attempts, id) and notices.is_named(groups[j].attempts, id)
        }
      }
    }

    named = named_in(group.attempts)
    contested.add_all(named.intersection(seen))
    seen.add_all(named)
  }

  contested
}

fn add_evidence(edit by_charge: Map<Id, Evidence>, attempt: Attempt, next: Moment?) {
  claim every id: Id {
    by_charge.has(id) == ((old by_charge).has(id) or notices.names(attempt.events, id))
  }

  claim every id: Id {
    adds(evidence_for(old by_charge, id), evidence_for(by_charge, id), attempt, attempt.events, id)
  }

  is_reversed = attempt.has(:reversal)
  is_declined = attempt.has(:decline)
  look = looks.of_attempt(attempt, next)
  for at, event in attempt.events {
    spec heard = attempt.events[..at]

    invariant every id: Id {
      by_charge.has(id) == ((old by_charge).has(id) or notices.names(heard, id))
    }

    invariant every id: Id {
      adds(evidence_for(old by_charge, id), evidence_for(by_charge, id), attempt, heard, id)
    }

    if event.detail is :approval(approval) {
      edit evidence = by_charge.get_or_insert(approval.charge, Evidence {})
      if evidence.attempt is none { evidence.attempt = attempt.id }
      evidence.amounts.add(approval.amount)
      if is_reversed { evidence.is_reversed = true }
      if is_declined { evidence.is_declined = true }
      evidence.look = looks.combine(evidence.look, look)
    } else if event.detail is :refund(refund) {
      by_charge.get_or_insert(refund.charge, Evidence {}).refunds.add(refund)
    }
  }
}

fn gather(tried: [Attempt]) -> Map<Id, Evidence> {
  claim every id: Id { result.has(id) == notices.is_named(tried, id) }
  claim every id: Id { sums_up(evidence_for(result, id), tried, id) }

  var by_charge = Map<Id, Evidence>()
  for at, attempt in tried {
    invariant every id: Id { sums_up(evidence_for(by_charge, id), tried[..at], id) }

    add_evidence(edit by_charge, attempt, tried.get(at + 1)?.started_at())
  }

  by_charge
}

fn settle(id: Id, evidence: Evidence) -> Charge {
  claim if succeeds { result.id == id and result.look == evidence.look }
  claim every tried: List<Attempt> {
    if sums_up(evidence, tried, id) {
      (if succeeds { notices.bear_out(tried, result) })
        and (if fails reason { notices.conflict(tried, id, reason) })
    }
  }

  attempt = evidence.attempt else fail Reason.never_approved
  amounts = evidence.amounts.keys()
  prove every tried: List<Attempt> {
    if sums_up(evidence, tried, id) { amounts.size > 0 }
  } by {
    approved_has_amount(evidence, tried, id)
  }

  prove if amounts.size > 1 {
    amounts[0] != amounts[1]
      and evidence.amounts.has(amounts[0])
      and evidence.amounts.has(amounts[1])
  }

  [amount] = amounts else fail Reason.approvals_differ
  given = evidence.refunds.keys()
  if Set.of(given.map(refund => refund.refund)).size < given.size { fail Reason.refunds_differ }
  refunded = given.sum(refund => refund.amount)
  prove every tried: List<Attempt> {
    if sums_up(evidence, tried, id) {
      notices.is_approved_for(tried, id, amount)
        and notices.are_refunds_of(tried, id, given)
        and notices.total(given) == refunded
    }
  }

  if refunded > amount { fail Reason.refunded_too_much }

  // A reversal gives back whatever the refunds haven't.
  returned = if evidence.is_reversed { amount } else { refunded }

  // Once the money is back, it no longer matters which of the two answers was right.
  if evidence.is_declined and returned < amount { fail Reason.approved_and_declined }
  Charge { id, attempt, look: evidence.look, amount, returned, is_reversed: evidence.is_reversed }
}

pub fn ledger_of(tried: [Attempt], contested: Set<Id>) -> Ledger {
  // What a charge holds follows from its notices, and it's only questioned for a true reason.
  claim every id, charge in result.charges {
    charge.id == id and not contested.has(id) and notices.bear_out(tried, charge)
  }

  claim every id, charge in result.charges {
    (charge.look == :reversed_on_receipts) == promises.is_charge_reversed_on_receipts(tried, id)
  }

  claim every question in result.questions {
    if contested.has(question.id) {
      question.reason == :in_two_checkouts
    } else {
      notices.conflict(tried, question.id, question.reason)
    }
  }

  // Each charge that a notice names is either counted or questioned.
  claim every id: Id {
    notices.is_named(tried, id)
      == (result.charges.has(id) or any question in result.questions { question.id == id })
  }

  claim every question in result.questions { not result.charges.has(question.id) }

  var ledger = Ledger {}
  by_charge = gather(tried)
  for id, evidence in by_charge {
    invariant every question in ledger.questions {
      not _rest.has(question.id) and not ledger.charges.has(question.id)
    }

    invariant every counted, _ in ledger.charges { not _rest.has(counted) }

    if contested.has(id) {
      ledger.questions.push(Question { reason: :in_two_checkouts, id })
      continue
    }

    ledger.charges[id] = settle(id, evidence) catch reason {
      ledger.questions.push(Question { reason, id })
      continue
    }
  }

  ledger
}
