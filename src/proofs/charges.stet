// Ties the evidence that's gathered about a charge to the notices that it came from.
part of charges

spec fn evidence_for(by_charge: Map<Id, Evidence>, id: Id) -> Evidence {
  by_charge.get(id) else Evidence {}
}

// Whether `now` is `was` with what `heard`, a part of the attempt's events, says about the charge.
spec fn adds(was: Evidence, now: Evidence, attempt: Attempt, heard: [Event], id: Id) -> Bool {
  is_approved = notices.approves(heard, id)
  now.attempt == (if was.attempt is none and is_approved { some(attempt.id) } else { was.attempt })
    and now.is_reversed
      == (was.is_reversed or (is_approved and notices.says(attempt.events, :reversal)))
    and now.is_declined
      == (was.is_declined or (is_approved and notices.says(attempt.events, :decline)))
    and (now.look == :reversed_on_receipts)
      == (was.look == :reversed_on_receipts
        or (is_approved and promises.is_reversed_on_receipts(attempt)))
    and (every amount: Amount {
      now.amounts.has(amount)
        == (was.amounts.has(amount) or notices.approves_for(heard, id, amount))
    })
    and every refund: Refund {
      now.refunds.has(refund)
        == (was.refunds.has(refund)
          or (refund.charge == id and notices.says(heard, :refund(refund))))
    }
}

// Whether `evidence` has all that the attempts' notices say about the charge, and nothing else.
spec fn sums_up(evidence: Evidence, tried: [Attempt], id: Id) -> Bool {
  evidence.attempt == notices.first_approved(tried, id)
    and evidence.is_reversed == notices.is_also(tried, id, :reversal)
    and evidence.is_declined == notices.is_also(tried, id, :decline)
    and (evidence.look == :reversed_on_receipts)
      == promises.is_charge_reversed_on_receipts(tried, id)
    and (every amount: Amount {
      evidence.amounts.has(amount) == notices.is_approved_for(tried, id, amount)
    })
    and every refund: Refund {
      evidence.refunds.has(refund) == notices.is_refund_of(tried, id, refund)
    }
}

proof fn approved_has_amount(evidence: Evidence, tried: [Attempt], id: Id) {
  require sums_up(evidence, tried, id), evidence.attempt is not none
  claim evidence.amounts.size > 0

  prove every attempt in tried {
    every event in attempt.events {
      if event.detail is :approval(approval) and approval.charge == id {
        notices.is_approved_for(tried, id, approval.amount)
          and evidence.amounts.has(approval.amount)
      }
    }
  }
}

pub proof fn same_charges(a: [Charge], b: [Charge]) {
  require a.all_distinct(charge => charge.id), b.all_distinct(charge => charge.id)
  require (every charge in a { b.has(charge) }), every charge in b { a.has(charge) }
  claim is_permutation(a, b)
}
