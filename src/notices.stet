// What the processor's notices say about an attempt or a charge, in the terms that claims use.
// None of this is built, and it shares no code with what it judges.
import ./attempts { Attempt }
import ./charges { Charge }
import ./events { Detail, Event, Id, Refund }
import ./money { Amount }
import ./questions { Reason }

pub spec fn says(heard: [Event], detail: Detail) -> Bool {
  any event in heard { event.detail == detail }
}

pub spec fn is_answered(attempt: Attempt) -> Bool {
  any event in attempt.events { event.detail is :approval(_) | :decline | :reversal }
}

// Whether a cancel stands in for the processor's answer, if there's none.
pub spec fn is_called_off(attempt: Attempt) -> Bool {
  says(attempt.events, :cancel)
    and not says(attempt.events, :timeout)
    and not any event in attempt.events {
      event.detail is :receipt(receipt) and receipt.says is :approved | :reversed
    }
}

pub spec fn is_waiting(attempt: Attempt) -> Bool {
  not (is_answered(attempt) or is_called_off(attempt))
}

pub spec fn approves(heard: [Event], id: Id) -> Bool {
  any event in heard {
    event.detail is :approval(approval) and approval.charge == id
  }
}

pub spec fn approves_for(heard: [Event], id: Id, amount: Amount) -> Bool {
  any event in heard {
    event.detail is :approval(approval) and approval.charge == id and approval.amount == amount
  }
}

pub spec fn approved_in_all(heard: [Event]) -> Int {
  heard.sum(event => if event.detail is :approval(approval) { Int(approval.amount) } else { 0 })
}

// Whether an approval or a refund names the charge.
pub spec fn names(heard: [Event], id: Id) -> Bool {
  approves(heard, id)
    or any event in heard { event.detail is :refund(refund) and refund.charge == id }
}

pub spec fn is_named(tried: [Attempt], id: Id) -> Bool {
  any attempt in tried { names(attempt.events, id) }
}

pub spec fn is_approved_for(tried: [Attempt], id: Id, amount: Amount) -> Bool {
  any attempt in tried { approves_for(attempt.events, id, amount) }
}

pub spec fn is_refund_of(tried: [Attempt], id: Id, refund: Refund) -> Bool {
  refund.charge == id and any attempt in tried { says(attempt.events, :refund(refund)) }
}

// The first of the attempts that the charge was approved for.
pub spec fn first_approved(tried: [Attempt], id: Id) -> Id? {
  at = tried.find_where(attempt => approves(attempt.events, id)) else return none
  tried[at].id
}

// Whether an attempt that the charge was approved for also has this answer.
pub spec fn is_also(tried: [Attempt], id: Id, answer: Detail) -> Bool {
  any attempt in tried {
    approves(attempt.events, id) and says(attempt.events, answer)
  }
}

// Whether `given` lists all the charge's refunds, with no refund's id twice.
pub spec fn are_refunds_of(tried: [Attempt], id: Id, given: [Refund]) -> Bool {
  given.all_distinct(refund => refund.refund)
    and every refund: Refund { given.has(refund) == is_refund_of(tried, id, refund) }
}

pub spec fn total(given: [Refund]) -> Int { given.sum(refund => refund.amount) }

// A charge is for the one amount that was approved. A reversal returns all of it, and otherwise
// its refunds say how much went back. If its attempt was also declined, it holds nothing.
pub spec fn bear_out(tried: [Attempt], charge: Charge) -> Bool {
  opaque
  first_approved(tried, charge.id) == charge.attempt
    and (every amount: Amount {
      is_approved_for(tried, charge.id, amount) == (amount == charge.amount)
    })
    and charge.is_reversed == is_also(tried, charge.id, :reversal)
    and (charge.returned == charge.amount or not is_also(tried, charge.id, :decline))
    and any given: List<Refund> {
      are_refunds_of(tried, charge.id, given)
        and total(given) <= charge.amount
        and charge.returned == if charge.is_reversed { charge.amount } else { total(given) }
    }
}

// Whether the notices about a charge really do conflict in the way that `reason` says.
pub spec fn conflict(tried: [Attempt], id: Id, reason: Reason) -> Bool {
  opaque

  claim if result { not questions.is_about_attempt(reason) }

  match reason {
    :never_approved => not any attempt in tried { approves(attempt.events, id) }
    :approvals_differ => any a: Amount {
      any b: Amount {
        a != b and is_approved_for(tried, id, a) and is_approved_for(tried, id, b)
      }
    }
    :refunds_differ => any a: Refund {
      any b: Refund {
        a != b
          and a.refund == b.refund
          and is_refund_of(tried, id, a)
          and is_refund_of(tried, id, b)
      }
    }
    :refunded_too_much => any amount: Amount {
      any given: List<Refund> {
        is_approved_for(tried, id, amount)
          and are_refunds_of(tried, id, given)
          and total(given) > amount
      }
    }
    :approved_and_declined => is_also(tried, id, :decline)
      and not is_also(tried, id, :reversal)
      and any amount: Amount {
        any given: List<Refund> {
          is_approved_for(tried, id, amount)
            and are_refunds_of(tried, id, given)
            and total(given) < amount
        }
      }
    :timed_out | :unanswered | :no_record | :records_differ | :unusable_ruling
      | :in_two_checkouts => false
  }
}
