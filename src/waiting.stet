// Decides whether a checkout's refunds have to wait for an answer from the processor.
import ./attempts { Attempt }
import ./charges { Charge }
import ./money { Amount }
import ./notices
import ./totals { gone_through }

// Whether an attempt is waited for, and its answer could change who's refunded.
pub spec fn has_to_wait(tried: [Attempt], charged: [Charge], bill: Int) -> Bool {
  has_one_bill = every attempt in tried { attempt.start() is some(start) and start.bill == bill }
  has_no_parts = every attempt in tried { attempt.start() is some(start) and start.amount == bill }
  (any attempt in tried { notices.is_waiting(attempt) })
    and not (has_one_bill and (has_no_parts or gone_through(charged) == bill))
}

pub fn is_any_waiting(tried: [Attempt]) -> Bool {
  claim result == any attempt in tried { notices.is_waiting(attempt) }

  tried.any(attempt => attempt.is_waiting())
}

// Whether the refunds that are due now would stay due, whatever the missing answers say. One more
// charge could complete a split or settle another bill, but it's only spare if each attempt is for
// the whole bill, or if the payments that went through have already paid it.
pub fn can_refund_early(tried: [Attempt], charged: [Charge], bill: Amount) -> Bool {
  claim if any attempt in tried { notices.is_waiting(attempt) } {
    result == not has_to_wait(tried, charged, bill)
  }

  paid = charges.total_gone_through(charged)
  tried.all(attempt => {
    attempt.start() is some(start) and start.bill == bill and (start.amount == bill or paid == bill)
  })
}
