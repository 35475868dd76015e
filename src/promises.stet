// When a receipt is wrong, in the terms that claims use. `charged` is a checkout's counted charges,
// and `at` is the receipt's place among its attempt's events.
import ./attempts { Attempt }
import ./charges { Charge }
import ./events { Event, Id, Receipt }
import ./notices
import ./receipts { Finding }

// Whether the attempt is waiting for no answer, and no charge that it names is questioned.
pub spec fn is_confirmed(attempt: Attempt, charged: [Charge]) -> Bool {
  not notices.is_waiting(attempt) and every id: Id {
    if notices.names(attempt.events, id) {
      any charge in charged { charge.id == id }
    }
  }
}

pub spec fn own(attempt: Attempt, charged: [Charge]) -> [Charge] {
  charged.filter(charge => notices.approves(attempt.events, charge.id))
}

// What the receipts that say reversed add up to.
pub spec fn promised_back(heard: [Event]) -> Int {
  heard.sum(event => if event.detail is :receipt(receipt) and receipt.says == :reversed {
    Int(receipt.amount)
  } else {
    0
  })
}

// Whether the attempt's receipts that say reversed add up to at least all that was approved for it.
pub spec fn is_reversed_on_receipts(attempt: Attempt) -> Bool {
  promised_back(attempt.events) >= notices.approved_in_all(attempt.events)
}

// Whether that's so of an attempt that the charge was approved for.
pub spec fn is_charge_reversed_on_receipts(tried: [Attempt], id: Id) -> Bool {
  any attempt in tried {
    notices.approves(attempt.events, id) and is_reversed_on_receipts(attempt)
  }
}

// Whether later receipts told the customer that all of the receipt's amount was reversed.
pub spec fn is_withdrawn(receipt: Receipt, attempt: Attempt, at: Int) -> Bool {
  promised_back(attempt.events) - promised_back(attempt.events.first_items(at + 1))
    >= receipt.amount
}

pub spec fn is_wrong(receipt: Receipt, attempt: Attempt, at: Int, charged: [Charge]) -> Bool {
  opaque
  taken = own(attempt, charged)
  is_reversed = notices.says(attempt.events, :reversal)
    or any charge in taken { charge.is_reversed }
  match receipt.says {
    :approved => notices.says(attempt.events, :decline)
      or (taken.size > 0 and every charge in taken { charge.amount != receipt.amount })
      or (is_reversed and not is_withdrawn(receipt, attempt, at))
    :declined => any charge in taken { charge.kept() > 0 }
    :reversed => taken.size > 0
      and taken.sum(charge => charge.returned) < promised_back(attempt.events.first_items(at + 1))
  }
}

// Whether the event is a receipt that's wrong, or that can't be confirmed.
pub spec fn needs_listing(attempt: Attempt, at: Int, charged: [Charge]) -> Bool {
  attempt.events.get(at) is some(event)
    and event.detail is :receipt(receipt)
    and (not is_confirmed(attempt, charged) or is_wrong(receipt, attempt, at, charged))
}

// Whether the finding is about that receipt, and is right about whether it can be confirmed.
pub spec fn is_about(finding: Finding, attempt: Attempt, at: Int, charged: [Charge]) -> Bool {
  attempt.events.get(at) is some(event)
    and event.detail is :receipt(receipt)
    and finding.attempt == attempt.id
    and finding.at == event.at
    and finding.receipt == receipt
    and (finding.problem is :unconfirmed) == not is_confirmed(attempt, charged)
}

pub spec fn are_listed(attempt: Attempt, charged: [Charge], findings: [Finding]) -> Bool {
  opaque
  every at in 0..attempt.events.size {
    if needs_listing(attempt, at, charged) {
      any finding in findings { is_about(finding, attempt, at, charged) }
    }
  }
}

pub spec fn is_due(finding: Finding, attempt: Attempt, charged: [Charge]) -> Bool {
  opaque
  any at in 0..attempt.events.size {
    needs_listing(attempt, at, charged) and is_about(finding, attempt, at, charged)
  }
}
