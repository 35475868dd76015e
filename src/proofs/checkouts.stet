// What follows from the claims on a checkout, for the people who rely on it.
part of checkouts

// Nobody loses a discount. If the payments that went through settle a lower bill, none of them is
// refunded, and every other charge gives back all that it holds.
pub proof fn nobody_loses_a_discount(checkout: Checkout) {
  require bills.settles_lower_bill(checkout.group.attempts, checkout.charges)
  claim every refund in checkout.refunds {
    refund.charge.looked_failed() and refund.amount == refund.charge.kept()
  }

  claim if checkout.verdict is :twice | :overpaid {
    checkout.refunds.sum(refund => refund.amount)
      == held(checkout.charges) - gone_through(checkout.charges)
  }

  if checkout.verdict is :twice | :overpaid {
    prove checkout.bill == gone_through(checkout.charges)
    failed = checkout.charges.filter(charge => charge.looked_failed() and charge.kept() > 0)
    emptied = checkout.refunds.filter(refund => refund.charge.looked_failed())
    prove held(failed) == held(checkout.charges) - gone_through(checkout.charges)
    prove every refund in emptied { refund.amount == refund.charge.kept() }
    sources = emptied.map(refund => refund.charge)
    prove sources.all_distinct(charge => charge.id)
    prove failed.all_distinct(charge => charge.id)
    prove every charge in sources { failed.has(charge) }
    prove every charge in failed {
      any refund in emptied { refund.charge == charge }
    }

    prove every charge in failed { sources.has(charge) }
    charges.same_charges(sources, failed)
    prove held(sources) == held(failed)
    prove emptied.sum(refund => refund.amount) == held(sources)
  }
}

// A customer can rely on a receipt that isn't listed. If it says approved, and later ones don't
// take all that back, the processor approved just that amount, and neither declined nor reversed
// it. After a reversal, the attempt's receipts never leave any of it looking paid. If it says
// declined, nothing that was approved for the attempt is still held.
pub proof fn unlisted_receipt_is_true(
  checkout: Checkout,
  attempt: Attempt,
  at: Int,
  receipt: Receipt,
) {
  require checkout.group.attempts.has(attempt), 0 <= at < attempt.events.size
  require attempt.events[at].detail == :receipt(receipt)
  require not any finding in checkout.receipts {
    finding.attempt == attempt.id and finding.receipt == receipt
  }

  claim if receipt.says == :approved and not promises.is_withdrawn(receipt, attempt, at) {
    (any id: Id { notices.approves_for(attempt.events, id, receipt.amount) })
      and not (notices.says(attempt.events, :decline) or notices.says(attempt.events, :reversal))
  }

  claim if receipt.says == :approved and notices.says(attempt.events, :reversal) {
    promises.promised_back(attempt.events) >= receipt.amount
  }

  claim if receipt.says == :declined {
    every id: Id {
      if notices.approves(attempt.events, id) {
        any charge in checkout.charges { charge.id == id and charge.kept() == 0 }
      }
    }
  }

  prove not promises.needs_listing(attempt, at, checkout.charges)
  prove every event in attempt.events {
    if event.detail is :approval(approval) {
      any charge in promises.own(attempt, checkout.charges) { charge.id == approval.charge }
    }
  }

  prove every charge in promises.own(attempt, checkout.charges) {
    notices.approves_for(attempt.events, charge.id, charge.amount)
  } by {
    prove notices.bear_out(checkout.group.attempts, charge)
    prove every event in attempt.events {
      if event.detail is :approval(approval) and approval.charge == charge.id {
        notices.is_approved_for(checkout.group.attempts, charge.id, approval.amount)
          and approval.amount == charge.amount
      }
    }
  }
}

// Events can arrive in any order, and again with the same or a later time, and every checkout stays
// the same: its verdict, its charges, its refunds and its receipts.
pub proof fn repeats_and_order_change_nothing(a: Journal, b: Journal, window: Duration) {
  require journal.differ_in_repeats(a.heard, b.heard)
  claim identical(review_all(a.timeline(), window), review_all(b.timeline(), window))

  journal.repeats_leave_the_timeline(a, b)
}
