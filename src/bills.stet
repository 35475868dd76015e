// Chooses a checkout's bill, since its attempts can name different ones.
import ./attempts { Attempt }
import ./charges { Charge }
import ./events { Id }
import ./money { Amount }
import ./totals { gone_through, held }

// Returns none until a terminal has reported one of the attempts.
pub fn choose(tried: [Attempt], charged: [Charge]) -> Amount? {
  proved require every charge in charged {
    any attempt in tried { attempt.id == charge.attempt }
  }

  claim if is_discounted(tried, charged) {
    result == gone_through(charged)
  } else {
    is_largest_bill(result, tried, charged)
  }

  claim if are_toward(held(charged), tried, charged) and held(charged) > 0 {
    result == held(charged)
  }

  largest = largest_bill(tried, charged)
  discounted_bill(tried, charged, largest) else largest
}

fn paying_attempts(charged: [Charge]) -> Set<Id> {
  claim every id: Id {
    result.has(id) == any charge in charged { charge.attempt == id and charge.kept() > 0 }
  }

  Set.of(charged.filter(charge => charge.kept() > 0).map(charge => charge.attempt))
}

// Attempts for one order can name different bills, as when Pix earns a discount. Taking the largest
// errs toward not calling a payment a duplicate. A bill that nothing was paid toward gives way.
fn largest_bill(tried: [Attempt], charged: [Charge]) -> Amount? {
  claim is_largest_bill(result, tried, charged)

  paying = paying_attempts(charged)
  prove every attempt in tried {
    is_paying(attempt, charged) == (paying.has(attempt.id) and attempt.start() is not none)
  }

  paid_bills =
    tried.filter_map(attempt => if paying.has(attempt.id) { attempt.start()?.bill } else { none })

  paid_bills.max() else tried.filter_map(attempt => attempt.start()?.bill).max()
}

// The bill that the charges that went through have settled, if it's lower than `largest`. There's
// none if all the charges together hold just `largest`.
fn discounted_bill(tried: [Attempt], charged: [Charge], largest: Amount?) -> Amount? {
  proved require is_largest_bill(largest, tried, charged)
  proved require every charge in charged {
    any attempt in tried { attempt.id == charge.attempt }
  }

  claim (result is not none) == is_discounted(tried, charged)
  claim result is none or result == gone_through(charged)

  full_price = try largest
  paid = try Amount.of(charges.total_gone_through(charged))
  if paid >= full_price or charges.total_held(charged) == full_price { return none }

  meant = charged.filter(charge => not charge.looked_failed())
  paying = paying_attempts(meant)
  is_settled = tried.all(attempt => not paying.has(attempt.id) or attempt.start()?.bill == paid)
  prove is_settled == are_toward(paid, tried, meant)
  prove any charge in meant { charge.kept() > 0 }
  prove if is_settled {
    any attempt in tried { is_paying(attempt, charged) }
  }

  if is_settled { paid } else { none }
}

// The rest of this file defines the terms that claims use.

spec fn is_paying(attempt: Attempt, charged: [Charge]) -> Bool {
  attempt.start() is not none
    and any charge in charged { charge.attempt == attempt.id and charge.kept() > 0 }
}

// Whether each of the charges that holds money is toward this bill.
pub spec fn are_toward(bill: Int, tried: [Attempt], charged: [Charge]) -> Bool {
  every attempt in tried {
    if any charge in charged { charge.attempt == attempt.id and charge.kept() > 0 } {
      attempt.start() is some(start) and start.bill == bill
    }
  }
}

// Whether the charges that went through hold just the bill that they're all toward, while other
// money is held toward a larger one.
pub spec fn settles_lower_bill(tried: [Attempt], charged: [Charge]) -> Bool {
  paid = gone_through(charged)
  paid > 0
    and are_toward(paid, tried, charged.filter(charge => not charge.looked_failed()))
    and any attempt in tried {
      is_paying(attempt, charged) and attempt.start() is some(start) and start.bill > paid
    }
}

// Charges that together hold just the largest bill are a split of it, and not a discount.
pub spec fn is_discounted(tried: [Attempt], charged: [Charge]) -> Bool {
  settles_lower_bill(tried, charged) and not is_largest_bill(held(charged), tried, charged)
}

pub spec fn is_largest_bill(bill: Int?, tried: [Attempt], charged: [Charge]) -> Bool {
  opaque
  amount = bill else return every attempt in tried { attempt.start() is none }
  is_unpaid = not any attempt in tried { is_paying(attempt, charged) }
  (any attempt in tried {
    (is_unpaid or is_paying(attempt, charged)) and attempt.start()?.bill == amount
  })
    and every attempt in tried {
      if (is_unpaid or is_paying(attempt, charged)) and attempt.start() is some(start) {
        start.bill <= amount
      }
    }
}
