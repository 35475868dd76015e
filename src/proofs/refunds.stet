// Follows a plan for refunds from one step to the next.
part of refunds

spec fn Plan.charges(self) -> [Charge] { @shares.map(share => share.charge) }

spec fn Plan.refunded(self) -> Int { @shares.sum(share => share.amount) }

spec fn held_by(ids: Set<Id>, charged: [Charge]) -> Int {
  charged.sum(charge => if ids.has(charge.id) { charge.kept() } else { 0 })
}

// Whether this plan is `earlier` with some more of its excess refunded, on eligible charges alone.
spec fn Plan.follows(self, earlier: Plan, is_eligible: fn(Charge) -> Bool) -> Bool {
  @shares.size == earlier.shares.size
    and @charges() == earlier.charges()
    and @excess <= earlier.excess
    and @refunded() + @excess == earlier.refunded() + earlier.excess
    and every at, share in @shares {
      was = earlier.shares[at]
      share.charge == was.charge
        and share.amount >= was.amount
        and (share.amount == was.amount or (is_eligible(share.charge) and earlier.excess > 0))
    }
}

// After the second step, a covered bill has nothing left on charges that looked failed. If it's
// covered exactly, there's no excess left for the third.
proof fn covered_bill_empties_the_failed(plan: Plan, charged: [Charge], bill: Amount) {
  require is_permutation(plan.charges(), charged)
  require plan.refunded() + plan.excess == held(charged) - bill
  require every share in plan.shares { share.charge.looked_failed() or share.amount == 0 }
  require gone_through(charged) < bill or plan.excess == 0 or every share in plan.shares {
    if share.charge.looked_failed() { share.room() == 0 }
  }

  claim if gone_through(charged) >= bill {
    plan.excess == gone_through(charged) - bill and every share in plan.shares {
      if share.charge.looked_failed() { share.room() == 0 }
    }
  }

  prove held(plan.charges()) == held(charged)
  prove gone_through(plan.charges()) == gone_through(charged)
  prove plan.shares.sum(share => if share.charge.looked_failed() { share.room() } else { 0 })
    == held(plan.charges()) - gone_through(plan.charges()) - plan.refunded()
}

// The third step can always finish, since the parts that it spares hold no more than the bill.
proof fn nothing_is_left_over(plan: Plan, charged: [Charge], bill: Amount, spared: Set<Id>) {
  require is_permutation(plan.charges(), charged), held_by(spared, charged) <= bill
  require plan.refunded() + plan.excess == held(charged) - bill
  require plan.excess == 0
    or every share in plan.shares { spared.has(share.charge.id) or share.room() == 0 }

  claim plan.excess == 0

  prove held(plan.charges()) == held(charged)
  prove plan.excess == 0
    or plan.shares.sum(share => share.room()) <= held_by(spared, plan.charges())
}
