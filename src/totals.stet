// What charges hold in all, in the terms that claims use. The sums that run are in charges.stet.
import ./charges { Charge }

pub spec fn held(charged: [Charge]) -> Int { charged.sum(charge => charge.kept()) }

// What's held by the charges that didn't look failed.
pub spec fn gone_through(charged: [Charge]) -> Int {
  held(charged.filter(charge => not charge.looked_failed()))
}
