// Proposes which charges to refund when a customer paid more than the bill.
part proofs/refunds

import ./charges { Charge }
import ./events { Id }
import ./money { Amount, Centavos }
import ./totals { gone_through, held }

pub data Proposal { charge: Charge, amount: Amount } where amount <= charge.kept()

// Whether the charge holds nothing once these refunds are made.
pub spec fn is_emptied(charge: Charge, proposals: [Proposal]) -> Bool {
  charge.kept() == 0 or any proposal in proposals {
    proposal.charge == charge and proposal.amount == charge.kept()
  }
}

pub fn propose(charged: [Charge], bill: Amount) -> List<Proposal> {
  claim result.sum(proposal => proposal.amount) == max(held(charged) - bill, 0)
  claim if held(charged) <= bill { result.is_empty() }
  claim every proposal in result { charged.has(proposal.charge) }
  claim if charged.all_distinct(charge => charge.id) {
    result.all_distinct(proposal => proposal.charge.id)
  }

  claim if gone_through(charged) >= bill {
    every charge in charged {
      if charge.looked_failed() { is_emptied(charge, result) }
    }
  }

  claim if gone_through(charged) == bill {
    every proposal in result {
      proposal.charge.looked_failed() and proposal.amount == proposal.charge.kept()
    }
  }

  claim (every charge in charged {
    if charge.look == :reversed_on_receipts { is_emptied(charge, result) }
  }) or every proposal in result { proposal.charge.look == :reversed_on_receipts }

  excess = Amount.of(charges.total_held(charged) - bill) else return []
  var plan = Plan(by_preference(charged, bill), excess)

  // 1. Charges that were reversed on their receipts go back before any other.
  plan.refund(charge => charge.look == :reversed_on_receipts)

  // 2. If the charges that didn't look failed cover the bill, all the others go back.
  if charges.total_gone_through(charged) >= bill { plan.refund(charge => charge.looked_failed()) }
  proof covered_bill_empties_the_failed(plan, charged, bill)

  // 3. Any further refund is chosen among the rest, keeping a split that adds up to the bill.
  spared = parts_to_keep(charged, bill)
  plan.refund(charge => not spared.has(charge.id))

  proof nothing_is_left_over(plan, charged, bill, spared)
  plan.proposals()
}

// Orders the charges within each of `propose`'s steps. A charge for the whole bill goes before a
// part, so that a split bill is left whole. Next comes one that looked failed, since the customer
// holds no receipt for it, and then the latest.
//
// The report and the JSON also list a checkout's refunds in this order, whichever step chose them.
fn by_preference(charged: [Charge], bill: Amount) -> List<Charge> {
  claim is_permutation(result, charged)

  charged.reversed().sorted_by(charge => (charge.kept() < bill, not charge.looked_failed()))
}

// The parts of a split that went through, if they add up to the bill, since they may be different
// people's. If one attempt was charged the same amount again, only the first of those is a part.
fn parts_to_keep(charged: [Charge], bill: Amount) -> Set<Id> {
  claim held_by(result, charged) <= bill

  var parts = Set<Id>(), seen = Set<(Id, Centavos)>()
  for charge in charged {
    if charge.kept() >= bill or charge.looked_failed() { continue }
    if seen.add((charge.attempt, charge.kept())) { parts.add(charge.id) }
  }

  paid = charged.sum(charge => if parts.has(charge.id) { charge.kept() } else { 0 })
  if paid == bill { parts } else { Set() }
}

// What a charge gives back in the plan so far.
data Share { charge: Charge, amount: Centavos } where amount <= charge.kept()

fn Share.room(self) -> Centavos { @charge.kept() - @amount }

// The refunds while they're being chosen. `excess` is what's still over the bill.
data Plan { shares: List<Share>, excess: Centavos }

fn Plan.new(take preferred: List<Charge>, excess: Amount) -> Plan {
  claim result.charges() == old preferred and result.excess == excess and result.refunded() == 0
  claim every share in result.shares { share.amount == 0 }

  var shares = List<Share>()
  for charge in take preferred { shares.push(Share { charge, amount: 0 }) }
  Plan { shares, excess }
}

fn Plan.add(edit self, at: Size, amount: Centavos) {
  @shares[at].amount += amount
  @excess -= amount
}

// Refunds as much of the excess as the eligible charges hold, favoring the first ones. It refunds
// whole charges where it can, since those are the easiest to explain to a customer.
fn Plan.refund(edit self, is_eligible: fn(Charge) -> Bool) {
  claim @follows(old self, is_eligible)
  claim @excess == 0 or every share in @shares {
    if is_eligible(share.charge) { share.room() == 0 }
  }

  exact = @shares.find_where(share => is_eligible(share.charge) and share.room() == @excess)
  if exact is some(at) { return @add(at, @excess) }

  for at in 0..@shares.size {
    invariant @follows(old self, is_eligible)

    room = @shares[at].room()
    if is_eligible(@shares[at].charge) and room <= @excess { @add(at, room) }
  }

  // What's left is less than any charge that was passed over, so this takes it from the first.
  for at in 0..@shares.size {
    invariant @follows(old self, is_eligible)
    invariant @excess == 0 or every share in @shares[..at] {
      if is_eligible(share.charge) { share.room() == 0 }
    }

    if is_eligible(@shares[at].charge) { @add(at, min(@shares[at].room(), @excess)) }
  }
}

// A proposal for each charge that gives something back.
fn Plan.proposals(self) -> List<Proposal> {
  proved require @excess == 0
  claim result.sum(proposal => proposal.amount) == @refunded()
  claim every proposal in result {
    any share in @shares {
      proposal.charge == share.charge and proposal.amount == share.amount
    }
  }

  claim every share in @shares {
    if share.room() == 0 { is_emptied(share.charge, result) }
  }

  claim if @charges().all_distinct(charge => charge.id) {
    result.all_distinct(proposal => proposal.charge.id)
  }

  @shares.filter_map(share => {
    if share.amount > 0 { Proposal { charge: share.charge, amount: share.amount } } else { none }
  })
}
