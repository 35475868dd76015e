// Proposes which charges to refund when a customer paid more than the bill.
import ./charges { Charge }
import ./events { Id }
import ./money { Amount, Centavos }
import ./totals { gone_through, held }

pub data Proposal { charge: Charge, amount: Amount } where amount <= charge.kept()

// Whether the charge holds nothing once these refunds are made.
pub spec fn is_emptied(charge: Charge, proposals: [Proposal]) -> Bool {
  charge.kept() == 0 or any proposal in proposals {
    proposal.charge == charge and proposal.amount == charge.kept()
  }
}

// Spreads `excess` over charges that hold `kept`, favoring the first ones. It refunds whole charges
// where it can, since those are the easiest to explain to a customer.
fn share_out(kept: [Centavos], excess: Centavos) -> List<Centavos> {
  require excess <= kept.sum()
  claim result.size == kept.size and result.sum() == excess
  claim every at, share in result { share <= kept[at] }

  var shares = List<Centavos>.filled(kept.size, 0)
  if kept.find(excess) is some(at) {
    shares[at] = excess
    return shares
  }

  var left: Int = excess
  for at, amount in kept {
    if amount <= left {
      shares[at] = amount
      left -= amount
    }
  }

  // What's left is less than any charge that was passed over, so this takes it from the first.
  for at, amount in kept {
    invariant left >= 0 and shares.sum() + left == excess
    invariant left == 0 or shares[..at].sum() == kept[..at].sum()

    part = min(left, amount - shares[at])
    shares[at] += part
    left -= part
  }

  shares
}

// Spreads `excess` over what each charge can give `first`, and only then over what it can give
// `second`.
fn share_in_turn(first: [Centavos], second: [Centavos], excess: Amount) -> List<Centavos> {
  require first.size == second.size
  claim result.size == first.size and result.sum() == excess
  claim if excess >= first.sum() {
    every at, share in result { share >= first[at] }
  }

  claim if excess <= first.sum() {
    every at, share in result { share <= first[at] }
  }

  from_first = min(excess, first.sum())
  var shares = share_out(first, from_first)
  for at, share in share_out(second, excess - from_first) { shares[at] += share }
  shares
}

// Orders charges by how readily they're refunded. A charge for the whole bill goes before a part,
// so that a split bill is left whole. Next comes one that looked failed, since the customer holds
// no receipt for it, and then the latest.
fn by_preference(charged: [Charge], bill: Amount) -> List<Charge> {
  claim is_permutation(result, charged)

  charged.reversed().sorted_by(charge => (charge.kept() < bill, not charge.looked_failed()))
}

// The parts of a split bill that went through at the terminal. If one attempt was charged the same
// amount again, only the first of those was meant.
fn deliberate_parts(charged: [Charge], bill: Amount) -> Set<Id> {
  var parts = Set<Id>(), seen = Set<(Id, Centavos)>()
  for charge in charged {
    if charge.kept() >= bill or charge.looked_failed() { continue }
    if seen.add((charge.attempt, charge.kept())) { parts.add(charge.id) }
  }

  parts
}

// Whether the charge is refunded ahead of the rest. `is_covered` says that the charges that didn't
// look failed hold at least the bill.
fn goes_first(charge: Charge, is_covered: Bool) -> Bool {
  charge.look == :reversed_on_receipts or (is_covered and charge.looked_failed())
}

// A proposal for each charge that has a share.
fn with_shares(charged: [Charge], shares: [Centavos]) -> List<Proposal> {
  require charged.size == shares.size
  claim result.sum(proposal => proposal.amount) == shares.sum()
  claim every proposal in result {
    any at, charge in charged { proposal.charge == charge and proposal.amount == shares[at] }
  }

  claim every at, charge in charged {
    if shares[at] >= charge.kept() { is_emptied(charge, result) }
  }

  claim if charged.all_distinct(charge => charge.id) {
    result.all_distinct(proposal => proposal.charge.id)
  }

  var proposals = List<Proposal>()
  for at, share in shares {
    invariant every proposal in proposals {
      any i in 0..at {
        proposal.charge == charged[i] and proposal.amount == shares[i]
      }
    }

    if share > 0 {
      proposals.push(Proposal { charge: charged[at], amount: share })
    }
  }

  proposals
}

// Gives the prover the sum of the first round, when the bill is covered.
proof fn failed_is_the_rest(preferred: [Charge], charged: [Charge]) {
  require is_permutation(preferred, charged)
  claim preferred.sum(charge => if charge.looked_failed() { charge.kept() } else { 0 })
    == held(charged) - gone_through(charged)
}

pub fn propose(charged: [Charge], bill: Amount) -> List<Proposal> {
  claim result.sum(proposal => proposal.amount) == max(held(charged) - bill, 0)
  claim if held(charged) <= bill { result.is_empty() }
  claim every proposal in result { charged.has(proposal.charge) }
  claim if charged.all_distinct(charge => charge.id) {
    result.all_distinct(proposal => proposal.charge.id)
  }

  claim if gone_through(charged) >= bill {
    every charge in charged {
      if charge.looked_failed() { is_emptied(charge, result) }
    }
  }

  claim if gone_through(charged) == bill {
    every proposal in result {
      proposal.charge.looked_failed() and proposal.amount == proposal.charge.kept()
    }
  }

  claim (every charge in charged {
    if charge.look == :reversed_on_receipts { is_emptied(charge, result) }
  }) or every proposal in result { proposal.charge.look == :reversed_on_receipts }

  excess = Amount.of(charges.total_held(charged) - bill) else return []
  is_covered = charges.total_gone_through(charged) >= bill

  // The parts may be different people's, so if they pay the bill, everything else goes back.
  parts = deliberate_parts(charged, bill)
  is_split = charged.filter(charge => parts.has(charge.id)).sum(charge => charge.kept()) == bill

  // What each charge can give back in the first round, and in the second.
  preferred = by_preference(charged, bill)
  first: List<Centavos> =
    preferred.map(charge => if goes_first(charge, is_covered) { charge.kept() } else { 0 })
  second: List<Centavos> = preferred.map(charge => {
    is_spared = is_split and parts.has(charge.id)
    if goes_first(charge, is_covered) or is_spared { 0 } else { charge.kept() }
  })

  proof failed_is_the_rest(preferred, charged)
  prove if is_covered {
    first.sum() == preferred.sum(charge => if charge.looked_failed() { charge.kept() } else { 0 })
  }

  shares = share_in_turn(first, second, excess)

  // Without this step, the proof takes a long search.
  prove every at, charge in preferred {
    if is_covered and charge.looked_failed() { shares[at] >= charge.kept() }
  }

  with_shares(preferred, shares)
}
