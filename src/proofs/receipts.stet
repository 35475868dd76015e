// Ties an attempt's outcome to the charges that were approved for it.
part of receipts

spec fn sums_up(outcome: Outcome, attempt: Attempt, own: [Charge]) -> Bool {
  (every amount: Int {
    outcome.amounts.has(amount) == any charge in own { charge.amount == amount }
  })
    and (outcome.charged > 0) == (own.size > 0)
    and (outcome.charged > outcome.returned) == (any charge in own { charge.kept() > 0 })
    and outcome.returned == own.sum(charge => charge.returned)
    and outcome.is_reversed
      == (notices.says(attempt.events, :reversal) or any charge in own { charge.is_reversed })
    and outcome.is_declined
      == (notices.says(attempt.events, :decline) or not notices.is_answered(attempt))
}

proof fn something_is_kept(own: [Charge]) {
  claim own.sum(charge => charge.amount) >= own.sum(charge => charge.returned)
  claim (own.sum(charge => charge.amount) > own.sum(charge => charge.returned))
    == any charge in own { charge.kept() > 0 }
}
