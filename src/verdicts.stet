// How a checkout ended, as far as the evidence goes.
import ./money { Amount, Centavos }

pub table Verdict | title: Str {
  twice           | "charged twice"
  overpaid        | "charged more than the bill"
  unresolved      | "unresolved"
  short           | "charged less than the bill"
  never_charged   | "never charged"
  split           | "charged once, as a split bill"
  once            | "charged once"
}

// `kept` is what each charge still holds. `is_waiting` says that an attempt is still waited for,
// which one whose cancel counts as a decline isn't.
pub fn decide(bill: Amount, kept: [Centavos], is_waiting: Bool) -> Verdict {
  claim (result is :twice | :overpaid) == (kept.sum() > bill)
  claim (result == :unresolved) == (is_waiting and kept.sum() <= bill)
  claim (result == :never_charged) == (not is_waiting and kept.sum() == 0)
  claim (result is :once | :split) == (not is_waiting and kept.sum() == bill)
  claim (result == :twice) == any amount in kept { amount > 0 and kept.sum() - amount >= bill }
  claim if result is :once | :split { (result == :once) == kept.has(bill) }
  claim if result == :once { kept.count(amount => amount > 0) == 1 }
  claim if result == :split { kept.count(amount => amount > 0) > 1 }

  total = kept.sum()
  if total > bill {
    // It's a second payment only if the bill would be covered without it. A tip isn't one.
    has_spare = kept.any(amount => 0 < amount <= total - bill)
    return if has_spare { :twice } else { :overpaid }
  }

  if is_waiting { return :unresolved }
  if total == 0 { return :never_charged }
  if total < bill { return :short }
  if kept.count(amount => amount > 0) == 1 { :once } else { :split }
}

test decide {
  100, [], false           => :never_charged
  100, [0], false          => :never_charged
  100, [0, 100], false     => :once
  100, [60, 40], false     => :split
  100, [50, 50], false     => :split
  100, [33, 33, 33], false => :short
  100, [100, 100], false   => :twice
  100, [50, 50, 50], false => :twice
  100, [110], false        => :overpaid
  100, [0, 60, 60], false  => :overpaid
  100, [], true            => :unresolved
  100, [100], true         => :unresolved
  100, [100, 100], true    => :twice
}
