// Guesses where a customer may have paid again after a payment that looked failed. It only reads
// checkouts that have been reviewed, so it can't change a verdict, a total or a refund.
import sorted
import ./charges
import ./checkouts { Checkout }
import ./events { Id }
import ./money { Amount }
import ./notices
import ./totals

const longest_wait = 30m
const most_listed = 3

// A checkout that may be a retry. `terminal` is its first attempt's.
pub data Retry { id: Id, terminal: Id, bill: Amount }

// A checkout that was left open, and its possible retries with the closest bill first.
pub data Open { name: Text, retries: List<Retry> }

// It has all that's said of a checkout, since --find can leave the checkout itself out. Open
// checkouts are in the report's order throughout.
pub type Retries {
  pub readonly by_open: Map<Id, Open> = Map(),
  opens_by_retry: Map<Id, List<Id>> = Map(),
}

// The checkouts that this one may have been retried as.
pub fn Retries.after(self, checkout: Checkout) -> List<Id> {
  open = @by_open.get(checkout.id()) else return []
  open.retries.map(retry => retry.id)
}

// The checkouts that this one may be a retry of.
pub fn Retries.before(self, checkout: Checkout) -> List<Id> {
  @opens_by_retry.get(checkout.id()) else []
}

spec fn is_left_open(checkout: Checkout) -> Bool {
  may_hold_failed_money = (any charge in checkout.charges {
    charge.looked_failed() and charge.kept() > 0
  })
    or any attempt in checkout.group.attempts {
      notices.says(attempt.events, :timeout) and not notices.is_answered(attempt)
    }

  checkout.bill is some(bill)
    and totals.gone_through(checkout.charges) < bill
    and may_hold_failed_money
}

spec fn can_be_listed(checkout: Checkout) -> Bool {
  checkout.verdict != :never_charged
    and not any event in checkout.group.attempts[0].events { event.detail is :new_customer(_) }
}

spec fn is_possible_retry(open: Checkout, other: Checkout) -> Bool {
  is_left_open(open)
    and can_be_listed(other)
    and open.group.merchant == other.group.merchant
    and open.group.attempts.last()?.started_at() is some(left_at)
    and other.group.attempts[0].started_at() is some(began_at)
    and 0s < began_at - left_at <= 30m
    and open.bill is some(bill)
    and other.bill is some(other_bill)
    and 9 * bill <= 10 * other_bill <= 11 * bill
}

// What the search needs of a checkout, which is at `place` in the report. `at` is when an open
// one's last attempt started, or a candidate's first.
data Mark { place: Size, merchant: Str, at: Moment, bill: Amount }

spec fn marks_open(mark: Mark, checkout: Checkout) -> Bool {
  is_left_open(checkout)
    and checkout.group.merchant == mark.merchant
    and checkout.group.attempts.last()?.started_at() == mark.at
    and checkout.bill == mark.bill
}

spec fn marks_candidate(mark: Mark, checkout: Checkout) -> Bool {
  can_be_listed(checkout)
    and checkout.group.merchant == mark.merchant
    and checkout.group.attempts[0].started_at() == mark.at
    and checkout.bill == mark.bill
}

fn as_open(checkout: Checkout, place: Size) -> Mark? {
  claim if result is some(mark) { mark.place == place and marks_open(mark, checkout) }

  bill = try checkout.bill
  may_hold_failed_money = checkout.charges.any(
    charge => charge.looked_failed() and charge.kept() > 0
  ) or checkout.group.attempts.any(attempt => attempt.has(:timeout) and not attempt.is_answered())
  if charges.total_gone_through(checkout.charges) >= bill or not may_hold_failed_money {
    return none
  }

  at = try checkout.group.attempts.last()?.started_at()
  Mark { place, merchant: try checkout.group.merchant, at, bill }
}

fn as_candidate(checkout: Checkout, place: Size) -> Mark? {
  claim if result is some(mark) { mark.place == place and marks_candidate(mark, checkout) }

  first = checkout.group.attempts[0]
  if checkout.verdict == :never_charged or first.is_ruled_new() { return none }

  at = try first.started_at()
  Mark { place, merchant: try checkout.group.merchant, at, bill: try checkout.bill }
}

fn bill_gap(open: Mark, candidate: Mark) -> Int { (candidate.bill - open.bill).abs() }

fn fits(open: Mark, candidate: Mark) -> Bool {
  open.merchant == candidate.merchant
    and 0s < candidate.at - open.at <= longest_wait
    and bill_gap(open, candidate) <= open.bill / 10
}

// The places of the candidates that are listed for `open`, out of those that are `nearest`.
fn choose(open: Mark, nearest: [Mark]) -> List<Size> {
  claim result.size <= 3
  claim every place in result {
    any candidate in nearest { candidate.place == place and fits(open, candidate) }
  }

  var fitting = nearest.filter(candidate => fits(open, candidate))
  fitting.sort_by(candidate => (bill_gap(open, candidate), candidate.place))
  fitting.first_items(most_listed).map(candidate => candidate.place)
}

// Holds the candidates from `from` up to `to`, in order of their bills. At a busy merchant, there
// are too many in half an hour to try each one against each open checkout.
//
// A key is a bill and a candidate's index. `falling` has the bills negated, so that in either
// direction the earliest candidate comes first among those with one bill.
type Window {
  from: Size = 0,
  to: Size = 0,
  rising: sorted.SortedSet<(Int, Size)> = sorted.SortedSet.new(),
  falling: sorted.SortedSet<(Int, Size)> = sorted.SortedSet.new(),
}

fn Mark.key(self) -> (Str, Moment) { (@merchant, @at) }

// Moves on to the candidates that began in time to be retries of `open`.
fn Window.slide(edit self, candidates: [Mark], open: Mark) {
  while candidates.get(@to) is some(next)
      and next.key() <= (open.merchant, open.at + longest_wait) {
    _ = @rising.add((next.bill, @to))
    _ = @falling.add((-next.bill, @to))
    @to += 1
  }

  while candidates.get(@from) is some(past) and past.key() <= open.key() {
    _ = @rising.remove((past.bill, @from))
    _ = @falling.remove((-past.bill, @from))
    @from += 1
  }
}

fn first_few(take keys: sorted.Members<(Int, Size)>) -> List<Size> {
  var indexes = List<Size>()
  while indexes.size < most_listed and keys.next() is some((_, index)) { indexes.push(index) }
  indexes
}

// The indexes of the few candidates on each side of `bill` that are closest to it.
fn Window.nearest(self, bill: Amount) -> List<Size> {
  first_few(@rising.iter().at_least((bill, 0))) + first_few(@falling.iter().at_least((1 - bill, 0)))
}

// For each checkout, the places of its possible retries. `reviewed` is in the report's order.
fn search(reviewed: [Checkout]) -> List<List<Size>> {
  claim result.size == reviewed.size
  claim every place, listed in result {
    listed.size <= 3 and every other in listed {
      other < reviewed.size and is_possible_retry(reviewed[place], reviewed[other])
    }
  }

  var opens = List<Mark>(), candidates = List<Mark>()
  for place, checkout in reviewed {
    invariant every mark in opens {
      mark.place < reviewed.size and marks_open(mark, reviewed[mark.place])
    }

    invariant every mark in candidates {
      mark.place < reviewed.size and marks_candidate(mark, reviewed[mark.place])
    }

    if as_open(checkout, place) is some(mark) { opens.push(mark) }
    if as_candidate(checkout, place) is some(mark) { candidates.push(mark) }
  }

  opens.sort_by(mark => mark.key())
  candidates.sort_by(mark => mark.key())
  var window = Window {}, listed = List.filled(reviewed.size, List<Size>())
  for open in opens {
    invariant every place, others in listed {
      others.size <= 3 and every other in others {
        other < reviewed.size and is_possible_retry(reviewed[place], reviewed[other])
      }
    }

    window.slide(candidates, open)
    listed[open.place] = choose(open, window.nearest(open.bill).map(index => candidates[index]))
  }

  listed
}

// `reviewed` is every checkout, in the report's order.
pub fn find(reviewed: [Checkout]) -> Retries {
  var possible = Retries {}
  for place, others in search(reviewed) {
    if others.is_empty() { continue }
    open = reviewed[place]
    retries = others.map(other => Retry {
      id: reviewed[other].id(),
      terminal: reviewed[other].group.attempts[0].start()?.terminal
        else panic("a candidate has started"),
      bill: reviewed[other].bill else panic("a candidate has a bill"),
    })

    for retry in retries {
      possible.opens_by_retry.get_or_insert(retry.id, []).push(open.id())
    }

    possible.by_open[open.id()] = Open { name: open.name(), retries }
  }

  possible
}
