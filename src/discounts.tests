// Plays out an order whose attempts name different bills, makes the refunds that are proposed, and
// runs the program again.
import random
import ./events { Event, Id }
import ./runs { only_checkout }
import ./samples { approval, receipt, refund, start, timeout }

// A charge that still holds money, as it really is.
data Held { charge: Id, bill: Int, amount: Int, went_through: Bool }

type Order { reported: List<Event> = [], held: List<Held> = [] }

// Most attempts are for all or half of a bill. Some are charged twice, or were refunded in part or
// in whole.
fn Order.add_attempt(edit self, edit rng: random.Rng, number: Int) {
  id: Id = "a{number}"
  second = number * 60
  went_through = rng.below(2) == 0
  bill = (if went_through { [90, 90, 50, 100] } else { [100, 100, 90, 110] })[rng.below(4)]
  amount = [bill, bill, bill / 2, bill / 2, 10][rng.below(5)]
  @reported.push(start(second, id, amount, bill, "7"))
  if not went_through { @reported.push(timeout(second + 30, id)) }
  @reported.push(receipt(second + 31, id, if went_through { :approved } else { :declined }, amount))

  for repeat in 0..[1, 1, 1, 1, 2][rng.below(5)] {
    charge: Id = "c{id} {repeat}"
    @reported.push(approval(second + 900, id, amount, charge))
    returned = [0, 0, 0, 0, 0, 5, amount][rng.below(7)]
    if returned > 0 {
      @reported.push(refund(second + 999, id, returned, "earlier", charge))
    }

    if returned < amount {
      @held.push(Held { charge, bill, amount: amount - returned, went_through })
    }
  }
}

test "a lower bill that was settled is kept, and its refunds are the last" (seed: u32) {
  var rng = random.new(seed)
  for _ in 0..30 {
    var order = Order {}
    for number in 0..1 + rng.below(4) { order.add_attempt(edit rng, number) }
    largest = order.held.map(held => held.bill).max() else continue
    checkout = only_checkout(order.reported)

    if order.held.sum(held => held.amount) == largest {
      expect checkout.verdict is :once | :split
      continue
    }

    meant = order.held.filter(held => held.went_through)
    paid = meant.sum(held => held.amount)
    if not (0 < paid < largest and meant.all(held => held.bill == paid)) {
      expect checkout.bill == largest
      continue
    }

    expect (checkout.bill, checkout.verdict) == (paid, :twice)
    expect checkout.refunds.map(proposal => "{proposal.charge.id}: {proposal.amount}").sorted()
      == order.held
        .filter(held => not held.went_through)
        .map(held => "{held.charge}: {held.amount}")

    made = checkout.refunds.map(proposal => {
      refund(90_000, proposal.charge.attempt, proposal.amount, "made", proposal.charge.id)
    })

    again = only_checkout(order.reported + made)
    expect (again.bill, again.kept(), again.to_refund()) == (paid, paid, 0)
    expect again.verdict is :once | :split
  }
}
