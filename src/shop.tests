// Plays out a queue of customers at one terminal, keeping track of what really happens to their
// money. Every bill is the same, which makes them as hard as possible to tell apart. The program
// then has to recover the truth from the events alone.
import random
import ./checkouts
import ./events { Event, Id }
import ./runs { reviewed }
import ./samples { approval, cancel, decline, receipt, reversal, start, timeout }
import ./verdicts { Verdict }

const bill = 100

// Each part is paid by a different person.
table Plan   | parts: List<Int> {
  whole      | [100]
  halves     | [50, 50]
  uneven     | [33, 33, 34]
  quarters   | [25, 25, 50]
  with_tip   | [110]
  rounded_up | [34, 34, 34]
  last_tips  | [50, 55]
}

// The ways that an attempt can look failed. All but the first four begin with a timeout.
type Mishap =
  | declined
  | canceled
  | canceled_but_charged
  | reversed_on_receipt_only
  | declined_late
  | approved_late
  | approved_and_reversed
  | never_answered
  | canceled_after_timeout

data FailedTry { mishap: Mishap, part: u8, prints_receipt: Bool }

// The ways that an attempt can end with a receipt that says approved.
type Ending = smooth | approved_after_timeout | charged_twice

// `false_starts` are someone else's tries at `first_plan`, before the bill is paid by `plan`.
// `endings` has one for each part.
data Customer {
  first_plan: Plan,
  false_starts: List<FailedTry>,
  plan: Plan,
  tries: List<FailedTry>,
  endings: [Ending; 3],
  names_order: Bool,
  gives_up: Bool,
} where tries.size <= 5 and false_starts.size <= 3

data Truth {
  attempts: List<Id> = [],
  payers: Map<Id, Int> = Map(),  // which part each attempt was for, or -1 for a false start
  charges: List<Int> = [],
  gone_through: Int = 0,      // what's held by the charges that didn't look failed
  is_all_whole: Bool = true,  // whether each attempt was for exactly the bill
  gave_up: Bool = false,
  is_waiting: Bool = false,
  wrong_receipts: Int = 0,
}

type Shop { now: Int = 0, reported: List<Event> = [] }

fn Shop.begin(edit self, edit truth: Truth, payer: Int, amount: Int, order: Id?) -> Id {
  @now += 60
  id: Id = "A{@now}"
  truth.attempts.push(id)
  truth.payers[id] = payer
  if amount != bill { truth.is_all_whole = false }
  @reported.push(start(@now, id, amount, bill, order))
  id
}

fn Shop.go_wrong(edit self, edit truth: Truth, id: Id, amount: Int, tried: FailedTry) {
  late = @now + 5000
  @reported.push(match tried.mishap {
    :declined => decline(@now + 2, id)
    :canceled | :canceled_but_charged => cancel(@now + 15, id)
    :reversed_on_receipt_only => receipt(@now + 20, id, :reversed, amount)
    else => timeout(@now + 30, id)
  })

  if tried.prints_receipt {
    @reported.push(
      if tried.mishap == :reversed_on_receipt_only {
        receipt(@now + 3, id, :approved, amount)
      } else {
        receipt(@now + 31, id, :declined, amount)
      }
    )
  }

  match tried.mishap {
    :declined | :canceled => {}
    :declined_late => @reported.push(decline(late, id))
    :approved_late | :canceled_but_charged => {
      @reported.push(approval(late, id, amount))
      truth.charges.push(amount)
      if tried.prints_receipt { truth.wrong_receipts += 1 }
    }
    :reversed_on_receipt_only => {
      @reported.push(approval(@now + 2, id, amount))
      truth.charges.push(amount)
      truth.wrong_receipts += 1
    }
    :approved_and_reversed =>
      @reported.extend([reversal(@now + 35, id), approval(late, id, amount)])
    :never_answered => truth.is_waiting = true
    :canceled_after_timeout => {
      @reported.push(cancel(@now + 35, id))
      truth.is_waiting = true
    }
  }
}

fn Shop.go_through(edit self, edit truth: Truth, id: Id, amount: Int, ending: Ending) {
  answered = if ending == :approved_after_timeout { @now + 32 } else { @now + 2 }
  @reported.extend([approval(answered, id, amount), receipt(answered + 1, id, :approved, amount)])
  truth.charges.push(amount)
  truth.gone_through += amount
  match ending {
    :smooth => {}
    :approved_after_timeout => @reported.push(timeout(@now + 30, id))
    :charged_twice => {
      @reported.push(approval(@now + 5000, id, amount, "c{id} again"))
      truth.charges.push(amount)
      truth.gone_through += amount
    }
  }
}

fn Shop.serve(edit self, customer: Customer) -> Truth {
  var truth = Truth {}
  order: Id? = if customer.names_order { "order {@now}" } else { none }
  for tried in customer.false_starts {
    amount = customer.first_plan.parts[Int(tried.part) % customer.first_plan.parts.size]
    id = @begin(edit truth, -1, amount, order)
    @go_wrong(edit truth, id, amount, tried)
  }

  parts = customer.plan.parts
  for index, amount in parts {
    for tried in customer.tries {
      if Int(tried.part) % parts.size != index { continue }
      id = @begin(edit truth, index, amount, order)
      @go_wrong(edit truth, id, amount, tried)
    }

    // Nothing could tell a retry from a customer who came straight after one who gave up.
    if customer.gives_up and index == parts.size - 1 and not truth.attempts.is_empty() {
      @now += 300
      truth.gave_up = true
      break
    }

    id = @begin(edit truth, index, amount, order)
    @go_through(edit truth, id, amount, customer.endings[index])
  }

  truth
}

fn has_to_wait(truth: Truth) -> Bool {
  truth.is_waiting and not truth.is_all_whole and truth.gone_through != bill
}

fn verdict_for(truth: Truth) -> Verdict {
  paid = truth.charges.sum()
  if paid > bill and not has_to_wait(truth) {
    return if truth.charges.any(charge => paid - charge >= bill) { :twice } else { :overpaid }
  }

  if truth.is_waiting { return :unresolved }
  if paid == 0 { return :never_charged }
  if paid < bill { return :short }
  if truth.charges.size == 1 { :once } else { :split }
}

// What one person is left paying once the refunds are made.
fn left_paying(checkout: checkouts.Checkout, truth: Truth, payer: Int) -> Int {
  charged = checkout.charges.filter(charge => truth.payers[charge.attempt] == payer)
  refunds = checkout.refunds.filter(refund => truth.payers[refund.charge.attempt] == payer)
  charged.sum(charge => charge.kept()) - refunds.sum(refund => refund.amount)
}

test "each customer's checkout is recovered from late and repeated events" (
  customers: List<Customer>,
  seed: u32,
) {
  var shop = Shop {}, truths = List<Truth>()
  for customer in customers { truths.push(shop.serve(customer)) }

  var rng = random.new(seed), delivered = copy shop.reported
  for event in shop.reported {
    if rng.below(2) == 0 { delivered.push(Event { ..event, at: event.at + 1h }) }
  }

  rng.shuffle(edit delivered)
  found = reviewed(delivered)
  expect found.map(checkout => checkout.group.attempts.map(attempt => attempt.id))
    == truths.map(truth => truth.attempts)
  for index, truth in truths {
    checkout = found[index]
    expect checkout.verdict == verdict_for(truth)
    expect checkout.kept() == truth.charges.sum()
    expect checkout.to_refund()
      == if has_to_wait(truth) { 0 } else { max(truth.charges.sum() - bill, 0) }
    expect checkout.receipts.count(finding => finding.problem != :unconfirmed)
      == truth.wrong_receipts

    if has_to_wait(truth) { continue }

    // Events don't name the payer. If the last one gives up, their tries could be anyone's.
    // Nor can each pay their own part if a split comes to more than the bill.
    parts = customers[index].plan.parts
    if truth.gave_up or (parts.size > 1 and parts.sum() > bill) { continue }
    for payer, part in parts {
      expect left_paying(checkout, truth, payer) == min(part, bill)
    }
  }
}
