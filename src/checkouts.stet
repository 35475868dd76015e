// Puts together what was decided about each checkout.
part proofs/checkouts

import ./attempts { Attempt }
import ./bills
import ./charges { Charge }
import ./events { Event, Id, Receipt }
import ./grouping { Group }
import ./journal { Journal }
import ./money { Amount, Centavos }
import ./notices
import ./promises
import ./questions { Question, Reason }
import ./receipts { Finding }
import ./refunds { Proposal }
import ./totals { gone_through, held }
import ./verdicts { Verdict }
import ./waiting

pub type Checkout {
  pub readonly group: Group,
  pub readonly is_far_apart: Bool,  // kept here, since each of the refunds asks for it
  pub readonly bill: Amount?,       // none until a terminal reports the attempt
  pub readonly charges: List<Charge>,
  pub readonly questions: List<Question>,
  pub readonly verdict: Verdict,
  pub readonly refunds: List<Proposal>,
  pub readonly receipts: List<Finding>,
}
  // ATTEMPTS
  claim not @group.attempts.is_empty()
  claim @is_far_apart == grouping.has_long_gap(@group)
  // No ruling that two attempts were one customer's is passed over. Either they're both here, or
  // there's no verdict and no refund.
  claim every attempt in @group.attempts {
    every event in attempt.events {
      if event.detail is :same_customer(ruling) {
        (any other in @group.attempts { other.id == ruling.other })
          or (@verdict is :unresolved and @refunds.is_empty())
      }
    }
  }

  // CHARGES
  // What a charge holds follows from the notices, and every charge that they name is either counted
  // or questioned.
  claim every charge in @charges { notices.bear_out(@group.attempts, charge) }
  claim every id: Id {
    notices.is_named(@group.attempts, id)
      == (@charges.any(charge => charge.id == id) or questions.is_questioned(@questions, id))
  }
  claim every charge in @charges { not questions.is_questioned(@questions, charge.id) }
  // No charge is counted twice.
  claim @charges.all_distinct(charge => charge.id)

  // QUESTIONS
  // Every question is true, and whatever is missing from an attempt is asked about.
  claim every question in @questions {
    question.reason == :in_two_checkouts
      or notices.conflict(@group.attempts, question.id, question.reason)
      or any attempt in @group.attempts {
        attempt.id == question.id and questions.applies(question.reason, attempt, @group.attempts)
      }
  }
  claim every attempt in @group.attempts {
    every reason: Reason {
      if questions.applies(reason, attempt, @group.attempts) {
        any question in @questions { question.id == attempt.id and question.reason == reason }
      }
    }
  }

  // THE BILL
  // The bill is a lower one that the payments that went through have settled. Failing that, it's
  // the largest that any money is held toward, or with none held, the largest of all.
  claim if bills.is_discounted(@group.attempts, @charges) {
    @bill == gone_through(@charges)
  } else {
    bills.is_largest_bill(@bill, @group.attempts, @charges)
  }

  // THE VERDICT
  // Nobody is told that they paid once, or never, until each attempt is answered or called off.
  claim @verdict is :unresolved | :twice | :overpaid or every attempt in @group.attempts {
    notices.is_called_off(attempt)
      or any event in attempt.events { event.detail is :approval(_) | :decline | :reversal }
  }
  // Only the processor settles a timeout, even on an attempt that was canceled.
  claim @verdict is :unresolved | :twice | :overpaid or every attempt in @group.attempts {
    if notices.says(attempt.events, :timeout) { notices.is_answered(attempt) }
  }
  // A checkout is only left unresolved with a reason.
  claim if @verdict is :unresolved { not @questions.is_empty() }
  // No verdict is given while anything is wrong, other than a missing answer.
  claim if questions.are_blocking(@questions) { @verdict is :unresolved }
  // Otherwise one that's over its bill is flagged, unless it has to wait for an answer. Payments
  // that add up to the bill, or to less, never are.
  claim (@verdict is :twice | :overpaid)
    == (@bill is some(bill)
      and held(@charges) > bill
      and not questions.are_blocking(@questions)
      and not waiting.has_to_wait(@group.attempts, @charges, bill))
  // It's "twice" if the bill would be covered without one of the charges.
  claim if @verdict is :twice | :overpaid and @bill is some(bill) {
    (@verdict is :twice)
      == any charge in @charges { charge.kept() > 0 and held(@charges) - charge.kept() >= bill }
  }
  // What they're told agrees with the money.
  claim if @verdict is :once | :split { @bill == held(@charges) }
  claim if @verdict is :short { @bill is some(bill) and 0 < held(@charges) < bill }
  claim if @verdict is :never_charged { held(@charges) == 0 }
  // It's "once" if a single charge holds money, and "split" if several do.
  claim if @verdict is :once { @charges.count(charge => charge.kept() > 0) == 1 }
  claim if @verdict is :split { @charges.count(charge => charge.kept() > 0) > 1 }

  // REFUNDS
  // The refunds leave exactly the bill paid, and no other checkout has any.
  claim if @verdict is :twice | :overpaid {
    @bill == held(@charges) - @refunds.sum(refund => refund.amount)
  } else {
    @refunds.is_empty()
  }
  // No charge is named in two refunds, and none gives back more than it holds.
  claim @refunds.all_distinct(refund => refund.charge.id)
  claim every refund in @refunds {
    @charges.has(refund.charge) and refund.amount <= refund.charge.kept()
  }
  // Once the payments that went through cover the bill, nobody is left paying for one that didn't.
  claim if @verdict is :twice | :overpaid
      and @bill is some(bill)
      and gone_through(@charges) >= bill {
        every charge in @charges {
          if charge.looked_failed() { refunds.is_emptied(charge, @refunds) }
        }
      }
  // A charge that was reversed on its receipts never passes for a payment that went through, and no
  // other is refunded while it's left holding money.
  claim every charge in @charges {
    if promises.is_charge_reversed_on_receipts(@group.attempts, charge.id) {
      charge.looked_failed()
        and (refunds.is_emptied(charge, @refunds) or every refund in @refunds {
          promises.is_charge_reversed_on_receipts(@group.attempts, refund.charge.id)
        })
    }
  }
  // Once all the money that's held settles the bill that it's toward, nothing more is refunded.
  claim if bills.are_toward(held(@charges), @group.attempts, @charges) { @refunds.is_empty() }

  // RECEIPTS
  // The receipts that are listed are just those that are wrong or can't be confirmed.
  claim every attempt in @group.attempts { promises.are_listed(attempt, @charges, @receipts) }
  claim every finding in @receipts {
    any attempt in @group.attempts { promises.is_due(finding, attempt, @charges) }
  }

// A checkout goes by the id of its first attempt.
pub fn Checkout.id(self) -> Str { @group.attempts[0].id }

// Names it in full, as in "A1 (padaria, order 1042)".
pub fn Checkout.name(self) -> Text {
  merchant = @group.merchant else return @id()
  order = @group.order else return "{@id()} ({merchant})"
  "{@id()} ({merchant}, order {order})"
}

// The events of all its attempts, from first to last.
pub fn Checkout.timeline(self) -> List<Event> {
  var timeline = @group.attempts.flat_map(attempt => attempt.events)
  timeline.sort_with(journal.is_earlier)
  timeline
}

pub fn Checkout.kept(self) -> Centavos {
  claim result == held(@charges)

  charges.total_held(@charges)
}

pub fn Checkout.to_refund(self) -> Centavos {
  claim if @verdict is :twice | :overpaid { @bill == held(@charges) - result } else { result == 0 }

  @refunds.sum(refund => refund.amount)
}

// Whether any of its events names this id.
pub fn Checkout.mentions(self, id: Str) -> Bool {
  @group.attempts.any(attempt => attempt.events.any(event => event.mentions(id)))
}

fn review(take group: Group, contested: Set<Id>) -> Checkout {
  proved require not group.attempts.is_empty()
  claim result.group == old group
  claim every charge in result.charges { not contested.has(charge.id) }
  claim every question in result.questions {
    if question.reason == :in_two_checkouts { contested.has(question.id) }
  }

  ledger = charges.ledger_of(group.attempts, contested)
  charged = ledger.counted()
  asked = questions.about_all(group.attempts) + ledger.questions
  bill = bills.choose(group.attempts, charged)
  is_waiting = waiting.is_any_waiting(group.attempts)

  var verdict = Verdict.unresolved, proposals = List<Proposal>()
  if bill is some(owed)
      and not asked.any(question => question.reason.blocks_refunds)
      and (not is_waiting or waiting.can_refund_early(group.attempts, charged, owed)) {
    verdict = verdicts.decide(owed, charged.map(charge => charge.kept()), is_waiting)
    proposals = refunds.propose(charged, owed)
  }

  findings = receipts.check_all(group.attempts, ledger.charges)
  is_far_apart = group.is_far_apart()
  Checkout {
    group,
    is_far_apart,
    bill,
    charges: charged,
    questions: asked,
    verdict,
    refunds: proposals,
    receipts: findings,
  }
}

pub fn review_all(timeline: [Event], window: Duration) -> List<Checkout> {
  // Every attempt is in exactly one checkout, with all of its events.
  claim every id: Id {
    grouping.places(result.map(checkout => checkout.group), id)
      == if timeline.any(event => event.attempt == id) { 1 } else { 0 }
  }

  claim every checkout in result {
    every attempt in checkout.group.attempts { attempts.is_from(timeline, attempt) }
  }

  // Attempts that a usable `same_customer` names are in one checkout.
  claim grouping.obeys_rulings(result.map(checkout => checkout.group))

  // A charge that's counted in one checkout is neither counted nor named in another.
  claim every i, checkout in result {
    every charge in checkout.charges {
      every j, other in result {
        i == j
          or not (notices.is_named(other.group.attempts, charge.id)
            or other.charges.any(each => each.id == charge.id))
      }
    }
  }

  // And it's only left out for that reason if another checkout does name it.
  claim every i, checkout in result {
    every question in checkout.questions {
      if question.reason == :in_two_checkouts {
        any j, other in result {
          i != j and notices.is_named(other.group.attempts, question.id)
        }
      }
    }
  }

  groups = grouping.group(timeline, window)
  contested = charges.find_contested(groups)
  var reviewed = List<Checkout>()
  for group in take groups { reviewed.push(review(group, contested)) }
  reviewed
}
