// Decides which attempts belong to the same checkout.
//
// This goes by what the people at the terminal could see, and not by what was really charged. An
// attempt that timed out still explains the retry after it, even once it's known to be approved.
import ./attempts { Attempt }
import ./events { Event, Id, Receipt, Start }
import ./money { Amount }

// `is_by_timing` says that some attempt was joined to the others without an order to confirm it.
pub data Group {
  merchant: Id? = none,
  order: Id? = none,
  attempts: List<Attempt> = [],
  is_by_timing: Bool = false,
}

// How many times the groups have an attempt with this id.
pub spec fn places(groups: [Group], id: Id) -> Int {
  groups.sum(group => group.attempts.count(attempt => attempt.id == id))
}

// Whether the group has an order, and two attempts in a row that start more than an hour apart.
pub spec fn has_long_gap(found: Group) -> Bool {
  found.order is not none and any at in 1..found.attempts.size {
    found.attempts[at - 1].started_at() is some(earlier)
      and found.attempts[at].started_at() is some(later)
      and later - earlier > 1h
  }
}

// Events can't tell an order's id that was used again from a customer who came back, so a long gap
// doesn't part the attempts, and is only pointed out.
pub fn Group.is_far_apart(self) -> Bool {
  claim result == has_long_gap(self)

  if @order is none { return false }
  for at in 1..@attempts.size {
    earlier = @attempts[at - 1].started_at() else continue
    later = @attempts[at].started_at() else continue
    if later - earlier > 1h { return true }
  }

  false
}

// A group that may still grow. `looks_paid` is the sum of its attempts' `View.looks_paid`.
data Draft { group: Group, looks_paid: Int = 0 }

// How much an attempt seems to have paid so far, and its draft once it has started.
data View { attempt: Attempt, looks_paid: Int, draft: Size? = none }

// Attempts that share no order can only be joined if they share all of this.
data Spot { merchant: Id, terminal: Id, bill: Amount }
data Visit { draft: Size, at: Moment }

type Grouper {
  window: Duration,
  views: Map<Id, View>,
  drafts: List<Draft> = [],
  by_order: Map<(Id, Id), Size> = Map(),  // by merchant and order
  last_visits: Map<Spot, Visit> = Map(),
}
  claim every id, view in @views { view.attempt.id == id }
  // An attempt is in one draft once it has started, and in none until then.
  claim every id: Id {
    @drafts.sum(draft => draft.group.attempts.count(attempt => attempt.id == id))
      == if @views.get(id) is some(view) and view.draft is not none { 1 } else { 0 }
  }
  claim every draft in @drafts {
    every attempt in draft.group.attempts {
      @views.get(attempt.id) is some(view) and view.attempt == attempt
    }
  }
  claim every method {
    every id: Id { @views.get(id)?.attempt == (old @views).get(id)?.attempt }
  }

// What an attempt seems to have paid until a receipt says otherwise. With no sign of trouble it
// seems to have worked, so that two customers who pay the same price aren't taken for one.
fn first_impression(attempt: Attempt) -> Int {
  if attempt.looked_failed() { return 0 }
  approved = attempt.events.filter_map(event => {
    if event.detail is :approval(approval) { approval.amount } else { none }
  })

  if approved.max() is some(amount) { return amount }
  if attempt.has(:decline) or attempt.has(:reversal) { return 0 }
  attempt.start()?.amount else 0
}

fn after_receipt(looked_paid: Int, receipt: Receipt) -> Int {
  match receipt.says {
    :approved => receipt.amount
    :declined => 0
    :reversed => max(looked_paid - receipt.amount, 0)
  }
}

fn Grouper.see_receipt(edit self, id: Id, receipt: Receipt) {
  edit view = @views[id]
  looks_paid = after_receipt(view.looks_paid, receipt)
  if view.draft is some(draft) { @drafts[draft].looks_paid += looks_paid - view.looks_paid }
  view.looks_paid = looks_paid
}

// Whether an attempt can be a retry in a checkout, or the next part of its bill.
fn continues(draft: Draft, start: Start, gap: Duration, window: Duration) -> Bool {
  // Two different orders are never mixed, and nothing is added to a bill that looks paid.
  claim if draft.group.order is not none and start.order is not none { not result }
  claim if draft.looks_paid >= start.bill { not result }

  // While nothing looks paid, a retry is never missed because of its amount.
  claim if draft.looks_paid == 0 and start.order is none and gap <= window { result }

  // After that, a part joins if it's at most a tenth over what looks unpaid, and a whole bill
  // can't.
  claim if draft.looks_paid > 0
      and (draft.group.order is none or start.order is none)
      and gap <= window {
    result
      == (start.amount < start.bill and 10 * start.amount <= 11 * (start.bill - draft.looks_paid))
  }

  (draft.group.order is none or start.order is none)
    and gap <= window
    and fits(start, start.bill - draft.looks_paid)
}

// A part may be up to a tenth over what looks unpaid, as when it's rounded up or has a tip.
fn fits(start: Start, unpaid: Int) -> Bool {
  if start.amount >= start.bill { return unpaid >= start.bill }
  unpaid > 0 and start.amount - unpaid <= unpaid / 10
}

fn spot_of(start: Start) -> Spot {
  Spot { merchant: start.merchant, terminal: start.terminal, bill: start.bill }
}

// Finds the draft that an attempt belongs in, or adds one.
fn Grouper.draft_for(edit self, start: Start, at: Moment) -> Size {
  if start.order is some(order) and @by_order.get((start.merchant, order)) is some(draft) {
    return draft
  }

  if @last_visits.get(spot_of(start)) is some(last)
      and continues(@drafts[last.draft], start, at - last.at, @window) {
    @drafts[last.draft].group.is_by_timing = true
    return last.draft
  }

  @drafts.push(Draft { group: Group { merchant: start.merchant } })
  @drafts.size - 1
}

spec fn Grouper.has_no_empty_draft(self) -> Bool {
  every draft in @drafts { draft.group.attempts.size > 0 }
}

fn Grouper.see_start(edit self, id: Id, start: Start, at: Moment) {
  claim if (old self).has_no_empty_draft() { @has_no_empty_draft() }

  // A second record that differs is a contradiction to report, and not another attempt.
  if @views[id].draft is not none { return }

  index = @draft_for(start, at)
  edit draft = @drafts[index]
  edit view = @views[id]
  view.draft = index
  draft.looks_paid += view.looks_paid
  draft.group.attempts.push(view.attempt)
  @last_visits[spot_of(start)] = Visit { draft: index, at }
  if start.order is some(order) {
    draft.group.order = order
    @by_order[(start.merchant, order)] = index
  }
}

fn Grouper.finish(take self) -> List<Group> {
  claim if (old self).has_no_empty_draft() {
    every found in result { found.attempts.size > 0 }
  }

  claim every id: Id {
    places(result, id) == if (old @views).has(id) { 1 } else { 0 }
  }

  claim every found in result {
    every attempt in found.attempts { (old @views).get(attempt.id)?.attempt == attempt }
  }

  Grouper { drafts, views, .. } = take self
  spec started = drafts
  var groups = List<Group>()
  for at, draft in take drafts {
    invariant every id: Id {
      places(groups, id)
        == started[..at].sum(done => done.group.attempts.count(attempt => attempt.id == id))
    }

    groups.push(draft.group)
  }

  for _, view in views {
    invariant every id: Id {
      places(groups, id)
        == if views.get(id) is some(seen) and (seen.draft is not none or not _rest.has(id)) {
          1
        } else {
          0
        }
    }

    if view.draft is none { groups.push(Group { attempts: [view.attempt] }) }
  }

  groups
}

// Returns the groups in the order that they began. After them comes a group for each attempt that
// its terminal hasn't reported yet. `window` is the longest gap between the starts of two attempts
// that are joined by timing.
pub fn group(timeline: [Event], window: Duration) -> List<Group> {
  claim every found in result { found.attempts.size > 0 }

  // Every attempt is in exactly one group, with all of its events.
  claim every id: Id {
    places(result, id) == if timeline.any(event => event.attempt == id) { 1 } else { 0 }
  }

  claim every found in result {
    every attempt in found.attempts { attempts.is_from(timeline, attempt) }
  }

  views = Map.of(attempts.of_timeline(timeline), attempt => {
    (attempt.id, View { attempt, looks_paid: first_impression(attempt) })
  })

  var grouper = Grouper { window, views }
  for instant in timeline.chunks_by(event => event.at) {
    invariant grouper.has_no_empty_draft()

    // Clocks often count whole seconds, so a receipt can tie with the start that follows it.
    for event in instant {
      if event.detail is :receipt(receipt) { grouper.see_receipt(event.attempt, receipt) }
    }

    for event in instant {
      if event.detail is :attempt(start) { grouper.see_start(event.attempt, start, event.at) }
    }
  }

  grouper.finish()
}
