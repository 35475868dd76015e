// Decides which attempts belong to the same checkout.
//
// This goes by what the people at the terminal could see, and not by what was really charged. An
// attempt that timed out still explains the retry after it, even once it's known to be approved.
// Staff's rulings are applied afterward, so they can't change how any other attempt joins.
import ./attempts { Attempt }
import ./events { Event, Id, Receipt, Start }
import ./money { Amount }
import ./rulings
import ./ties { Tie }

// `is_by_timing` says that some attempt was joined to the others with no order or ruling to confirm
// it.
pub data Group {
  merchant: Id? = none,
  order: Id? = none,
  attempts: List<Attempt> = [],
  is_by_timing: Bool = false,
}

// How many times the groups have an attempt with this id.
pub spec fn places(groups: [Group], id: Id) -> Int {
  groups.sum(group => group.attempts.count(attempt => attempt.id == id))
}

// Whether each two of the groups' attempts that a usable `same_customer` names are in one group.
pub spec fn obeys_rulings(groups: [Group]) -> Bool {
  every one in groups {
    every another in groups {
      every a in one.attempts {
        every b in another.attempts {
          if rulings.are_ruled_same(a, b) {
            any found in groups { found.attempts.has(a) and found.attempts.has(b) }
          }
        }
      }
    }
  }
}

// Whether the group has an order, and two attempts in a row that start more than an hour apart.
pub spec fn has_long_gap(found: Group) -> Bool {
  found.order is not none and any at in 1..found.attempts.size {
    found.attempts[at - 1].started_at() is some(earlier)
      and found.attempts[at].started_at() is some(later)
      and later - earlier > 1h
  }
}

// Events can't tell an order's id that was used again from a customer who came back, so a long gap
// doesn't part the attempts, and is only pointed out.
pub fn Group.is_far_apart(self) -> Bool {
  claim result == has_long_gap(self)

  if @order is none { return false }
  for at in 1..@attempts.size {
    earlier = @attempts[at - 1].started_at() else continue
    later = @attempts[at].started_at() else continue
    if later - earlier > 1h { return true }
  }

  false
}

// A checkout that may still grow. `looks_paid` is the sum of its attempts' `View.looks_paid`.
data Draft { order: Id? = none, looks_paid: Int = 0 }

// How much an attempt seems to have paid so far, and its draft once it has started.
data View { looks_paid: Int, draft: Size? = none }

// Attempts that share no order can only be joined if they share all of this.
data Spot { merchant: Id, terminal: Id, bill: Amount }

// The start of the latest attempt with some order, or at some spot.
data Visit { place: Size, draft: Size, at: Moment }

// An attempt goes by its place in the order of starting, which is also its place in `views`.
type Grouper {
  window: Duration,
  views: List<View>,
  drafts: List<Draft> = [],
  by_order: Map<(Id, Id), Visit> = Map(),  // by merchant and order
  last_visits: Map<Spot, Visit> = Map(),
  ties: List<Tie> = [],
}

// What an attempt seems to have paid until a receipt says otherwise. With no sign of trouble it
// seems to have worked, so that two customers who pay the same price aren't taken for one.
fn first_impression(attempt: Attempt) -> Int {
  if attempt.had_trouble() { return 0 }
  approved = attempt.events.filter_map(event => {
    if event.detail is :approval(approval) { approval.amount } else { none }
  })

  if approved.max() is some(amount) { return amount }
  if attempt.has(:decline) or attempt.has(:reversal) { return 0 }
  attempt.start()?.amount else 0
}

fn after_receipt(looked_paid: Int, receipt: Receipt) -> Int {
  match receipt.says {
    :approved => receipt.amount
    :declined => 0
    :reversed => max(looked_paid - receipt.amount, 0)
  }
}

fn Grouper.see_receipt(edit self, place: Size, receipt: Receipt) {
  edit view = @views[place]
  looks_paid = after_receipt(view.looks_paid, receipt)
  if view.draft is some(draft) { @drafts[draft].looks_paid += looks_paid - view.looks_paid }
  view.looks_paid = looks_paid
}

// Whether an attempt can be a retry in a checkout, or the next part of its bill.
fn continues(draft: Draft, start: Start, gap: Duration, window: Duration) -> Bool {
  // Two different orders are never mixed, and nothing is added to a bill that looks paid.
  claim if draft.order is not none and start.order is not none { not result }
  claim if draft.looks_paid >= start.bill { not result }

  // While nothing looks paid, a retry is never missed because of its amount.
  claim if draft.looks_paid == 0 and start.order is none and gap <= window { result }

  // After that, a part joins if it's at most a tenth over what looks unpaid, and a whole bill
  // can't.
  claim if draft.looks_paid > 0 and (draft.order is none or start.order is none) and gap <= window {
    result
      == (start.amount < start.bill and 10 * start.amount <= 11 * (start.bill - draft.looks_paid))
  }

  (draft.order is none or start.order is none)
    and gap <= window
    and fits(start, start.bill - draft.looks_paid)
}

// A part may be up to a tenth over what looks unpaid, as when it's rounded up or has a tip.
fn fits(start: Start, unpaid: Int) -> Bool {
  if start.amount >= start.bill { return unpaid >= start.bill }
  unpaid > 0 and start.amount - unpaid <= unpaid / 10
}

fn spot_of(start: Start) -> Spot {
  Spot { merchant: start.merchant, terminal: start.terminal, bill: start.bill }
}

// Finds the draft that an attempt belongs in and ties it to an attempt there, or adds a draft.
fn Grouper.draft_for(edit self, place: Size, start: Start, at: Moment) -> Size {
  if start.order is some(order) and @by_order.get((start.merchant, order)) is some(last) {
    @ties.push(Tie { attempt: place, other: last.place })
    return last.draft
  }

  if @last_visits.get(spot_of(start)) is some(last)
      and continues(@drafts[last.draft], start, at - last.at, @window) {
    @ties.push(Tie { attempt: place, other: last.place, is_by_timing: true })
    return last.draft
  }

  @drafts.push(Draft {})
  @drafts.size - 1
}

fn Grouper.see_start(edit self, place: Size, start: Start, at: Moment) {
  // A second record that differs is a contradiction to report, and not another attempt.
  if @views[place].draft is not none { return }

  index = @draft_for(place, start, at)
  edit draft = @drafts[index]
  edit view = @views[place]
  view.draft = index
  draft.looks_paid += view.looks_paid
  visit = Visit { place, draft: index, at }
  @last_visits[spot_of(start)] = visit
  if start.order is some(order) {
    draft.order = order
    @by_order[(start.merchant, order)] = visit
  }
}

// Ties each attempt that joins a checkout to one earlier attempt in it.
fn find_ties(
  timeline: [Event],
  tried: [Attempt],
  place_of: Map<Id, Size>,
  window: Duration,
) -> List<Tie> {
  views = tried.map(attempt => View { looks_paid: first_impression(attempt) })
  var grouper = Grouper { window, views }
  for instant in timeline.chunks_by(event => event.at) {
    // Clocks often count whole seconds, so a receipt can tie with the start that follows it.
    for event in instant {
      :receipt(receipt) = event.detail else continue
      grouper.see_receipt(place_of[event.attempt], receipt)
    }

    for event in instant {
      :attempt(start) = event.detail else continue
      grouper.see_start(place_of[event.attempt], start, event.at)
    }
  }

  grouper.ties
}

// Orders attempts as their starts are in the timeline. Those with no start tie, and come last.
fn start_key(attempt: Attempt) -> (Bool, Moment, Str) {
  at = attempt.started_at() else return (true, Moment.epoch(), "")
  (false, at, attempt.id)
}

fn places_by_id(tried: [Attempt]) -> Map<Id, Size> {
  proved require tried.all_distinct(attempt => attempt.id)
  claim rulings.are_places(result, tried)

  var place_of = Map<Id, Size>()
  for place, attempt in tried { place_of[attempt.id] = place }
  place_of
}

// Returns the groups in the order that they began. After them comes a group for each attempt that
// its terminal hasn't reported yet. `window` is the longest gap between the starts of two attempts
// that are joined by timing.
pub fn group(timeline: [Event], window: Duration) -> List<Group> {
  claim every found in result { found.attempts.size > 0 }

  // Every attempt is in exactly one group, with all of its events.
  claim every id: Id {
    places(result, id) == if timeline.any(event => event.attempt == id) { 1 } else { 0 }
  }

  claim every found in result {
    every attempt in found.attempts { attempts.is_from(timeline, attempt) }
  }

  claim obeys_rulings(result)

  var tried = attempts.of_timeline(timeline)
  tried.sort_by(start_key)

  // Without this step, the proof takes a long search.
  prove every id: Id {
    tried.count(attempt => attempt.id == id)
      == if timeline.any(event => event.attempt == id) { 1 } else { 0 }
  }

  place_of = places_by_id(tried)
  held_ties = rulings.apply(tried, place_of, find_ties(timeline, tried, place_of, window))
  ties.gather(tried, held_ties)
}
