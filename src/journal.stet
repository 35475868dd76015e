// Keeps each fact once, however often and in whatever order it's reported.
import ./events { Detail, Event, Id }

// What an event says, apart from when. A notice that's sent again may carry a new time.
pub data Fact { attempt: Id, detail: Detail }

pub fn fact_of(event: Event) -> Fact { Fact { attempt: event.attempt, detail: event.detail } }

// Whether two events differ in nothing but their time.
pub spec fn is_copy(a: Event, b: Event) -> Bool { a.attempt == b.attempt and a.detail == b.detail }

// Whether the event was heard, and no copy of it has an earlier time.
pub spec fn is_earliest(event: Event, heard: [Event]) -> Bool {
  heard.has(event) and every other in heard {
    if is_copy(other, event) { event.at <= other.at }
  }
}

pub spec fn times(heard: [Event], fact: Fact) -> Int {
  heard.count(event => fact_of(event) == fact)
}

pub type Journal {
  // Checkouts are worked out from this alone, which is why repeats are counted elsewhere.
  first_seen: Map<Fact, Moment> = Map(),
  repeats: Map<Fact, Int> = Map(),
  // Every amount in `first_seen`, added up. While this fits, so does any total in a report.
  all_amounts: Int = 0,
  // Every event that was accepted, as it arrived.
  pub readonly heard: ProofOnly<List<Event>> = proof_only([]),
}
  // It has just the facts that were heard, each at its earliest time and with its count.
  claim every event in @heard {
    @first_seen.get(fact_of(event)) is some(first) and first <= event.at
  }
  claim every fact, first in @first_seen {
    any event in @heard { fact_of(event) == fact and event.at == first }
  }
  claim every fact: Fact { @first_seen.has(fact) == (times(@heard, fact) > 0) }
  claim every fact: Fact {
    (@repeats.get(fact) else 0) == max(times(@heard, fact) - 1, 0)
  }
  claim @all_amounts == @first_seen.entry_list().sum(entry => Int(entry.key.detail.amount() else 0))

pub fn Journal.new() -> Journal {
  claim result.heard.is_empty()

  Journal {}
}

pub type TooMuchMoney {}

TooMuchMoney is Shown {
  fn text(self) -> LogLine { "the amounts so far add up to more than can be counted" }
}

pub fn Journal.record(edit self, event: Event) {
  // A repeat is always accepted, and changes nothing unless it shows that the fact is older.
  claim if (old @first_seen).get(fact_of(event)) is some(first) {
    succeeds
      and @first_seen.get(fact_of(event)) == min(first, event.at)
      and (event.at < first or identical(@first_seen, old @first_seen))
  } else {
    fails or @first_seen.get(fact_of(event)) == event.at
  }

  claim every other: Fact {
    other == fact_of(event) or @first_seen.get(other) == (old @first_seen).get(other)
  }

  claim @heard == if succeeds { old @heard + [event] } else { old @heard }
  claim if fails {
    old @all_amounts + (event.detail.amount() else 0) > Int.max_value()
  }

  fact = fact_of(event)
  prove every other: Fact {
    times(@heard + [event], other) == times(@heard, other) + Int(other == fact)
  }

  if @first_seen.get(fact) is some(first) {
    if event.at < first { @first_seen[fact] = event.at }
    @repeats.get_or_insert(fact, 0) += 1
    @heard = proof_only(@heard + [event])
    return
  }

  if event.detail.amount() is some(amount) {
    @all_amounts = @all_amounts.checked_add(amount) else fail TooMuchMoney {}
  }

  @first_seen[fact] = event.at
  @heard = proof_only(@heard + [event])
}

// How many more times the event was reported after the first.
pub fn Journal.repeats_of(self, event: Event) -> Int {
  claim result == max(times(@heard, fact_of(event)) - 1, 0)

  @repeats.get(fact_of(event)) else 0
}

// Orders an attempt's events that have the same time: first as they'd usually happen, and then by
// each of their fields.
fn tie_key(detail: Detail) -> (Int, Str, Str, Str, Int, Int, Int) {
  match detail {
    :attempt(start) => (
      0,
      start.merchant,
      start.terminal,
      start.order else "",
      Int(start.method),
      start.amount,
      start.bill,
    )
    :timeout => (1, "", "", "", 0, 0, 0)
    :cancel => (2, "", "", "", 0, 0, 0)
    :approval(approval) => (3, approval.charge, "", "", 0, approval.amount, 0)
    :decline => (4, "", "", "", 0, 0, 0)
    :reversal => (5, "", "", "", 0, 0, 0)
    :refund(refund) => (6, refund.charge, refund.refund, "", 0, refund.amount, 0)
    :receipt(receipt) => (7, "", "", "", Int(receipt.says), receipt.amount, 0)
    :same_customer(ruling) => (8, ruling.other, ruling.staff, "", 0, 0, 0)
    :new_customer(ruling) => (9, ruling.staff, "", "", 0, 0, 0)
  }
}

// Orders events by time. Any tie is broken by what they say, and never by which arrived first.
pub fn is_earlier(a: Event, b: Event) -> Bool {
  if a.at != b.at { return a.at < b.at }
  if a.attempt != b.attempt { return a.attempt < b.attempt }
  tie_key(a.detail) < tie_key(b.detail)
}

// One event for each fact, at its earliest time, from first to last.
pub fn Journal.timeline(self) -> List<Event> {
  claim every event: Event { result.has(event) == is_earliest(event, @heard) }
  claim result.all_distinct(fact_of)
  claim result.strictly_sorted(is_earlier)
  claim every i in 1..result.size { result[i - 1].at <= result[i].at }

  var timeline =
    @first_seen.map((fact, at) => Event { at, attempt: fact.attempt, detail: fact.detail })
  proof is_an_order(timeline)
  timeline.sort_with(is_earlier)
  prove every j in 0..timeline.size {
    every i in 0..j { is_earlier(timeline[i], timeline[j]) }
  } by {
    nothing_ties(timeline[i], timeline[j])
  }

  timeline
}

proof fn is_an_order(timeline: [Event]) { claim is_strict_weak_order(timeline, is_earlier) }

// No two events tie, so a timeline can only have one order.
pub proof fn nothing_ties(a: Event, b: Event) {
  claim a == b or is_earlier(a, b) or is_earlier(b, a)
}

// Whether `a` and `b` have the same events, apart from their order and from copies that aren't
// dated earlier.
pub spec fn differ_in_repeats(a: [Event], b: [Event]) -> Bool {
  (every event in a {
    any other in b { is_copy(other, event) and other.at <= event.at }
  })
    and every event in b {
      any other in a { is_copy(other, event) and other.at <= event.at }
    }
}

pub proof fn repeats_leave_the_timeline(a: Journal, b: Journal) {
  require differ_in_repeats(a.heard, b.heard)
  claim identical(a.timeline(), b.timeline())

  prove every event: Event { is_earliest(event, a.heard) == is_earliest(event, b.heard) }

  same_members_sorted(a.timeline(), b.timeline(), is_earlier)
}

// These two methods are all that other modules can read of a journal.
pub proof fn arrival_order_is_hidden(a: Journal, b: Journal) {
  require is_permutation(a.heard, b.heard)
  claim identical(a.timeline(), b.timeline())
  claim every event: Event { a.repeats_of(event) == b.repeats_of(event) }

  repeats_leave_the_timeline(a, b)
}
