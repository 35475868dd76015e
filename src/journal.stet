// Keeps each fact once, however often and in whatever order it's reported.
import json
import ./events { Detail, Event, Id }

// What an event says, apart from when. A notice that's sent again may carry a new time.
pub data Fact { attempt: Id, detail: Detail }

pub fn fact_of(event: Event) -> Fact { Fact { attempt: event.attempt, detail: event.detail } }

pub type Journal {
  // Checkouts are worked out from this alone, which is why repeats are counted elsewhere.
  pub readonly first_seen: Map<Fact, Moment> = Map(),
  repeats: Map<Fact, Int> = Map(),
  // Every amount in `first_seen`, added up. While this fits, so does any total in a report.
  all_amounts: Int = 0,
}

pub fn Journal.new() -> Journal { Journal {} }

pub type TooMuchMoney {}

TooMuchMoney is Shown {
  fn text(self) -> LogLine { "the amounts so far add up to more than can be counted" }
}

pub fn Journal.record(edit self, event: Event) {
  // A repeat is always accepted, and changes nothing unless it shows that the fact is older.
  claim if (old @first_seen).get(fact_of(event)) is some(first) {
    succeeds
      and @first_seen.get(fact_of(event)) == min(first, event.at)
      and (event.at < first or identical(@first_seen, old @first_seen))
  } else {
    fails or @first_seen.get(fact_of(event)) == event.at
  }

  claim every other: Fact {
    other == fact_of(event) or @first_seen.get(other) == (old @first_seen).get(other)
  }

  fact = fact_of(event)
  if @first_seen.get(fact) is some(first) {
    if event.at < first { @first_seen[fact] = event.at }
    @repeats.increment(fact)
    return
  }

  if event.detail.amount() is some(amount) {
    @all_amounts = @all_amounts.checked_add(amount) else fail TooMuchMoney {}
  }

  @first_seen[fact] = event.at
}

// How many more times the event was reported after the first.
pub fn Journal.repeats_of(self, event: Event) -> Int { @repeats.get(fact_of(event)) else 0 }

// Orders events that have the same time as they'd usually happen.
table stage(detail: Detail) -> Int {
  :attempt(_)  => 0
  :timeout     => 1
  :approval(_) => 2
  :decline     => 3
  :reversal    => 4
  :refund(_)   => 5
  :receipt(_)  => 6
}

// Orders events by time. Any tie is broken by what they say, and never by which arrived first.
pub fn is_earlier(a: Event, b: Event) -> Bool {
  if a.at != b.at { return a.at < b.at }
  if a.attempt != b.attempt { return a.attempt < b.attempt }
  if stage(a.detail) != stage(b.detail) { return stage(a.detail) < stage(b.detail) }
  json.encode(a.detail) < json.encode(b.detail)
}

// One event for each fact, at its earliest time, from first to last.
pub fn Journal.timeline(self) -> List<Event> {
  var timeline =
    @first_seen.map((fact, at) => Event { at, attempt: fact.attempt, detail: fact.detail })
  timeline.sort_with(is_earlier)
  timeline
}
