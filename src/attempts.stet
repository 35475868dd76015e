// Everything that's known about one try at taking a payment.
import ./events { Detail, Event, Id, Receipt, Start }

// `events` are in order of time. The processor's notices can arrive before the terminal's own
// record of the attempt, so there may be no start among them.
pub type Attempt {
  pub readonly id: Id,
  pub readonly events: List<Event>,
  // The start's place is found once, since it can come after any number of other events.
  start_place: Size?,
}
  claim @start_place == @events.find_where(event => event.detail is :attempt(_))

pub fn Attempt.new(take id: Id, take reported: List<Event>) -> Attempt {
  start_place = reported.find_where(event => event.detail is :attempt(_))
  Attempt { id, events: reported, start_place }
}

// Whether the attempt has all the timeline's events that name it, and no others.
pub spec fn is_from(timeline: [Event], attempt: Attempt) -> Bool {
  attempt.events.size > 0
    and attempt.events == timeline.filter(event => event.attempt == attempt.id)
}

pub fn of_timeline(timeline: [Event]) -> List<Attempt> {
  claim result.all_distinct(attempt => attempt.id)
  claim every event in timeline {
    any attempt in result { attempt.id == event.attempt }
  }

  claim every attempt in result { is_from(timeline, attempt) }

  timeline.group_by(event => event.attempt).map((id, events) => Attempt(id, events))
}

// The terminal's record of the attempt. If it sent several that differ, this is the earliest.
pub fn Attempt.start(self) -> read Start? {
  claim if @events.first_where(event => event.detail is :attempt(_)) is some(first) {
    first.detail is :attempt(start) and result == start
  } else {
    result is none
  }

  :attempt(start) = @events[try @start_place].detail else panic("that's the start's place")
  start
}

pub fn Attempt.has(self, detail: Detail) -> Bool { @events.any(event => event.detail == detail) }

// Whether the processor has said what became of it. A receipt, a retry or a long wait is no answer.
pub fn Attempt.is_answered(self) -> Bool {
  @events.any(event => event.detail is :approval(_) | :decline | :reversal)
}

// Whether it was canceled and has no answer, and nothing suggests that money moved. After a timeout
// the processor may well have taken it, so a cancel doesn't settle that.
pub fn Attempt.counts_as_declined(self) -> Bool {
  @has(:cancel)
    and not @is_answered()
    and not @has(:timeout)
    and not @events.any(event => event.detail is :receipt(receipt) and receipt.says != :declined)
}

// Whether the processor's answer is still waited for.
pub fn Attempt.is_waiting(self) -> Bool { not @is_answered() and not @counts_as_declined() }

pub fn Attempt.is_ruled_new(self) -> Bool { @events.any(event => event.detail is :new_customer(_)) }

// Whether the terminal gave up or printed a refusal, which is what makes a customer try again.
// It stays true even if a later receipt says approved.
pub fn Attempt.had_trouble(self) -> Bool {
  @events.any(event => match event.detail {
    :timeout | :cancel => true
    :receipt(receipt) => receipt.says == :declined
    else => false
  })
}

// What its receipts that say reversed add up to.
pub fn Attempt.promised_back(self) -> Int {
  @events.sum(event => match event.detail {
    :receipt(Receipt { says: :reversed, amount }) => Int(amount)
    else => 0
  })
}

pub fn Attempt.started_at(self) -> Moment? {
  claim result == @events.first_where(event => event.detail is :attempt(_))?.at

  @events[try @start_place].at
}
