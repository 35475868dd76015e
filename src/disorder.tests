// Tries the rules on events that make no particular sense. They draw on so few ids, amounts and
// times that they often tie, repeat and contradict each other.
import json
import random
import ./events { Detail, Event, Id, Promise }
import ./export
import ./journal
import ./money { reais }
import ./runs { Run, exported, printed, reviewed }
import ./samples {
  approval, cancel, decline, journal_of, new_customer, receipt, refund, reversal, same_customer,
  start, timeout,
}
import ./verdicts { Verdict }

fn any_event(edit rng: random.Rng) -> Event {
  second = [0, 0, 30, 60, 400][rng.below(5)]
  attempt: Id = "a{rng.below(4)}"
  amount = [30, 50, 100, 100, 100][rng.below(5)]
  charge: Id = match rng.below(8) {
    0 => "shared"
    1 => "ca{rng.below(4)}"
    else => "c{attempt}"
  }

  match rng.below(12) {
    0..=2 => {
      order: Id? = if rng.below(2) == 0 { "order {rng.below(2)}" } else { none }
      start(second, attempt, amount, if rng.below(6) == 0 { 50 } else { 100 }, order)
    }
    3 => timeout(second, attempt)
    4..=6 => approval(second, attempt, amount, charge)
    7 => decline(second, attempt)
    8 => reversal(second, attempt)
    9 => refund(second, attempt, amount, "r{rng.below(2)}", charge)
    else => receipt(second, attempt, Promise.all[rng.below(3)], amount)
  }
}

fn any_ruling(edit rng: random.Rng) -> Event {
  second = [0, 0, 30, 60, 400][rng.below(5)]
  attempt: Id = "a{rng.below(4)}"
  other: Id = "a{rng.below(4)}"
  staff: Id = "staff {rng.below(2)}"
  if other == attempt { return new_customer(second, attempt, staff) }
  same_customer(second, attempt, other, staff)
}

fn any_cancel(edit rng: random.Rng) -> Event {
  cancel([0, 0, 30, 60, 400][rng.below(5)], "a{rng.below(4)}")
}

// Half of the runs start from a real retry, so that not every checkout ends up unresolved.
fn any_events(edit rng: random.Rng) -> List<Event> {
  var reported = List<Event>()
  if rng.below(2) == 0 {
    reported = [start(0, "a0"), timeout(30, "a0"), start(60, "a1"), approval(60, "a1")]
  }

  for _ in 0..rng.below(12) { reported.push(any_event(edit rng)) }
  for _ in 0..[0, 0, 1, 3][rng.below(4)] { reported.push(any_ruling(edit rng)) }
  for _ in 0..[0, 0, 1, 3][rng.below(4)] { reported.push(any_cancel(edit rng)) }
  reported
}

// Everything that was decided, without the counts of repeats.
fn decided(reported: [Event]) -> List<Text> {
  Run { found, possible, .. } = runs.run(reported)
  found.map(checkout => export.line(checkout, possible, journal.Journal.new()))
}

test "neither the order of arrival nor a repeat changes anything" (seed: u32) {
  var rng = random.new(seed)
  for _ in 0..10 {
    reported = any_events(edit rng)
    var delivered = copy reported
    for event in reported {
      for _ in 0..rng.below(3) {
        delivered.push(Event { ..event, at: event.at + 1m * rng.below(9) })
      }
    }

    rng.shuffle(edit delivered)
    expect decided(delivered) == decided(reported)
  }
}

test "the order of arrival changes nothing that's printed, even a count of repeats" (seed: u32) {
  var rng = random.new(seed)
  for _ in 0..5 {
    reported = any_events(edit rng) + any_events(edit rng)
    var delivered = copy reported
    rng.shuffle(edit delivered)
    expect printed(delivered) == printed(reported)
    expect exported(delivered) == exported(reported)
  }
}

data Figures { verdict: Verdict, bill: Int?, charged: Int }
Figures is json.Json

test "the report and the JSON show each checkout's own figures, and nothing more" (seed: u32) {
  var rng = random.new(seed)
  for _ in 0..10 {
    reported = any_events(edit rng)
    found = reviewed(reported)
    expect exported(reported).map(line => json.decode<Figures>(line))
      == found.map(checkout => Figures {
        verdict: checkout.verdict,
        bill: checkout.bill,
        charged: checkout.kept(),
      })

    text = printed(reported)
    kept = found.sum(checkout => checkout.kept())
    proposals = found.flat_map(checkout => checkout.refunds)
    to_refund = proposals.sum(proposal => proposal.amount)
    expect text.contains(
      "\nKnown to be charged {reais(kept)}, with {reais(to_refund)} of it to refund.\n"
    )
    for verdict in Verdict.all {
      count = found.count(checkout => checkout.verdict == verdict)
      expect text.contains("\n  {count} {verdict.title}\n") == (count > 0)
    }

    expect text.count("): refund ") == proposals.size
    expect text.count(": the receipt for ") == found.sum(checkout => checkout.receipts.size)
  }
}

fn approved_in_words(reported: [Event], attempt: Str) -> Text {
  var by_charge = Map<Id, Int>()
  for event in reported.filter(event => event.attempt == attempt) {
    if event.detail is :approval(approved) { by_charge[approved.charge] = approved.amount }
  }

  total = reais(by_charge.values().sum())
  if by_charge.size == 1 { "{total}." } else { "{total} in {by_charge.size} charges." }
}

test "what the report says was approved for a receipt is what the notices say" (seed: u32) {
  var rng = random.new(seed)
  for _ in 0..10 {
    var reported = any_events(edit rng) + [receipt(60, "a1", :approved, 70)]
    for number in 0..rng.below(3) { reported.push(approval(60, "a1", 35, "extra {number}")) }
    for line in printed(reported).lines() {
      (_, some(finding)) = line.cut_text(": the receipt for attempt ") else continue
      (_, some(approved)) = finding.cut_text(", but the processor approved ") else continue
      expect approved == approved_in_words(reported, finding.cut(' ').0)
    }
  }
}

test "a repeat with an earlier time counts as if it were the only copy" (seed: u32) {
  var rng = random.new(seed)
  for _ in 0..10 {
    reported = any_events(edit rng)
    earlier = reported.map(event => Event { ..event, at: event.at - 1s * rng.below(500) })
    expect decided(reported + earlier) == decided(earlier)
  }
}

test "a notice or a timeout changes no total, whatever time it's repeated with" (seed: u32) {
  var rng = random.new(seed)
  for _ in 0..10 {
    reported = any_events(edit rng)
    notices = reported.filter(event => event.detail is not :attempt(_) | :receipt(_))
    repeats = notices.map(event => Event { ..event, at: event.at - 1s * rng.below(500) })
    expect totals(reported + repeats) == totals(reported)
  }
}

fn expect_times_are_ignored(seed: u32, draw: fn(edit random.Rng) -> Event) {
  var rng = random.new(seed)
  for _ in 0..10 {
    reported = any_events(edit rng)
    drawn = List.filled_by(3, _ => draw(edit rng))
    moved = drawn.map(event => Event { ..event, at: event.at + 1s * (rng.below(1000) - 500) })
    expected = totals(reported + drawn)
    expect totals(reported + moved) == expected
    expect totals(reported + drawn + moved) == expected
  }
}

test "a ruling's time or repeats change no verdict or total" (seed: u32) {
  expect_times_are_ignored(seed, any_ruling)
}

test "a cancel's time or repeats change no verdict or total" (seed: u32) {
  expect_times_are_ignored(seed, any_cancel)
}

// A slow model of when a cancel counts as a decline.
fn is_called_off(reported: [Event], attempt: Id) -> Bool {
  own = reported.filter(event => event.attempt == attempt)
  own.any(event => event.detail == :cancel) and own.all(event => match event.detail {
    :approval(_) | :decline | :reversal | :timeout => false
    :receipt(slip) => slip.says == :declined
    else => true
  })
}

test "a cancel decides what a decline would, or else what a timeout would" (seed: u32) {
  var rng = random.new(seed)
  for _ in 0..10 {
    reported = any_events(edit rng) + [any_cancel(edit rng)]
    reworded = reported.map(event => {
      if event.detail != :cancel { return event }
      detail: Detail = if is_called_off(reported, event.attempt) { :decline } else { :timeout }
      Event { ..event, detail }
    })

    found = reviewed(reported)
    expected = reviewed(reworded)
    expect found.size == expected.size
    for checkout in found {
      other =
        expected.first_where(other => other.id() == checkout.id()) else panic("it's regrouped")
      expect (checkout.verdict, checkout.bill) == (other.verdict, other.bill)
      expect checkout.charges == other.charges
      expect checkout.refunds == other.refunds
      expect checkout.receipts == other.receipts
      expect checkout.questions.map(asked => asked.id) == other.questions.map(asked => asked.id)
    }
  }
}

fn merchant_of(timeline: [Event], attempt: Id) -> Id? {
  for event in timeline {
    if event.attempt == attempt and event.detail is :attempt(record) { return record.merchant }
  }

  none
}

test "an attempt is questioned just if one of its rulings is unusable" (seed: u32) {
  var rng = random.new(seed)
  for _ in 0..10 {
    elsewhere = start([0, 400][rng.below(2)], "a{rng.below(4)}", merchant: "bar")
    reported = any_events(edit rng) + [elsewhere, any_ruling(edit rng)]
    timeline = journal_of(reported).timeline()
    unusable = timeline.filter(event => {
      :same_customer(ruling) = event.detail else return false
      merchant = merchant_of(timeline, event.attempt)
      merchant is none or merchant != merchant_of(timeline, ruling.other)
    })

    questioned = reviewed(reported)
      .flat_map(checkout => checkout.questions)
      .filter(question => question.reason == :unusable_ruling)
    expect questioned.map(question => question.id).sorted()
      == Set.of(unusable.map(event => event.attempt)).keys().sorted()
  }
}

fn totals(reported: [Event]) -> Set<Text> {
  Set.of(
    reviewed(reported)
      .map(found => "{found.id()} {found.verdict} {found.kept()} {found.to_refund()}")
  )
}

test "nothing is lost or counted twice, and no attempt is settled too soon" (seed: u32) {
  var rng = random.new(seed)
  for _ in 0..10 {
    reported = any_events(edit rng)
    found = reviewed(reported)
    placed = found.flat_map(checkout => checkout.group.attempts.map(attempt => attempt.id))
    expect placed.sorted() == Set.of(reported.map(event => event.attempt)).keys().sorted()
    expect found.sum(checkout => checkout.timeline().size)
      == Set.of(reported.map(journal.fact_of)).size

    counted = found.flat_map(checkout => checkout.charges.map(charge => charge.id))
    expect Set.of(counted).size == counted.size
    questioned = found.flat_map(checkout => checkout.questions.map(question => question.id))
    for event in reported {
      if event.detail is :approval(approved) {
        expect counted.has(approved.charge) != questioned.has(approved.charge)
      }
    }

    for checkout in found {
      refunded = checkout.refunds.map(proposal => proposal.charge.id)
      expect Set.of(refunded).size == refunded.size
      if checkout.verdict == :unresolved { expect not checkout.questions.is_empty() }
      for attempt in checkout.group.attempts {
        is_answered = reported.any(event => {
          event.attempt == attempt.id and event.detail is :approval(_) | :decline | :reversal
        })

        expect is_answered or is_called_off(reported, attempt.id) or questioned.has(attempt.id)
      }
    }
  }
}
