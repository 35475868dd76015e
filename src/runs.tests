// The way from events to checkouts, a report or JSON, for tests that don't need the command itself.
import ./checkouts { Checkout }
import ./events { Event }
import ./export
import ./journal { Journal }
import ./report
import ./retries { Retries }
import ./samples { journal_of }

// All that the command has worked out before it prints.
pub data Run { known: Journal, found: List<Checkout>, possible: Retries }

pub fn run(reported: [Event], window: Duration = 5m) -> Run {
  known = journal_of(reported)
  found = checkouts.review_all(known.timeline(), window)
  Run { known, possible: retries.find(found), found }
}

pub fn reviewed(reported: [Event]) -> List<Checkout> { run(reported).found }

pub fn only_checkout(reported: [Event]) -> Checkout {
  [checkout] = reviewed(reported) else panic("there's one checkout")
  checkout
}

pub fn printed(reported: [Event], window: Duration = 5m, find: Str? = none) -> Text {
  Run { known, found, possible } = run(reported, window)
  shown = if find is some(id) { found.filter(checkout => checkout.mentions(id)) } else { found }
  var text = List<u8>()
  report.write(shown, possible, known, piece => text.extend(piece))
  text.into_text() else panic("a report is text")
}

pub fn exported(reported: [Event], window: Duration = 5m) -> List<Text> {
  Run { known, found, possible } = run(reported, window)
  found.map(checkout => export.line(checkout, possible, known))
}
