import ./events { Event }
import ./samples { approval, cancel, decline, receipt, reversal, same_customer, start, timeout }

fn asked(reported: [Event]) -> List<Text> {
  about_all([Attempt("a", reported)]).map(question => question.text())
}

test "only the processor settles a timeout" {
  timed_out: List<Event> = [start(0, "a"), timeout(30, "a")]
  expect asked(timed_out + [receipt(31, "a", each(events.Promise.all))])
    == ["attempt a timed out, and the processor hasn't answered"]
  expect asked(timed_out + [each(approval(2, "a"), decline(99, "a"), reversal(99, "a"))]).is_empty()
}

test "a cancel doesn't settle a timeout, whichever came first" {
  expect asked([start(0, "a"), timeout(30, "a"), cancel(each(15, 30, 45), "a")])
    == ["attempt a timed out, and the processor hasn't answered"]
}

test "a canceled attempt needs no answer, unless a receipt says that money moved" {
  canceled: List<Event> = [start(0, "a"), cancel(15, "a")]
  expect asked(canceled).is_empty()
  expect asked(canceled + [receipt(16, "a", :declined)]).is_empty()
  expect asked(
    canceled + [receipt(16, "a", :declined), receipt(each(4, 20), "a", each(:approved, :reversed))]
  ) == ["attempt a has no answer from the processor"]
  expect asked([cancel(15, "a")]) == ["attempt a hasn't been reported by a terminal"]
}

test "an attempt needs an answer, and just one record" {
  expect asked([start(0, "a")]) == ["attempt a has no answer from the processor"]
  expect asked([decline(0, "a")]) == ["attempt a hasn't been reported by a terminal"]
  expect asked([start(0, "a"), start(0, "a", 5), decline(1, "a")])
    == ["attempt a has terminal records that differ"]
}

test "an attempt's unusable rulings are one question, after its others" {
  expect asked([same_customer(0, "a", "x"), same_customer(0, "a", "y", "bia")]) == [
    "attempt a hasn't been reported by a terminal",
    "attempt a has no answer from the processor",
    "attempt a has a ruling that names an attempt that's missing or at another merchant",
  ]
}
