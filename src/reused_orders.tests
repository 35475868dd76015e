// Tries the warning about a reused order id on one checkout, with every kind of gap between its
// attempts.
import ./events { Event, Id }
import ./runs { exported, printed }
import ./samples { approval, start, timeout }

const warning = "Attempts are over an hour apart: check that the order's id wasn't reused."

table Gap      | seconds: Int {
  tied         | 0
  most_of_hour | 2400
  exactly_hour | 3600
  just_over    | 3601
  next_day     | 86_400
}

// Every attempt times out, so that it can be joined by timing too. `gap` is the time before it.
data SpacedAttempt { gap: Gap, names_order: Bool, is_charged: Bool }

data Visit { first: SpacedAttempt, others: List<SpacedAttempt>, has_long_window: Bool }
  where others.size <= 4

test "each refund, the story and the JSON warn just when an order's attempts are far apart" (
  visit: Visit,
) {
  var reported = List<Event>(), second = 0
  tries = [visit.first] + visit.others
  for number, tried in tries {
    id: Id = "a{number}"
    second += tried.gap.seconds
    order: Id? = if tried.names_order or not visit.has_long_window { "7" } else { none }
    reported.extend([start(second, id, order: order), timeout(second + 30, id)])
    if tried.is_charged { reported.push(approval(second + 9000, id)) }
  }

  window = if visit.has_long_window { 48h } else { 5m }
  text = printed(reported, window)
  [row] = exported(reported, window) else panic("there's one checkout")

  has_order = not visit.has_long_window or tries.any(tried => tried.names_order)
  is_due = has_order and visit.others.any(tried => tried.gap is :just_over | :next_day)
  refund_lines = text.lines().filter(line => line.contains("): refund "))
  expect refund_lines.size == max(tries.count(tried => tried.is_charged) - 1, 0)
  for line in refund_lines { expect line.ends_with(". {warning}") == is_due }
  expect text.count("\n  {warning}\n") == Int(is_due)
  expect row.contains(`,"far_apart":` + "{is_due},")
}
