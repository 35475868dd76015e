// Runs the program on an order before all of the processor's answers are in, and again after.
import random
import ./events { Event, Id }
import ./runs { only_checkout }
import ./samples { approval, cancel, decline, receipt, reversal, start, timeout }

// An attempt's events, by who reports them.
data AttemptEvents { at_terminal: List<Event>, answers: List<Event> }

// What the terminal showed has no bearing on the answer.
fn any_attempt(edit rng: random.Rng, number: Int, bills: [Int], percents: [Int]) -> AttemptEvents {
  id: Id = "a{number}"
  second = number * 60
  bill = bills[rng.below(bills.size)]
  amount = bill * percents[rng.below(percents.size)] / 100
  approved = receipt(second + 3, id, :approved, amount)
  shown: List<Event> = match rng.below(8) {
    0 | 1 => [timeout(second + 30, id)]
    2 => [cancel(second + 15, id)]
    3 => [approved, receipt(second + 20, id, :reversed, amount)]
    4 => []
    else => [approved]
  }

  late = 900 + rng.below(900)
  charged = approval(late, id, amount)
  answers: List<Event> = match rng.below(8) {
    0 => [decline(late, id)]
    1 => [charged, reversal(late, id)]
    2 => [charged, approval(late, id, amount, "c{id} again")]
    else => [charged]
  }

  AttemptEvents { at_terminal: [start(second, id, amount, bill, "7")] + shown, answers }
}

test "a refund that's proposed while waiting is still due once every answer is in" (seed: u32) {
  var rng = random.new(seed)
  bills: List<Int> = if rng.below(3) == 0 { [100, 100, 90, 140] } else { [100] }
  percents: List<Int> = if rng.below(3) == 0 { [100] } else { [100, 100, 50, 50, 50, 20, 110] }
  tries = List.filled_by(2 + rng.below(4), number => any_attempt(edit rng, number, bills, percents))
  due = only_checkout(tries.flat_map(tried => tried.at_terminal + tried.answers)).refunds

  // Each bit says whether one attempt's answers are in.
  for arrived in 0..1 << tries.size {
    var reported = tries.flat_map(tried => tried.at_terminal)
    for at, tried in tries {
      if ((arrived >> at) & 1) == 1 { reported.extend(tried.answers) }
    }

    early = only_checkout(reported)
    if not early.group.attempts.any(attempt => attempt.is_waiting()) { continue }
    for proposal in early.refunds {
      expect due.any(last => last.charge == proposal.charge and last.amount >= proposal.amount)
    }
  }
}
