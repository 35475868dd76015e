// How a payment looked to the people at the terminal, whatever the processor did with it.
import ./attempts { Attempt }
import ./events { Promise }
import ./promises

// Any look but `went_through` is what README.md calls "looked failed".
pub type Look =
  | went_through
  | left_in_trouble       // The attempt had trouble, and no receipt put that right in time.
  | reversed_on_receipts  // Its receipts reverse all that was approved for it.

// How an approved attempt looked. `next` is when its checkout's next attempt began.
pub fn of_attempt(attempt: Attempt, next: Moment?) -> Look {
  claim (result == :reversed_on_receipts) == promises.is_reversed_on_receipts(attempt)

  if attempt.promised_back() >= approved_in_all(attempt) { return :reversed_on_receipts }
  if attempt.had_trouble() and not was_put_right(attempt, next) { return :left_in_trouble }
  :went_through
}

// How a charge looked, if it was approved for attempts that looked these two ways.
pub table combine(one: Look, other: Look) -> Look {
  :reversed_on_receipts | _                     => :reversed_on_receipts
  _                     | :reversed_on_receipts => :reversed_on_receipts
  :left_in_trouble      | :left_in_trouble      => :left_in_trouble
  _                     | _                     => :went_through
}

fn approved_in_all(attempt: Attempt) -> Int {
  attempt.events.sum(event => match event.detail {
    :approval(approval) => Int(approval.amount)
    else => 0
  })
}

// Whether the last receipt to say approved or declined, by the time `next`, said approved.
fn was_put_right(attempt: Attempt, next: Moment?) -> Bool {
  answers = attempt.events.filter_map(event => {
    :receipt(receipt) = event.detail else return none
    is_in_time = event.at <= (next else event.at)
    if is_in_time and receipt.says != :reversed { receipt.says } else { none }
  })

  answers.last() == Promise.approved
}
