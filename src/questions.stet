// What keeps a checkout from being settled.
import ./attempts { Attempt }
import ./events { Id }
import ./notices

// A missing answer can only add money, so it holds up a refund only if it could change who gets it.
// Any other question means that the evidence is incomplete or wrong, so it holds up every refund.
pub table Reason        | blocks_refunds: Bool | subject: Str | problem: Str {
  timed_out             | false                | "attempt"    | "timed out, and the processor hasn't answered"
  unanswered            | false                | "attempt"    | "has no answer from the processor"
  no_record             | true                 | "attempt"    | "hasn't been reported by a terminal"
  records_differ        | true                 | "attempt"    | "has terminal records that differ"
  unusable_ruling       | true                 | "attempt"    | "has a ruling that names an attempt that's missing or at another merchant"
  approvals_differ      | true                 | "charge"     | "was approved for different amounts"
  approved_and_declined | true                 | "charge"     | "was approved, but its attempt was also declined"
  refunds_differ        | true                 | "charge"     | "has a refund that was reported with different amounts"
  refunded_too_much     | true                 | "charge"     | "has refunds for more than was approved"
  never_approved        | true                 | "charge"     | "has a refund, but no approval"
  in_two_checkouts      | true                 | "charge"     | "is also named in another checkout"
}

// `id` is an attempt's or a charge's, as the reason's `subject` says.
pub data Question { reason: Reason, id: Id }

pub fn Question.text(self) -> Text { "{@reason.subject} {@id} {@reason.problem}" }

pub spec fn is_about_attempt(reason: Reason) -> Bool {
  reason is :timed_out | :unanswered | :no_record | :records_differ | :unusable_ruling
}

// Whether anything is wrong, other than that an answer hasn't come yet.
pub spec fn are_blocking(asked: [Question]) -> Bool {
  any question in asked { question.reason is not :timed_out | :unanswered }
}

pub spec fn is_questioned(asked: [Question], charge: Id) -> Bool {
  any question in asked {
    question.id == charge and not is_about_attempt(question.reason)
  }
}

// Whether `reason` is true of the attempt, whose checkout has the attempts `tried`.
pub spec fn applies(reason: Reason, attempt: Attempt, tried: [Attempt]) -> Bool {
  records = attempt.events.count(event => event.detail is :attempt(_))
  match reason {
    :timed_out => not notices.is_answered(attempt) and notices.says(attempt.events, :timeout)
    :unanswered => notices.is_waiting(attempt) and not notices.says(attempt.events, :timeout)
    :no_record => records == 0
    :records_differ => records > 1
    :unusable_ruling => any event in attempt.events {
      event.detail is :same_customer(ruling) and not any other in tried { other.id == ruling.other }
    }
    else => false
  }
}

// A usable ruling has put both its attempts in one checkout, so any other ruling is unusable.
fn has_unusable_ruling(attempt: Attempt, in_checkout: Set<Id>) -> Bool {
  attempt.events.any(
    event => event.detail is :same_customer(ruling) and not in_checkout.has(ruling.other)
  )
}

spec fn are_ids_of(ids: Set<Id>, tried: [Attempt]) -> Bool {
  every id: Id {
    ids.has(id) == any attempt in tried { attempt.id == id }
  }
}

fn about_attempt(attempt: Attempt, in_checkout: Set<Id>) -> List<Question> {
  claim every question in result { question.id == attempt.id }
  claim every tried: List<Attempt> {
    if are_ids_of(in_checkout, tried) {
      (every question in result { applies(question.reason, attempt, tried) })
        and every reason: Reason {
          if applies(reason, attempt, tried) {
            any question in result { question.reason == reason }
          }
        }
    }
  }

  var reasons = List<Reason>()
  records = attempt.events.count(event => event.detail is :attempt(_))
  if records == 0 { reasons.push(:no_record) }
  if records > 1 { reasons.push(:records_differ) }
  if attempt.is_waiting() {
    reasons.push(if attempt.has(:timeout) { :timed_out } else { :unanswered })
  }

  if has_unusable_ruling(attempt, in_checkout) { reasons.push(:unusable_ruling) }
  reasons.map(reason => Question { reason, id: attempt.id })
}

pub fn about_all(tried: [Attempt]) -> List<Question> {
  claim every question in result {
    any attempt in tried {
      attempt.id == question.id and applies(question.reason, attempt, tried)
    }
  }

  claim every attempt in tried {
    every reason: Reason {
      if applies(reason, attempt, tried) {
        any question in result { question.id == attempt.id and question.reason == reason }
      }
    }
  }

  in_checkout = Set.of(tried.map(attempt => attempt.id))
  prove are_ids_of(in_checkout, tried)
  tried.flat_map(attempt => about_attempt(attempt, in_checkout))
}
