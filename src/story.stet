// Tells one checkout's story in words.
import zone
import ./checkouts { Checkout }
import ./events { Detail, Start }
import ./journal { Journal }
import ./money { reais }
import ./retries { Retries }

// Brazil has had no summer time since 2019.
const brasilia = zone.Offset { seconds: -3 * 3600, name: "BRT" }

pub const far_apart_warning =
  "Attempts are over an hour apart: check that the order's id wasn't reused."

fn local_time(at: Moment) -> Text { brasilia.format("%F %T", at) }

// Mentions the bill, the merchant and the order only where they aren't the checkout's.
fn describe_start(start: Start, checkout: Checkout) -> Text {
  var text = "{start.method} attempt for {reais(start.amount)} at terminal {start.terminal}"
  if checkout.group.merchant != start.merchant { text += " of {start.merchant}" }
  if checkout.bill != start.bill { text += ", on a bill of {reais(start.bill)}" }
  if start.order != checkout.group.order {
    text += if start.order is some(order) { ", for order {order}" } else { ", with no order" }
  }

  text
}

fn describe(detail: Detail, checkout: Checkout) -> Text {
  match detail {
    :attempt(start) => describe_start(start, checkout)
    :timeout => "terminal timed out"
    :cancel => "canceled at the terminal"
    :approval(approval) => "processor approved {reais(approval.amount)} as charge {approval.charge}"
    :decline => "processor declined"
    :reversal => "processor reversed the attempt"
    :refund(refund) => "processor returned {reais(refund.amount)} of charge {refund.charge} as refund {refund.refund}"
    :receipt(receipt) => "receipt printed: {receipt.says}, {reais(receipt.amount)}"
    :same_customer(ruling) => "{ruling.staff} ruled: the same customer as attempt {ruling.other}"
    :new_customer(ruling) => "{ruling.staff} ruled: a new customer"
  }
}

fn remarks(checkout: Checkout, possible: Retries) -> List<Text> {
  var said = checkout.questions.map(question => "Open: {question.text()}.")
  if checkout.group.is_by_timing {
    said.push("Grouped by terminal, bill and time, with no order to confirm it.")
  }

  if checkout.is_far_apart { said.push(far_apart_warning) }

  // A customer who gave up after a timeout paid only once, but may have left with nothing.
  if checkout.verdict is :once | :split | :short {
    for charge in checkout.charges {
      if charge.looked_failed() and charge.kept() > 0 {
        said.push(
          "Charge {charge.id} looked failed at the terminal. Check that the sale went ahead."
        )
      }
    }
  }

  for id in possible.after(checkout) { said.push("May have been retried as checkout {id}.") }
  for id in possible.before(checkout) { said.push("May be a retry of checkout {id}.") }
  said
}

pub fn tell(checkout: Checkout, possible: Retries, known: Journal) -> Text {
  bill = if checkout.bill is some(amount) { reais(amount) } else { "unknown" }
  var text = "Checkout {checkout.name()}: {checkout.verdict.title}\n"
  text += "  Bill {bill}. Known to be charged {reais(checkout.kept())}.\n"
  for event in checkout.timeline() {
    text += "  {local_time(event.at)}  {event.attempt}  {describe(event.detail, checkout)}"
    repeats = known.repeats_of(event)
    text += if repeats > 0 { " (reported {repeats + 1} times)\n" } else { "\n" }
  }

  for remark in remarks(checkout, possible) { text += "  {remark}\n" }
  text
}
