// What terminals, the processor and staff report, and how it's written as a line of JSON.
import format
import json { Json }
import ./money { Amount }

// Ids are printed as they are, so one that could disturb a terminal is refused.
pub type Id = Text where is_id(it), "can't be blank or hold control characters"

fn is_id(text: Str) -> Bool {
  not text.is_blank() and not text.chars.any(char => char.is_unsafe_to_print())
}

pub type Method = credit | debit | pix | voucher | cash

// A terminal starts to collect `amount` toward `bill`, which is the whole of what's owed.
pub data Start {
  merchant: Id,
  terminal: Id,
  order: Id? = none,
  method: Method,
  amount: Amount,
  bill: Amount,
}

// `charge` is the processor's own id for the money that it took.
pub data Approval { charge: Id, amount: Amount }

// The processor gave back some or all of one charge.
pub data Refund { charge: Id, refund: Id, amount: Amount }

pub type Promise = approved | declined | reversed
pub data Receipt { says: Promise, amount: Amount }

// Staff rule that the attempt and `other` were one customer's, or that it began a new checkout.
pub data SameCustomer { other: Id, staff: Id }
pub data NewCustomer { staff: Id }

pub type Detail =
  | attempt(Start)
  | timeout  // The terminal stopped waiting for the processor.
  | cancel   // The cashier gave it up, which the processor may never hear of.
  | approval(Approval)
  | decline
  | reversal  // The processor undid the attempt, whether or not it had approved it.
  | refund(Refund)
  | receipt(Receipt)
  | same_customer(SameCustomer)
  | new_customer(NewCustomer)

pub Detail is Json { tag = :member("type") }

pub data Event { at: Moment, attempt: Id, detail: Detail }

pub fn Event.mentions(self, id: Str) -> Bool {
  if @attempt == id { return true }
  match @detail {
    :attempt(start) => start.merchant == id or start.terminal == id or start.order == id
    :approval(approval) => approval.charge == id
    :refund(refund) => refund.charge == id or refund.refund == id
    :same_customer(ruling) => ruling.other == id or ruling.staff == id
    :new_customer(ruling) => ruling.staff == id
    :timeout | :cancel | :decline | :reversal | :receipt(_) => false
  }
}

data Line { at: Moment, attempt: Id, detail: format.Flat<Detail> }
  where not (detail.value is :same_customer(ruling) and ruling.other == attempt),
    "a ruling's other attempt can't be its own"

Line is Json

// Unknown fields are refused. Otherwise a misspelled "order" would change the grouping, and a
// reversal with an "amount" would be taken for a reversal of everything.
pub fn parse(line: [u8]) -> Event {
  Line { at, attempt, detail } = json.decode_strict<Line>(line)
  Event { at, attempt, detail: detail.value }
}

// Says why a line was refused, beginning with the field at fault. The library's own text is for a
// log, so it hides names that came from the input, and gives their place in a text of one line.
pub fn explain(refusal: json.Error) -> Text {
  (_, some(hint)) =
    "{refusal.reason}".cut_text(" isn't allowed here") else return refusal.public_message()

  "\"{refusal.path}\": isn't allowed here{hint}"
}

// The money that an event names, if any.
pub fn Detail.amount(self) -> Amount? {
  match self {
    :attempt(start) => start.amount
    :approval(approval) => approval.amount
    :refund(refund) => refund.amount
    :receipt(receipt) => receipt.amount
    :timeout | :cancel | :decline | :reversal | :same_customer(_) | :new_customer(_) => none
  }
}
