// Short ways to write events in tests. A time is in seconds after noon in Brasília.
import ./events { Approval, Event, Id, NewCustomer, Promise, Receipt, Refund, SameCustomer, Start }
import ./journal { Journal }
import ./money { Amount }

pub fn noon_plus(seconds: Int) -> Moment { Moment.from_seconds(1_799_161_200 + seconds) }

pub fn start(
  second: Int,
  attempt: Id,
  amount: Amount = 100,
  bill: Amount = 100,
  order: Id? = none,
  terminal: Id = "T1",
  merchant: Id = "shop",
) -> Event {
  detail = Start { merchant, terminal, order, method: :credit, amount, bill }
  Event { at: noon_plus(second), attempt, detail: :attempt(detail) }
}

pub fn timeout(second: Int, attempt: Id) -> Event {
  Event { at: noon_plus(second), attempt, detail: :timeout }
}

pub fn cancel(second: Int, attempt: Id) -> Event {
  Event { at: noon_plus(second), attempt, detail: :cancel }
}

// Unless it's given, the charge's id is the attempt's with "c" before it.
pub fn approval(second: Int, attempt: Id, amount: Amount = 100, charge: Id? = none) -> Event {
  detail = Approval { charge: charge else "c{attempt}", amount }
  Event { at: noon_plus(second), attempt, detail: :approval(detail) }
}

pub fn decline(second: Int, attempt: Id) -> Event {
  Event { at: noon_plus(second), attempt, detail: :decline }
}

pub fn reversal(second: Int, attempt: Id) -> Event {
  Event { at: noon_plus(second), attempt, detail: :reversal }
}

pub fn refund(
  second: Int,
  attempt: Id,
  amount: Amount = 100,
  id: Id = "r",
  charge: Id? = none,
) -> Event {
  detail = Refund { charge: charge else "c{attempt}", refund: id, amount }
  Event { at: noon_plus(second), attempt, detail: :refund(detail) }
}

pub fn receipt(second: Int, attempt: Id, says: Promise, amount: Amount = 100) -> Event {
  Event { at: noon_plus(second), attempt, detail: :receipt(Receipt { says, amount }) }
}

pub fn same_customer(second: Int, attempt: Id, other: Id, staff: Id = "ana") -> Event {
  Event { at: noon_plus(second), attempt, detail: :same_customer(SameCustomer { other, staff }) }
}

pub fn new_customer(second: Int, attempt: Id, staff: Id = "ana") -> Event {
  Event { at: noon_plus(second), attempt, detail: :new_customer(NewCustomer { staff }) }
}

pub fn journal_of(reported: [Event]) -> Journal {
  var known = Journal.new()
  for event in reported { known.record(event) }
  known
}
