// Short ways to write all of one attempt's events, as in `charged_late(payment(0, "a"))`.
import ./events { Event, Id, Promise, Start }
import ./money { Amount }
import ./samples { approval, cancel, decline, noon_plus, receipt, timeout }

// An attempt that begins at `second`. `charge` is the id that its charge gets, if it's approved.
pub data Payment { second: Int, id: Id, start: Start, charge: Id, prints_receipt: Bool }

// It takes what `samples.start` does, and names its charge as `samples.approval` does.
pub fn payment(
  second: Int,
  id: Id,
  amount: Amount = 100,
  bill: Amount = 100,
  order: Id? = none,
  terminal: Id = "T1",
  prints_receipt: Bool = false,
) -> Payment {
  start = Start { merchant: "shop", terminal, order, method: :credit, amount, bill }
  Payment { second, id, start, charge: "c{id}", prints_receipt }
}

pub fn Payment.record(self) -> Event {
  Event { at: noon_plus(@second), attempt: @id, detail: :attempt(@start) }
}

fn Payment.approval_after(self, seconds: Int) -> Event {
  approval(@second + seconds, @id, @start.amount, @charge)
}

fn Payment.receipts_after(self, seconds: Int, says: Promise) -> List<Event> {
  if @prints_receipt { [receipt(@second + seconds, @id, says, @start.amount)] } else { [] }
}

// It went through at the terminal, but the processor's approval hasn't arrived.
pub fn unanswered(tried: Payment) -> List<Event> {
  [tried.record()] + tried.receipts_after(4, :approved)
}

pub fn paid(tried: Payment) -> List<Event> { unanswered(tried) + [tried.approval_after(3)] }

pub fn timed_out(tried: Payment) -> List<Event> {
  [tried.record(), timeout(tried.second + 30, tried.id)] + tried.receipts_after(31, :declined)
}

pub fn charged_late(tried: Payment) -> List<Event> {
  timed_out(tried) + [tried.approval_after(1800)]
}

pub fn declined_late(tried: Payment) -> List<Event> {
  timed_out(tried) + [decline(tried.second + 1800, tried.id)]
}

pub fn canceled(tried: Payment) -> List<Event> {
  [tried.record(), cancel(tried.second + 15, tried.id)]
}
