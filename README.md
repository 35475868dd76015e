# Did the Customer Pay Twice

`paid-twice` reads what payment terminals and their processor reported, however late or repeated, and groups the attempts into checkouts. It tells support staff whether each customer was charged once, twice or never, which refunds to review, and which receipts were wrong. It keeps nothing between runs and moves no money, so when more notices arrive, run it again on all the files.

    stet build -o tmp/paid-twice
    tmp/paid-twice sample/terminals.jsonl sample/processor.jsonl

The report begins like this, and goes on to each checkout's story. All of it is in [sample/report.txt](sample/report.txt).

    4 checkouts
      1 charged twice
      1 unresolved
      1 never charged
      1 charged once, as a split bill
    Known to be charged R$ 435,30, with R$ 89,90 of it to refund.

    REFUNDS TO REVIEW
      A1 (padaria, order 1042): refund R$ 89,90 on charge N501, from attempt A1.

| Option | What it does |
|-|-|
| `--find 1042` | Shows only the checkouts that name this order, attempt, charge, refund, terminal or merchant |
| `--json` | Prints a line of JSON for each checkout, as in [sample/report.jsonl](sample/report.jsonl) |
| `--window 2m` | Sets the longest gap between attempts that are grouped by timing. It's 5 minutes by default |

With no file, or with `-`, it reads standard input. It exits with 0 after a report, with 1 if any line isn't a valid event, with 2 for a wrong option or a file that can't be read, and with 3 if the report couldn't be written. Each bad line is named, and there's then no report. A million events take about 3 seconds and 700 MB.

## Events
Each line is a JSON object, and the lines can come in any order. Amounts are whole centavos.

    {"type":"approval","attempt":"A1","at":"2027-01-05T12:47:12-03:00","charge":"N501","amount":8990}

Every event has a `type`, the id of its `attempt`, and a time `at` in RFC 3339 form, with its offset. A field that isn't listed here is refused.

| `type` | From | Other fields |
|-|-|-|
| `attempt` | terminal | `merchant`, `terminal`, `method` (`credit`, `debit`, `pix`, `voucher` or `cash`), `amount`, `bill`, and `order` if there is one. `bill` is the whole bill, even when `amount` is only a part of it |
| `timeout` | terminal | None |
| `receipt` | terminal | `says` (`approved`, `declined` or `reversed`) and `amount` |
| `approval` | processor | `charge`, which is the processor's id for the money that it took, and `amount` |
| `decline` | processor | None |
| `reversal` | processor | None. It undoes the whole attempt, even if the approval arrives after it |
| `refund` | processor | `charge`, the `refund`'s own id, and `amount`, which may be a part of the charge |

Ids are strings. Those of attempts and charges have to be unique across all the files, and those of orders within their merchant, so put the terminal or the date in front of a counter that starts over. For cash, the till reports the `approval` itself.

An event that differs from another only in its time is a repeat, and the earliest time is kept. A repeat changes no verdict or total, with one exception: an attempt's record or a receipt that comes again with an *earlier* time. That moves it, which can change what's grouped by timing.

## How it decides
Attempts for the same order are one checkout. Where there's no order to go by, an attempt joins the latest checkout with the same merchant, terminal and bill, if it starts within the window of the attempt before it, and its amount fits what still *looked* unpaid at the terminal. So a retry after a timeout joins, and so does the next part of a split bill, but the next customer to buy the same coffee doesn't.

| Verdict | In JSON | When |
|-|-|-|
| charged once | `once` | One charge pays the bill exactly |
| charged once, as a split bill | `split` | Several charges add up to the bill |
| charged twice | `twice` | The bill would be covered without one of the charges |
| charged more than the bill | `overpaid` | Too much was paid, but no whole charge is spare |
| charged less than the bill | `short` | Only some of the bill is paid |
| never charged | `never_charged` | Every attempt was declined, reversed or refunded |
| unresolved | `unresolved` | The processor hasn't answered an attempt, a record is missing, or notices contradict each other |

A checkout that's already paid over its bill is flagged even while another of its attempts has no answer, and that attempt is listed as waiting. [NOTES.md](NOTES.md) has the finer rules.

## What's proved, and what's tested
Proved, for every input:
- Reading an event again adds nothing to what's known, and can only move that event's time earlier.
- A checkout is called charged once, split, short or never charged only if the processor has approved, declined or reversed every attempt in it.
- "Once" and "split" mean that its charges hold exactly the bill, and "never" that they hold nothing.
- Charges that add up to the bill, or to less, are never flagged, and get no refund.
- A flagged checkout's refunds leave exactly the bill paid, and none is for more than its charge still holds.

Those proofs take a checkout's attempts, bill and charges as given. Finding them is only tested, and so are the choice of which charge to refund, the list of wrong receipts, the report's text, and what repeats and the order of arrival do to a verdict or a total. The tests include a simulated shop whose true story has to be recovered, random events that contradict each other, and a million events through the built program.

That the amounts are small enough to add up exactly is checked as they're read.
