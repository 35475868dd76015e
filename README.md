# Did the Customer Pay Twice

`paid-twice` reads what payment terminals and their processor reported, however late or repeated, and groups the attempts into checkouts. It tells support staff whether each customer was charged once, twice or never, which refunds to review, and which receipts were wrong. It keeps nothing between runs and moves no money, so when more notices arrive, run it again on all the files.

    stet build -o tmp/paid-twice
    tmp/paid-twice sample/terminals.jsonl sample/processor.jsonl

The report begins like this, and goes on to each checkout's story. All of it is in [sample/report.txt](sample/report.txt).

    4 checkouts
      1 charged twice
      1 unresolved
      1 never charged
      1 charged once, as a split bill
    Known to be charged R$ 435,30, with R$ 89,90 of it to refund.

    REFUNDS TO REVIEW
      A1 (padaria, order 1042): refund R$ 89,90 on charge N501, from attempt A1.

| Option | What it does |
|-|-|
| `--find 1042` | Shows only the checkouts that name this order, attempt, charge, refund, terminal or merchant |
| `--json` | Prints a line of JSON for each checkout, as in [sample/report.jsonl](sample/report.jsonl) |
| `--window 2m` | Sets the longest gap between attempts that are grouped by timing. It's 5 minutes by default |

With no file, or with `-`, it reads standard input. It exits with 0 after a report, with 1 if any line isn't a valid event, with 2 for a wrong option or a file that can't be read, and with 3 if the report couldn't be written. Each bad line is named, and there's then no report. A million events take about 3 seconds and 700 MB.

## Events
Each line is a JSON object, and the lines can come in any order. Amounts are whole centavos.

    {"type":"approval","attempt":"A1","at":"2027-01-05T12:47:12-03:00","charge":"N501","amount":8990}

Every event has a `type`, the id of its `attempt`, and a time `at` in RFC 3339 form, with its offset. A field that isn't listed here is refused.

| `type` | From | Other fields |
|-|-|-|
| `attempt` | terminal | `merchant`, `terminal`, `method` (`credit`, `debit`, `pix`, `voucher` or `cash`), `amount`, `bill`, and `order` if there is one. `bill` is the whole bill, even when `amount` is only a part of it |
| `timeout` | terminal | None |
| `receipt` | terminal | `says` (`approved`, `declined` or `reversed`) and `amount` |
| `approval` | processor | `charge`, which is the processor's id for the money that it took, and `amount` |
| `decline` | processor | None |
| `reversal` | processor | None. It undoes the whole attempt, even if the approval arrives after it |
| `refund` | processor | `charge`, the `refund`'s own id, and `amount`, which may be a part of the charge |

Ids are strings. Those of attempts and charges have to be unique across all the files, and those of orders within their merchant, so put the terminal or the date in front of a counter that starts over. For cash, the till reports the `approval` itself.

An event that differs from another only in its time is a repeat, and the earliest time is kept. A repeat changes no verdict or total, with one exception: an attempt's record or a receipt that comes again with an *earlier* time. That moves it, which can change what's grouped by timing.

## How it decides
Attempts for the same order are one checkout. Where there's no order to go by, an attempt joins the latest checkout with the same merchant, terminal and bill, if it starts within the window of the attempt before it, and its amount fits what still *looked* unpaid at the terminal. An attempt for less than its bill can be up to 10% over that, with no rounding: with R$ 50,00 unpaid, R$ 55,00 fits and R$ 55,01 doesn't. While nothing looks paid, any amount fits. So a retry after a timeout joins, and so does the next part of a split bill, but the next customer to buy the same coffee doesn't.

If an order's attempts name different bills, the largest that money is held toward counts, unless the payments that went through settle a lower one exactly. So when a card times out at R$ 100,00 but is charged, and the customer pays a bill of R$ 95,00 by Pix, the card is refunded. Charges that together hold exactly the larger bill are still a split.

| Verdict | In JSON | When |
|-|-|-|
| charged once | `once` | One charge pays the bill exactly |
| charged once, as a split bill | `split` | Several charges add up to the bill |
| charged twice | `twice` | The bill would be covered without one of the charges |
| charged more than the bill | `overpaid` | Too much was paid, but no whole charge is spare |
| charged less than the bill | `short` | Only some of the bill is paid |
| never charged | `never_charged` | Every attempt was declined, reversed or refunded |
| unresolved | `unresolved` | The processor hasn't answered an attempt, a record is missing, or notices contradict each other |

A checkout that's already paid over its bill is flagged even while another of its attempts has no answer, and that attempt is listed as waiting. [NOTES.md](NOTES.md) has the finer rules.

## Limits that staff need to know
- **Timing can take the next customer for a retry, or for the rest of a split.** A refund that rests on it says so. Check that it's one customer.
- **With no order, a retry can be missed.** That happens if it comes after the window, at another terminal or with another bill (as with a Pix discount), or if the timeout was never reported. The customer then shows as charged once in each of two checkouts, and nothing points that out. A part that's more than 10% over what looks unpaid also starts another checkout, and so does a whole bill after a part.
- **An order's id that's used again joins different customers.** Events can't tell that from a customer who came back, so the refund is still proposed. If two of the checkout's attempts in a row start more than an hour apart, whatever `--window` is, its story and each of its refunds say "Attempts are over an hour apart: check that the order's id wasn't reused", and `far_apart` is true in its JSON. An id that's reused within the hour gets no warning.
- **Events don't say who paid.** If the parts of a split that went through don't add up to exactly the bill, as when the last payer adds a tip or gives up after a timeout, the refund can go to the wrong person.
- **A tip counts only if `bill` includes it.** Otherwise it shows as paid over the bill, and is proposed as a refund.
- **A part that's sent as its own bill is wrong input.** It isn't refused, and the parts can then be flagged as duplicates.
- **Notices that contradict each other hold up a refund.** The checkout is unresolved until the input is corrected or the missing notice arrives.
- **An attempt's receipts with the same words and amount count as one.** So if R$ 20,00 is promised back twice and returned once, nothing is listed.
- **Of a terminal's two times for one event, the earlier counts.** A copy that's dated earlier can regroup attempts, and so change verdicts and totals.

Making a refund can still lead to another, in these ways:
- **It lowers the bill.** If an order's attempts name different bills and no lower one was settled, a refund can empty the last charge toward the largest. Say that a card for R$ 100,00 and two Pix payments of a R$ 95,00 bill all timed out and were charged. R$ 190,00 is proposed, and the next run proposes R$ 5,00 more.
- **Only some of a checkout's refunds are made.** With different bills, the next run can then choose another bill and other refunds, or take what's left for a split. Make them all, in full, before you run it again.
- **Its notice isn't in the files yet.** The same refund is then proposed again.
- **It's made at the terminal within the window.** A receipt that says reversed can make the bill look unpaid, so that the next customer is grouped with it by timing.
- **It settles a contradiction.** Once a charge that was both approved and declined has all gone back, any refund that it held up is proposed.

## What's proved, and what's tested
Proved, from the events as they were parsed:
- **Repeats and order.** Events can arrive in any order, and again with the same or a later time, and every checkout keeps its verdict, charges, refunds and receipts. A repeat with an earlier time gives the checkouts that it would have given as the only copy.
- **Nothing lost or doubled.** Every attempt is in exactly one checkout, with all of its events. Every charge that a notice names is either counted once or questioned.
- **What a charge holds.** It's the amount that was approved, less each of its refunds once, or nothing after a reversal. A charge is counted only if its notices agree, and questioned only if they really conflict or another checkout names it.
- **Timeouts.** A checkout is called charged once, split, short or never charged only if the processor has approved, declined or reversed every attempt in it. An unresolved one has an open question that's true.
- **Verdicts.** Unless a record is missing or notices conflict, a checkout is flagged exactly when its charges hold more than the bill, so parts that add up to the bill never are. Each verdict means what the table above says, and the bill is chosen as NOTES.md says.
- **Refunds.** A flagged checkout's refunds leave exactly the bill that it shows paid, and no other has any. No charge is named in two refunds, or gives back more than it holds.
- **Discounts.** If the charges that didn't look failed settle a lower bill, none of them is refunded, and a flagged checkout refunds all the others in full. A checkout whose money is all toward one bill, and is exactly that much, has no refunds.
- **Reused orders.** `far_apart` is true exactly when a checkout has an order, and one of its attempts starts more than an hour after the one that's listed before it. Each of its refund lines then ends with the warning.
- **Receipts.** A checkout lists just the receipts that are unconfirmed, or wrong by the rules in NOTES.md, whether they say approved, declined or reversed.
- **The lists.** Each refund and each listed receipt has a line in the text of its section of the report, and an entry in its checkout's row for the JSON.

The proofs cover runs that finish, and don't rule out a crash or running out of memory. These are only tested:
- Which attempts belong together, and that they're listed in the order that they started. The proofs hold for any grouping, so a wrong one could still flag two customers as one. It's compared with a slow model, and with a simulated shop whose true story has to be recovered.
- That a processor's notice or a timeout changes no verdict or total when it's repeated with an *earlier* time.
- Which charges looked failed, and that a discounted checkout has nothing more to refund when it's run again with its refunds' notices.
- Which charge is chosen for any other refund, and so which of the people who split a bill gets it. In the simulated shop, each is left paying just their own part, unless the last of them gives up or the parts come to more than the bill.
- Which reason is given for a wrong receipt.
- Reading and parsing the lines, `--find`, the summary, the stories, each line's wording and figures, and writing out the report and the JSON. That includes printing the same bytes for any order of arrival.

The tests also use random events that contradict each other, and run a million events through the built program. That the amounts are small enough to add up exactly is checked as they're read.

The main claims are on `Checkout` and `review_all` in [src/checkouts.stet](src/checkouts.stet). Their terms are defined in [src/notices.stet](src/notices.stet) and [src/promises.stet](src/promises.stet).
