# Did the Customer Pay Twice

When a payment times out, the customer often tries again, and both tries may be charged. `paid-twice` is a command for support staff that finds out whether that happened. It reads what payment terminals and their processor reported, however late or repeated, and groups the attempts to pay for one purchase into a *checkout*. It then says whether each customer was charged once, twice or never, which refunds to review, and which receipts were wrong.

It moves no money and keeps nothing between runs, so when more notices arrive, run it again on all the files.

## Running it
From this folder, build it and run it on the sample's [events](#events):

    stet build -o tmp/paid-twice
    tmp/paid-twice sample/terminals.jsonl sample/processor.jsonl

The report begins like this. It goes on to possible retries, wrong receipts, missing evidence and each checkout's story, as [sample/report.txt](sample/report.txt) shows.

    4 checkouts
      1 charged twice
      1 unresolved
      1 never charged
      1 charged once, as a split bill
    Known to be charged R$ 435,30, with R$ 89,90 of it to refund.

    REFUNDS TO REVIEW
      A1 (padaria, order 1042): refund R$ 89,90 on charge N501, from attempt A1.

Read the [limits](#limits-that-staff-need-to-know) before you make a refund.

| Option | What it does |
|-|-|
| `--find 1042` | Shows only the checkouts that name this order, attempt, charge, refund, terminal, merchant or member of staff |
| `--json` | Prints a line of JSON for each checkout, as in [sample/report.jsonl](sample/report.jsonl) |
| `--window 2m` | Sets the longest gap between attempts that are grouped by timing, which is 5 minutes by default |

With no file, or with `-`, it reads standard input. If any line isn't a valid event, it names each one, prints no report and exits with 1. It exits with 2 for a wrong option or a file that can't be read, and with 3 if the report couldn't be written. A million events take 3 to 6 seconds, and 700 MB to 1.2 GB.

## What's proved, and what's only tested
A checkout is *flagged* if it's charged twice or more than the bill. A charge is *questioned* if it's left out of the totals and listed in WAITING FOR EVIDENCE. A charge [*looked failed*](#refunds) if the terminal led the customer to think so, and otherwise it *went through*.

These are proved, from the events as they were parsed, for every run that finishes:
- **Repeats and order.** Events can arrive in any order, and again with the same or a later time, and no checkout changes. A repeat with an earlier time gives the checkouts that it would have given as the only copy.
- **Nothing is lost or doubled.** Every attempt is in exactly one checkout, with all of its events. Every charge is either counted once or questioned, and it's questioned only if its notices conflict, it has no approval, or another checkout names it.
- **Charges.** A counted charge holds what was approved, less each of its refunds once, or nothing after a reversal. It holds money only if its notices agree, and a cancel is never a conflict.
- **Timeouts and cancels.** A checkout is unresolved or flagged until each attempt has the processor's answer, or a cancel that counts as a decline by the rule below. An unresolved checkout always has a true reason.
- **Verdicts.** A checkout is flagged exactly when its charges hold more than the bill, unless a record is missing, notices conflict, a ruling is unusable or it has to wait for an answer. So parts that add up to the bill never are. The bill and the verdict follow the rules below.
- **Refunds.** Only a flagged checkout has refunds, and they return exactly what was paid over its bill. No charge is named in two refunds, or gives back more than it holds. The first two [steps](#refunds) of choosing them are followed.
- **Discounts.** If the charges that went through settle a lower bill, none of them is refunded. A checkout has no refunds once its charges are all toward one bill, and hold exactly that much.
- **Rulings.** Two attempts that a usable `same_customer` names are in one checkout. If a checkout has a `same_customer` whose other attempt isn't in it, it's unresolved and has no refunds.
- **Reused orders.** A checkout is marked `far_apart` exactly when it has an order, and an attempt starts over an hour after the one that's listed before it. Each of its refund lines then ends with a warning that the order's id may have been reused.
- **Possible retries.** The search picks at most three for a checkout, and only ones that meet the conditions below. It changes no verdict, total or refund.
- **Receipts.** A checkout lists just the receipts that are unconfirmed, or wrong by the rules in [NOTES.md](NOTES.md).
- **The lists.** Each refund and each listed receipt has a line in the text of its section of the report, and an entry in its checkout's row for the JSON.

The proofs don't rule out a crash or running out of memory. These are only tested:
- **Grouping** is compared with a slow model and a simulated shop, so a mistake there could still flag two customers as one. That includes the order of attempts, a checkout's merchant and order, and all else that rulings do.
- **Which charges looked failed** is taken as given by the proofs, except that one that was reversed on its receipts always does.
- **The third step of choosing refunds** is tested, and so is the order that they're listed in. In the simulated shop, each person who splits a bill is left paying just their own part, unless the last one gives up, the parts come to more than the bill, or the refunds have to wait.
- **Later runs** are tried on random orders. A refund that's proposed while waiting is still due once every answer is in, and a discounted checkout has nothing more to refund once its refunds are made.
- **Times that shouldn't matter** are moved at random. No verdict or total changes when a processor's notice, a timeout, a cancel or a ruling is repeated with an earlier time, or when a cancel's or a ruling's own time moves.
- **The search for possible retries** is compared with a slow model, to see that it misses none and puts the closest first. That the report and the JSON name the ones that it picked is also tested.
- **Input and output** are tested on examples, on random events and at full size. That covers parsing, `--find`, the summary, the stories, the reason for a wrong receipt, each line's wording and figures, and printing the same bytes for any order of arrival.

That the amounts are small enough to add up exactly is checked as they're read.

Run `stet prove` for the proofs, and `stet test --scripts` for the tests. To read the code, start with the claims on `Checkout` and the function `review`, in [src/checkouts.stet](src/checkouts.stet).

## Events
Each line is a JSON object, and the lines can come in any order. Amounts are whole centavos.

    {"type":"approval","attempt":"A1","at":"2027-01-05T12:47:12-03:00","charge":"N501","amount":8990}

Every event has a `type`, the id of its `attempt`, and a time `at` in RFC 3339 form, with its offset. A field that isn't listed here is refused.

| `type` | From | Other fields |
|-|-|-|
| `attempt` | terminal | `merchant`, `terminal`, `method` (`credit`, `debit`, `pix`, `voucher` or `cash`), `amount`, `bill`, and `order` if there is one. `bill` is the whole bill, even when `amount` is only a part of it |
| `timeout` | terminal | None |
| `cancel` | terminal | None. The cashier gave the attempt up, which the processor may never hear of |
| `receipt` | terminal | `says` (`approved`, `declined` or `reversed`) and `amount` |
| `approval` | processor, or the till for cash | `charge`, which is the processor's id for the money that it took, and `amount` |
| `decline` | processor | None |
| `reversal` | processor | None. It undoes the whole attempt, even if the approval arrives after it |
| `refund` | processor | `charge`, the `refund`'s own id, and `amount`, which may be a part of the charge |
| `same_customer` | staff | `other`, which is another attempt's id, and `staff`, the id of whoever ruled |
| `new_customer` | staff | `staff` |

Ids are strings. Those of attempts and charges have to be unique across all the files, and those of orders within their merchant, so put the terminal or the date in front of a counter that starts over. An event that differs from another only in its time is a repeat, and the earliest time is kept.

## How it decides
[NOTES.md](NOTES.md) has the finer rules, and those that must always hold.

### Checkouts and bills
Attempts for the same order are one checkout. With no order to go by, they're grouped *by timing*. An attempt then joins the latest checkout with the same merchant, terminal and bill, if it starts within the window of the attempt before it, and its amount fits what still looked unpaid. So a retry after a timeout joins, and so does the next part of a split bill, but the next customer to buy the same coffee doesn't.

If the attempts name different bills, the largest that money is held toward counts, or with none held, the largest of all. A lower bill counts in its place if the charges that went through are all toward that one and pay it exactly, as with a discount for Pix. But if all the charges together hold exactly the largest bill, they're a split of it.

### Verdicts
| Verdict | In JSON | When |
|-|-|-|
| charged once | `once` | One charge pays the bill exactly |
| charged once, as a split bill | `split` | Several charges add up to the bill, however they looked |
| charged twice | `twice` | The bill would be covered without one of the charges |
| charged more than the bill | `overpaid` | Too much was paid, but no whole charge is spare |
| charged less than the bill | `short` | Only some of the bill is paid |
| never charged | `never_charged` | Every attempt was declined, reversed or refunded |
| unresolved | `unresolved` | An attempt is waited for, a record is missing, notices contradict each other, or a ruling is unusable |

An attempt is *waited for* until the processor approves, declines or reverses it. A canceled attempt with no answer counts as declined instead, unless it also timed out or has a receipt that says approved or reversed. Once the processor answers, its word stands.

While an attempt is waited for, a checkout that's over its bill is flagged only if all its attempts name one bill, and either each is for exactly that bill, or the charges that went through hold exactly that much. Otherwise it has to wait, since the answer could change who's refunded.

### Refunds
A charge *looked failed* after a timeout, a cancel or a receipt that says declined, unless a receipt then said approved before the checkout's next attempt began. It also looked failed if it was *reversed on its receipts*, which means that its attempt's receipts that say reversed add up to at least all that was approved for that attempt.

What was paid over the bill is refunded in three steps:
1. Charges that were reversed on their receipts go back before any other, in part if less than that is over the bill.
2. If the charges that went through hold at least the bill, every charge that looked failed is refunded in full.
3. Any further refund is chosen among the rest, keeping the parts of a split that went through if they add up to the bill.

### Possible retries
A customer who times out and pays again at another terminal shows as charged once in each of two checkouts. POSSIBLE RETRIES points out where that may have happened. **The list is a guess** from times and bills alone, so it can name strangers.

A checkout is *left open* if its charges that went through hold less than its bill, and it has a timeout with no answer, or a charge that looked failed and holds money. It lists up to three other checkouts at its merchant, with the closest bill first. Each starts after the open one's last attempt starts, by 30 minutes at most, and has a bill within 10% of the open one's. A checkout isn't listed if it was never charged, or if its first attempt is ruled a new customer.

To follow one up, read both stories with `--find`, and ask the merchant or the customer whether it was one purchase. Then add a ruling, and run it again.

### Rulings
Staff correct the grouping by adding a line to any input file. This one says that B1 was a retry of A1:

    {"type":"same_customer","attempt":"B1","at":"2027-01-05T14:00:00-03:00","other":"A1","staff":"ana"}

- `same_customer` joins the checkouts of its two attempts, even with different orders, bills or terminals. Unless terminals of one merchant have reported both attempts, it's *unusable*, and joins nothing.
- `new_customer` cuts its attempt from the earlier one that it joined. Later attempts that joined it stay with it.

Both together move an attempt to another checkout. Keep a ruling in the files for every run. To undo it, delete its line and any copies, since a later ruling doesn't replace an earlier one.

## Limits that staff need to know
Attempts can be grouped wrongly:
- **Timing can take the next customer for a retry, or for the rest of a split.** A refund that rests on timing says so. Check that it's one customer.
- **With no order, a retry can be missed.** That happens if it comes after the window, at another terminal or with another bill, or if the timeout or the cancel was never reported. POSSIBLE RETRIES points it out only if it meets that list's conditions.
- **With no order, a later payment can start another checkout.** A part that's more than 10% over what looks unpaid does, and so does a whole bill after a part.
- **A cancel after a receipt that says approved doesn't make the attempt look unpaid,** so with no order, its replacement is another checkout.
- **With no order, a part that's reversed with no receipt for that still looks paid,** so paying it again starts another checkout.
- **An order's id that's used again joins different customers,** and the refund is still proposed. If two attempts in a row start over an hour apart, the story and each refund have a warning, but an id that's reused within the hour gets none. To part the customers, rule the later one's first attempt a `new_customer`.
- **`same_customer` means one purchase, and is taken on trust.** If it ties two things that one person bought, they share one bill, and the rest is proposed as a refund.
- **A record or a receipt that's repeated with an earlier time can regroup attempts,** and so change verdicts and totals.

A refund can be wrong or missing:
- **Events don't say who paid.** If the parts of a split that went through don't add up to exactly the bill, as when the last payer adds a tip or gives up after a timeout, the refund can go to the wrong person.
- **A tip counts only if `bill` includes it.** Otherwise it's proposed as a refund.
- **A lower bill counts as a discount however low it is.** If a card for R$ 100,00 times out and is charged, and a bill of R$ 5,00 is then paid on that order, the R$ 100,00 is proposed.
- **A part that's sent as its own bill is wrong input.** It isn't refused, and the parts can then be flagged as duplicates.
- **Money that's given back for a returned item counts against a duplicate,** since events don't say what a refund is for.
- **A customer who gave up and was charged may be in no list,** with only a remark in their story.
- **A receipt that reverses only a part doesn't steer a refund,** so someone else may be refunded. The receipt is still listed if its money hasn't gone back.
- **An attempt's receipts with the same words and amount count as one.** So if R$ 20,00 is promised back twice and returned once, nothing is listed. Nor do two receipts that each reverse half of a charge add up to all of it.

Evidence can be late:
- **A cancel is believed until the processor answers.** A later approval can turn never charged into charged once, or once into twice.
- **A refund can wait on an answer that never comes,** however much is over the bill. WAITING FOR EVIDENCE names the attempt, so ask the processor about it.
- **Notices that contradict each other hold up a refund,** until the input is corrected or the missing notice arrives.
- **A refund that's proposed while waiting can still change,** if attempts are regrouped, notices contradict each other, a charge was refunded earlier, an approval is for another amount than its attempt, or the missing answer names a charge that was already made.

Making a refund can lead to another:
- **The same refund is proposed again** until its notice is in the files.
- **A refund can lower the bill,** if no lower one was settled and it empties the last charge toward the largest. The next run may then propose more.
- **Making only some of a checkout's refunds can change the rest.** With different bills, the next run can choose another bill, or take what's left for a split. Make them all, in full, before you run it again.
- **A refund at the terminal, within the window, can make the bill look unpaid,** so that the next customer is grouped with it by timing.
- **A refund can settle a contradiction.** Once a charge that was both approved and declined has all gone back, any refund that it held up is proposed.
