# Did the Customer Pay Twice

`paid-twice` reads what payment terminals and their processor reported, however late or repeated, and groups the attempts into checkouts. It tells support staff whether each customer was charged once, twice or never, which refunds to review, which checkouts may be retries of others, and which receipts were wrong. It keeps nothing between runs and moves no money, so when more notices arrive, run it again on all the files.

    stet build -o tmp/paid-twice
    tmp/paid-twice sample/terminals.jsonl sample/processor.jsonl

The report begins like this, and goes on to each checkout's story. All of it is in [sample/report.txt](sample/report.txt).

    4 checkouts
      1 charged twice
      1 unresolved
      1 never charged
      1 charged once, as a split bill
    Known to be charged R$ 435,30, with R$ 89,90 of it to refund.

    REFUNDS TO REVIEW
      A1 (padaria, order 1042): refund R$ 89,90 on charge N501, from attempt A1.

| Option | What it does |
|-|-|
| `--find 1042` | Shows only the checkouts that name this order, attempt, charge, refund, terminal, merchant or member of staff. A possible retry's line stays if either of its checkouts is shown |
| `--json` | Prints a line of JSON for each checkout, as in [sample/report.jsonl](sample/report.jsonl) |
| `--window 2m` | Sets the longest gap between attempts that are grouped by timing. It's 5 minutes by default |

With no file, or with `-`, it reads standard input. It exits with 0 after a report, with 1 if any line isn't a valid event, with 2 for a wrong option or a file that can't be read, and with 3 if the report couldn't be written. Each bad line is named, and there's then no report. A million events take about 3 seconds and 700 MB, or 6 seconds and 1.2 GB if every checkout is left open at one merchant.

## Events
Each line is a JSON object, and the lines can come in any order. Amounts are whole centavos.

    {"type":"approval","attempt":"A1","at":"2027-01-05T12:47:12-03:00","charge":"N501","amount":8990}

Every event has a `type`, the id of its `attempt`, and a time `at` in RFC 3339 form, with its offset. A field that isn't listed here is refused, and the message names it.

| `type` | From | Other fields |
|-|-|-|
| `attempt` | terminal | `merchant`, `terminal`, `method` (`credit`, `debit`, `pix`, `voucher` or `cash`), `amount`, `bill`, and `order` if there is one. `bill` is the whole bill, even when `amount` is only a part of it |
| `timeout` | terminal | None |
| `cancel` | terminal | None. The cashier [canceled the attempt](#canceled-attempts) |
| `receipt` | terminal | `says` (`approved`, `declined` or `reversed`) and `amount` |
| `approval` | processor | `charge`, which is the processor's id for the money that it took, and `amount` |
| `decline` | processor | None |
| `reversal` | processor | None. It undoes the whole attempt, even if the approval arrives after it |
| `refund` | processor | `charge`, the `refund`'s own id, and `amount`, which may be a part of the charge |
| `same_customer` | staff | `other`, which is another attempt's id, and `staff`, the id of whoever ruled |
| `new_customer` | staff | `staff` |

Ids are strings. Those of attempts and charges have to be unique across all the files, and those of orders within their merchant, so put the terminal or the date in front of a counter that starts over. For cash, the till reports the `approval` itself.

An event that differs from another only in its time is a repeat, and the earliest time is kept. A repeat changes no verdict or total, with one exception: an attempt's record or a receipt that comes again with an *earlier* time. That moves it, which can change what's grouped by timing.

## How it decides
Attempts for the same order are one checkout, unless staff [rule otherwise](#rulings). Where there's no order to go by, an attempt joins the latest checkout with the same merchant, terminal and bill, if it starts within the window of the attempt before it, and its amount fits what still *looked* unpaid at the terminal. An attempt for less than its bill can be up to 10% over that, with no rounding: with R$ 50,00 unpaid, R$ 55,00 fits and R$ 55,01 doesn't. While nothing looks paid, any amount fits. So a retry after a timeout joins, and so does the next part of a split bill, but the next customer to buy the same coffee doesn't.

If an order's attempts name different bills, the largest that money is held toward counts, unless the payments that went through settle a lower one exactly. So when a card times out at R$ 100,00 but is charged, and the customer pays a bill of R$ 95,00 by Pix, the card is refunded. Charges that together hold exactly the larger bill are still a split.

| Verdict | In JSON | When |
|-|-|-|
| charged once | `once` | One charge pays the bill exactly |
| charged once, as a split bill | `split` | Several charges add up to the bill |
| charged twice | `twice` | The bill would be covered without one of the charges |
| charged more than the bill | `overpaid` | Too much was paid, but no whole charge is spare |
| charged less than the bill | `short` | Only some of the bill is paid |
| never charged | `never_charged` | Every attempt was declined, reversed or refunded, or has a cancel that counts as a decline |
| unresolved | `unresolved` | An attempt is waiting for the processor's answer, a record is missing, notices contradict each other, or a ruling is unusable |

While an attempt is waited for, a checkout that's already paid over its bill is flagged only if all its attempts name one bill, and either every attempt is for exactly that bill, or the charges that didn't look failed hold exactly that bill. Otherwise the missing answer could change who's refunded, so it's unresolved and has no refunds. Either way, that attempt is listed as waiting.

## Who's refunded
A charge *looked failed* after a timeout, a cancel or a receipt that says declined, unless a receipt that says approved put that right in time. It also looked failed if it was *reversed on its receipts*: its attempt's receipts that say reversed add up to at least all that was approved for that attempt, whatever the times and its other receipts. That counts for bills, refunds, possible retries, stories and the JSON, but doesn't change grouping.

Refunds return exactly what was paid over the bill:
1. Charges that were reversed on their receipts go back before any other, in part if less than that is over the bill.
2. If the charges that didn't look failed hold at least the bill, every charge that looked failed is refunded in full. So when Ana's half times out twice and is charged both times, and Bruno then pays the whole bill, Ana gets both back.
3. Any further refund is chosen among the rest, keeping the parts of a split that went through if they add up to the bill.

Charges that together hold exactly the bill are a split, however they looked. A checkout's refunds are listed with charges for the whole bill first, then those that looked failed, and then the latest. [NOTES.md](NOTES.md) has the finer rules.

## Canceled attempts
The processor often never hears of an attempt that the cashier canceled, as when the customer pays by Pix instead. So the terminal reports it, and the story says "canceled at the terminal".

    {"type":"cancel","attempt":"A1","at":"2027-01-05T12:00:15-03:00"}

- **With no answer from the processor,** the attempt counts as declined. It holds up no verdict, and its receipts that say declined are right. But it's still waited for if it also timed out, or if one of its receipts says approved or reversed. A cancel settles only its own attempt.
- **With an answer,** the processor's word stands. An approval isn't a contradiction, so the charge counts, and the receipts are judged by it.
- **Either way,** the attempt looks unpaid for grouping, and its charges look failed for bills, refunds and possible retries, whatever the cancel's time. A receipt that says approved puts that right, as it does after a timeout.

## Possible retries
A customer who times out and pays again at another terminal shows as charged once in each of two checkouts. POSSIBLE RETRIES points out where that may have happened. **The list is a guess,** from times and bills alone. It can name strangers and miss the real retry, and it never changes a verdict, a total or a refund.

A checkout is left open if its charges that didn't look failed hold less than its bill, and it has a charge that looked failed and holds money, or a timeout with no answer. Another checkout at that merchant is a possible retry of it if:
- it starts after the open one's last attempt starts, by 30 minutes at most, whatever `--window` is
- its bill is within 10% of the open one's, with no rounding
- its verdict isn't never charged, and its first attempt has no `new_customer` ruling

Each open checkout lists three at most, with the closest bill first. Both stories name the other checkout, and so do `possible_retries` and `possible_retry_of` in the JSON.

To get from a possible retry to its refund:
1. Find its line in the report.

       A1 (loja): may have been retried as checkout B1, at terminal T2, on a bill of R$ 95,00.

2. Read both stories, with `--find A1` and `--find B1`. Ask the merchant or the customer whether it was one person paying for one purchase.
3. If it was, add this line to any input file, such as a rulings.jsonl of your own. If B1 wasn't a retry of anything, rule it a `new_customer`, which takes it off every list.

       {"type":"same_customer","attempt":"B1","at":"2027-01-05T14:00:00-03:00","other":"A1","staff":"ana"}

4. Run it again on all the files, including that one. The two are now one checkout, and if it was paid over its bill, REFUNDS TO REVIEW has the refund. If the timeout still has no answer, wait for it.

       A1 (loja): refund R$ 100,00 on charge NA1, from attempt A1.

5. Make the refund. Keep the ruling in the files, and add the refund's notice when it arrives.

## Rulings
Attempts are first grouped with no regard to rulings, and each one that joins a checkout is tied to one earlier attempt: the latest with its order if it joined by order, or else the latest with its terminal and bill. Then:
- `new_customer` cuts its attempt's tie to that earlier one. Later attempts that are tied to it stay with it.
- `same_customer` ties its two attempts, even with different orders, bills or terminals, and even if either is ruled new. So both together move an attempt to another checkout.

A checkout is all the attempts that are tied together, directly or not, and everything else is worked out from that. It's no longer said to be grouped by timing once each tie by timing is cut, or confirmed by a `same_customer` that names both its ends.

A `same_customer` ties nothing unless terminals of one merchant have reported both attempts. Its `attempt` then gets the question `unusable_ruling`, which leaves that checkout unresolved and holds up its refunds.

To undo a ruling, delete its line, and any copies of it. A later ruling doesn't replace an earlier one.

## Limits that staff need to know
- **Timing can take the next customer for a retry, or for the rest of a split.** A refund that rests on it says so. Check that it's one customer.
- **With no order, a retry can be missed.** That happens if it comes after the window, at another terminal or with another bill (as with a Pix discount), or if the timeout or the cancel was never reported. The customer then shows as charged once in each of two checkouts. POSSIBLE RETRIES may point that out, but not if the first payment didn't look failed, or the retry is over 30 minutes later, over 10% off the bill or not among the three closest. A part that's more than 10% over what looks unpaid also starts another checkout, and so does a whole bill after a part.
- **An order's id that's used again joins different customers.** Events can't tell that from a customer who came back, so the refund is still proposed. If two of the checkout's attempts in a row start more than an hour apart, whatever `--window` is, its story and each of its refunds say "Attempts are over an hour apart: check that the order's id wasn't reused", and `far_apart` is true in its JSON. An id that's reused within the hour gets no warning. To part the customers, rule the later one's first attempt a `new_customer`.
- **`same_customer` means one purchase, and is taken on trust.** If it ties two things that one person bought, they share one bill, and the rest is proposed as a refund.
- **A cancel is believed until the processor answers.** If an approval comes later, the next run can turn never charged into charged once, or once into twice.
- **A refund can wait on an answer that never comes.** The checkout stays unresolved, however much it holds over its bill, and REFUNDS TO REVIEW doesn't have it. WAITING FOR EVIDENCE names the attempt, so ask the processor about that.
- **A refund that's proposed while waiting can still change,** if attempts are regrouped, notices contradict each other, a charge was refunded earlier, or an approval is for another amount than its attempt. It can also move to another charge if the missing answer names a charge that was already made.
- **A receipt that reverses only a part doesn't steer a refund.** Until an attempt's receipts reverse all that was approved for it, its charges are treated as if they'd reversed nothing, so someone else may be refunded. The receipt is still listed if its money hasn't gone back.
- **Events don't say who paid.** If the parts of a split that went through don't add up to exactly the bill, as when the last payer adds a tip or gives up after a timeout, the refund can go to the wrong person.
- **A tip counts only if `bill` includes it.** Otherwise it shows as paid over the bill, and is proposed as a refund.
- **A part that's sent as its own bill is wrong input.** It isn't refused, and the parts can then be flagged as duplicates.
- **Notices that contradict each other hold up a refund.** The checkout is unresolved until the input is corrected or the missing notice arrives.
- **An attempt's receipts with the same words and amount count as one.** So if R$ 20,00 is promised back twice and returned once, nothing is listed. Nor do two receipts that each reverse half of a charge add up to all of it.
- **Of a terminal's two times for one event, the earlier counts.** A copy that's dated earlier can regroup attempts, and so change verdicts and totals.

Making a refund can still lead to another, in these ways:
- **It lowers the bill.** If an order's attempts name different bills and no lower one was settled, a refund can empty the last charge toward the largest. Say that a card for R$ 100,00 and two Pix payments of a R$ 95,00 bill all timed out and were charged. R$ 190,00 is proposed, and the next run proposes R$ 5,00 more.
- **Only some of a checkout's refunds are made.** With different bills, the next run can then choose another bill and other refunds, or take what's left for a split. Make them all, in full, before you run it again.
- **Its notice isn't in the files yet.** The same refund is then proposed again.
- **It's made at the terminal within the window.** A receipt that says reversed can make the bill look unpaid, so that the next customer is grouped with it by timing.
- **It settles a contradiction.** Once a charge that was both approved and declined has all gone back, any refund that it held up is proposed.

## What's proved, and what's tested
Here, a checkout is *flagged* if it's charged twice or more than the bill. A charge is *questioned* if it's left out of the totals and listed in WAITING FOR EVIDENCE.

Proved, from the events as they were parsed:
- **Repeats and order.** Events can arrive in any order, and again with the same or a later time, and every checkout keeps its verdict, charges, refunds and receipts. A repeat with an earlier time gives the checkouts that it would have given as the only copy.
- **Nothing lost or doubled.** Every attempt is in exactly one checkout, with all of its events. Every charge that a notice names is either counted once or questioned.
- **What a charge holds.** It's the amount that was approved, less each of its refunds once, or nothing after a reversal. A charge that holds money is counted only if its notices agree. A charge is questioned only if they conflict, it has no approval, or another checkout names it.
- **Timeouts.** A checkout is called charged once, split, short or never charged only if each of its attempts has the processor's answer, or a cancel that counts as a decline. An attempt that timed out always needs the processor's answer. An unresolved checkout always has a true reason.
- **Cancels.** A canceled attempt with no answer is waited for exactly when it also timed out, or has a receipt that says approved or reversed. A cancel is never a conflict, so a charge on a canceled attempt is counted like any other.
- **Verdicts.** A checkout is flagged exactly when its charges hold more than the bill, unless a record is missing, notices conflict, a ruling is unusable or the rule above has it wait for an answer. So parts that add up to the bill never are. Each verdict means what the table above says, and the bill is chosen as NOTES.md says.
- **Refunds.** Only a flagged checkout has refunds, and they return exactly what was paid over its bill. No charge is named in two refunds, or gives back more than it holds.
- **Who's refunded.** If the charges that didn't look failed hold at least the bill, a flagged checkout refunds all the others in full. A charge that was reversed on its receipts always looks failed, and unless every such charge is refunded in full, no other kind is refunded.
- **Discounts.** If the charges that didn't look failed settle a lower bill, none of them is refunded, and a flagged checkout refunds all the others in full. A checkout has no refunds once its charges are all toward one bill, and hold exactly that much.
- **Reused orders.** `far_apart` is true exactly when a checkout has an order, and one of its attempts starts more than an hour after the one that's listed before it. Each of its refund lines then ends with the warning.
- **Rulings.** Two attempts that a usable `same_customer` names are in one checkout. If a checkout has a `same_customer` whose other attempt isn't in it, it's unresolved and has no refunds.
- **Possible retries.** The search picks at most three for a checkout, and only ones that meet every condition above. It can only read the checkouts, so it changes no verdict, total or refund.
- **Receipts.** A checkout lists just the receipts that are unconfirmed, or wrong by the rules in NOTES.md. An attempt's receipts with the same words and amount are judged as one.
- **The lists.** Each refund and each listed receipt has a line in the text of its section of the report, and an entry in its checkout's row for the JSON.

The proofs cover runs that finish, and don't rule out a crash or running out of memory. These are only tested:
- Which other attempts belong together, and that they're listed in the order that they started. That includes what `new_customer` cuts, what's confirmed, that an unusable ruling ties nothing, and that rulings regroup no checkout that they don't name. The proofs don't say when attempts must be apart, so a wrong grouping could still flag two customers as one. It's compared with a slow model, and with a simulated shop whose true story has to be recovered.
- That a checkout gets the right merchant and order from its attempts. The proofs on reused orders and possible retries take those as given.
- That a processor's notice, a timeout, a cancel or a ruling changes no verdict or total when it's repeated with an *earlier* time, and that a cancel's or a ruling's own time doesn't either.
- That the search for possible retries misses none and puts the closest first, which is compared with a slow model, and that the report and the JSON name the ones that it picked.
- Which attempts look unpaid, and which charges looked failed, other than those reversed on their receipts. The proofs on bills, waiting, who's refunded, discounts and possible retries take that as given.
- That a refund that's proposed while waiting is still due once every answer is in. Random orders are run with every choice of answers missing.
- That a discounted checkout has nothing more to refund when it's run again with its refunds' notices.
- Which charge is chosen for any other refund, and the order that refunds are listed in. In the simulated shop, each of the people who split a bill is left paying just their own part, unless the last of them gives up, the parts come to more than the bill, or the refunds have to wait.
- Which reason is given for a wrong receipt.
- Reading and parsing the lines, `--find`, the summary, the stories, each line's wording and figures, and writing out the report and the JSON. That includes printing the same bytes for any order of arrival.

The tests also use random events that contradict each other, and run a million events through the built program under a time limit, as well as attempts with very many events each. That the amounts are small enough to add up exactly is checked as they're read.

The main claims are on `Checkout` and `review_all` in [src/checkouts.stet](src/checkouts.stet). Their terms are defined in [src/notices.stet](src/notices.stet), [src/promises.stet](src/promises.stet) and [src/rulings.stet](src/rulings.stet). Those on possible retries are on `search` in [src/retries.stet](src/retries.stet).
