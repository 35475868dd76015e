# Notes

## Rules that must always hold
1. The order in which events arrive never changes the report. A repeat never changes a verdict or a total, whatever its time, and nor does a ruling's or a cancel's own time. The one exception is an attempt's record or a receipt that's repeated with an earlier time, which gives the checkouts that it would have given as the only copy.
2. A timeout stays unresolved until the processor says what became of it. Until then, nobody is told that they paid once, or never.
3. Every attempt is in exactly one checkout. Money that the processor took is counted, even on a canceled attempt, unless its charge is questioned. No charge is counted twice.
4. Partial payments that add up to the bill are never flagged as duplicates.
5. Refunds return exactly what was paid over the bill, to the centavo, and never more than a charge still holds.
6. When the payments that went through cover the bill, a flagged checkout refunds in full every charge that looked failed. When they settle a lower bill, none of them is proposed for a refund, and once the others are refunded, the next run proposes nothing more.
7. A refund that's proposed while waiting is still due once every answer is in, barring regrouping, contradictions, earlier refunds, approvals for other amounts, or an answer that names a charge that was already made.
8. No refund is proposed without the warning when its checkout has an order, and two attempts in a row that are over an hour apart.
9. A receipt that promised something that didn't happen is always listed.
10. Attempts that a usable `same_customer` names are always in one checkout, and rulings regroup no checkout that they don't name.
11. A possible retry never changes a verdict, a total or a refund.

## Other rules
Repeats and contradictions:
- An event is a repeat if it differs from another only in its time. The earliest time is kept.
- Events with the same time are ordered by attempt, then as they'd usually happen, and then by their ids and amounts.
- An attempt's cancel comes after its timeout of the same time, and just before an approval.
- An attempt's rulings come after its other events of the same time, with `same_customer` before `new_customer`.
- Only the times of attempts' records and of receipts affect grouping. A processor's times order the report, and say which of one attempt's charges is the latest.
- A charge that's approved for two attempts of one checkout counts once, toward the first one's bill, and reversing either attempt undoes it.
- A charge is in doubt, and left out of every total, if it's approved for different amounts, named in two checkouts, refunded with no approval or for more than was approved, has a refund with two amounts, or still holds money although its attempt was declined.
- An attempt that no terminal has reported is an unresolved checkout of its own. One with terminal records that differ is grouped by the earliest.

Cancels:
- A canceled attempt with no approval, decline or reversal counts as declined, unless it timed out or has a receipt that says approved or reversed. A cancel settles only its own attempt.
- Once the processor answers, its word stands. An approval of a canceled attempt isn't a contradiction.
- A cancel doesn't stand in for the attempt's record. Without one, the attempt is still an unresolved checkout of its own.

Grouping and bills:
- An attempt looks unpaid if it timed out, was canceled, has a receipt that says declined, or was declined or reversed with no approval. Otherwise it looks paid. From the moment that a receipt is printed, the receipt decides.
- Timing can join an attempt that names an order to ones that name none, but never joins two orders.
- If a checkout's attempts name different bills, the bill is the largest that any money is held toward, or with no money held, the largest of all.
- A lower bill takes its place if the charges that hold money and didn't look failed are all toward that one, and hold exactly that much. It doesn't if all the checkout's charges together hold exactly the largest bill, since that's a split. It isn't enough that some of them do.
- A checkout goes by the id of its first attempt, so late evidence can rename it.

Rulings:
- Attempts are first grouped with no regard to rulings. Each one that joins a checkout is tied to the latest attempt with its order if it joined by order, or else to the latest with its terminal and bill.
- `new_customer` cuts just its own attempt's tie. `same_customer` ties its two attempts, even if either is ruled new. A checkout is all that's tied together, in the order that they started, and its order is the first that they name.
- A checkout is grouped by timing while a tie by timing is neither cut nor confirmed. A `same_customer` confirms a tie only if it names both its ends, either way around.
- A `same_customer` is usable if terminals of one merchant have reported both attempts. Where an attempt's records differ, the earliest says which merchant.
- An attempt with any unusable rulings gets one question, after its others. The attempt that `other` names gets none.
- A ruling whose `attempt` has no other events makes an unresolved checkout of its own, so a mistyped id shows up.

Possible retries:
- A checkout is left open if its charges that didn't look failed hold less than its bill, and it has a charge that looked failed and holds money, or a timeout with no answer. A charge that's in doubt counts for neither.
- Another checkout at that merchant is a possible retry if it starts after the open one's last attempt starts, by 30 minutes at most, and its bill differs by at most 10% of the open one's. It isn't if it was never charged, or its first attempt is ruled new.
- Each open checkout lists three at most: the closest bill first, and then in the report's order. A checkout can be listed for any number of open ones, and can be open itself.
- They're found before `--find` is applied, so a line or a story can name a checkout that isn't shown.

Refunds:
- The rule on flagging a checkout while an attempt is waited for looks at all its attempts, even those that were declined, reversed or canceled.
- Charges that were reversed on their receipts go back first. If they hold more than is over the bill, the refunds are chosen among them alone, by the rules below.
- Next, rule 6 applies, as it always does where a lower bill was settled. Any further refund is chosen among the rest, as follows.
- If the parts of a split that went through at the terminal add up to the bill, they're kept, and every other charge is refunded. Where one attempt was charged the same amount twice, only the first is such a part.
- Failing that, a charge that equals what's still over the bill is refunded if there is one. Otherwise whole charges are, as far as they fit, and then a part of one.
- In that choice, a charge for the whole bill comes before a part of a split. Next comes one that looked failed at the terminal, and then the latest.
- A charge looked failed if its attempt timed out, was canceled or has a receipt that says declined, unless a receipt then said approved before the checkout's next attempt began.
- A charge that two attempts share looked failed if they both did, or if it was reversed on the receipts of either.
- A charge that looked failed but isn't over the bill gets no refund. The story asks staff to check that the sale went ahead.

Receipts:
- An attempt's charges are the ones that were approved for it. A refund that's reported under it doesn't add to them.
- "Approved" is wrong if the attempt was declined, has charges but none for that amount, or was reversed without later receipts that say so for its whole amount. A later refund doesn't make it wrong.
- "Declined" is wrong for as long as the attempt holds any money.
- "Reversed" is wrong if the attempt was charged, and less has gone back than its receipts promised in all, up to and including this one.
- Receipts for two attempts that share a charge aren't added together.
- A receipt for an attempt with no answer, or with a charge in doubt, is listed as not confirmed. A cancel that counts as a decline is an answer here.

Input and output:
- Input is refused if its distinct events' amounts add up to more than 2^63 - 1 centavos.
- A field that isn't allowed is named as the input spells it, up to 100 bytes. Only the first fault on a line is reported.
- The warning about a reused order id comes after any caution about timing. In a story, it's also before any remark about a charge that looked failed.
- Stories are in Brasília time (UTC-3), and JSON is in UTC. With `--find`, the totals cover only the checkouts shown.
