# Notes

## Open questions
None.

## Rules that must always hold
1. A processor's notice or a timeout that arrives again never changes a verdict or a total, whatever its time. Nor does an attempt's record or a receipt that arrives again with the same or a later time. With an earlier time, it gives the checkouts that it would have given as the only copy.
2. The order in which notices arrive never changes the report.
3. A timeout stays unresolved until the processor says what became of it. Until then, nobody is told that they paid once, or never.
4. Partial payments that add up to the bill are never flagged as duplicates.
5. Refunds return exactly what was paid over the bill, to the centavo, and never more than a charge still holds.
6. Every attempt is in exactly one checkout, and no charge is counted twice.
7. A receipt that promised something that didn't happen is always listed.
8. When the payments that went through settle a lower bill, none of them is proposed for a refund, and once the others are refunded, the next run proposes nothing more.
9. No refund is proposed without the warning when an order's attempts in a row are over an hour apart.

## Other rules
Repeats and contradictions:
- An event is a repeat if it differs from another only in its time. The earliest time is kept.
- Events with the same time are ordered by attempt, then as they'd usually happen, and then by their ids and amounts.
- Only the times of attempts' records and of receipts affect grouping. A processor's times order the report, and say which of one attempt's charges is the latest.
- A charge that's approved for two attempts of one checkout counts once, toward the first one's bill, and reversing either attempt undoes it.
- A charge is in doubt, and left out of every total, if it's approved for different amounts, named in two checkouts, refunded with no approval or for more than was approved, has a refund with two amounts, or still holds money although its attempt was declined.
- An attempt that no terminal has reported is an unresolved checkout of its own. One with terminal records that differ is grouped by the earliest.

Grouping and bills:
- An attempt looks unpaid if it timed out, has a receipt that says declined, or was declined or reversed with no approval. Otherwise it looks paid. From the moment that a receipt is printed, the receipt decides.
- Timing can join an attempt that names an order to ones that name none, but never joins two orders.
- If a checkout's attempts name different bills, the bill is the largest that any money is held toward, or with no money held, the largest of all.
- A lower bill takes its place if the charges that hold money and didn't look failed are all toward that one, and hold exactly that much. It doesn't if all the checkout's charges together hold exactly the largest bill, since that's a split. It isn't enough that some of them do.
- A checkout goes by the id of its first attempt, so late evidence can rename it.

Refunds:
- Where a lower bill was settled, every charge that looked failed is refunded all that it holds.
- Otherwise, if the parts of a split that went through at the terminal add up to the bill, they're kept, and every other charge is refunded. Where one attempt was charged the same amount twice, only the first is such a part.
- Failing that, a charge that equals the excess is refunded if there is one. Otherwise whole charges are, as far as they fit, and then a part of one.
- A charge for the whole bill is refunded before a part of a split. Next comes one that looked failed at the terminal, and then the latest.
- A charge looked failed if its attempt timed out or has a receipt that says declined, unless a receipt then said approved before the checkout's next attempt began.
- A charge that looked failed but isn't over the bill gets no refund. The story asks staff to check that the sale went ahead.

Receipts:
- An attempt's charges are the ones that were approved for it. A refund that's reported under it doesn't add to them.
- "Approved" is wrong if the attempt was declined, has charges but none for that amount, or was reversed without later receipts that say so for its whole amount. A later refund doesn't make it wrong.
- "Declined" is wrong for as long as the attempt holds any money.
- "Reversed" is wrong if the attempt was charged, and less has gone back than its receipts promised in all, up to and including this one.
- Receipts for two attempts that share a charge aren't added together.
- A receipt for an attempt with no answer, or with a charge in doubt, is listed as not confirmed.

Input and output:
- Input is refused if its distinct events' amounts add up to more than 2^63 - 1 centavos.
- The warning about a reused order id comes after any caution about timing. In a story, it's also before any remark about a charge that looked failed.
- Stories are in Brasília time (UTC-3), and JSON is in UTC. With `--find`, the totals cover only the checkouts shown.
