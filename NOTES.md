# Notes

## Rules that must always hold
1. The order in which events arrive never changes the report. A repeat never changes a verdict or a total, whatever its time, and nor does a ruling's or a cancel's own time. The one exception is an attempt's record or a receipt that's repeated with an earlier time, which gives the checkouts that it would have given as the only copy.
2. A timeout stays unresolved until the processor says what became of it. Until then, nobody is told that they paid once, or never.
3. Every attempt is in exactly one checkout. Money that the processor took is counted, even on a canceled attempt, unless its charge is questioned. No charge is counted twice.
4. Partial payments that add up to the bill are never flagged as duplicates.
5. Refunds return exactly what was paid over the bill, to the centavo, and never more than a charge still holds.
6. When the payments that went through cover the bill, a flagged checkout refunds in full every charge that looked failed. When they settle a lower bill, none of them is proposed for a refund, and once the others are refunded, the next run proposes nothing more.
7. A refund that's proposed while waiting is still due once every answer is in, barring regrouping, contradictions, earlier refunds, approvals for other amounts, or an answer that names a charge that was already made.
8. No refund is proposed without the warning when its checkout has an order, and two attempts in a row that are over an hour apart.
9. A receipt that promised something that didn't happen is always listed.
10. Attempts that a usable `same_customer` names are always in one checkout, and rulings regroup no checkout that they don't name.
11. A possible retry never changes a verdict, a total or a refund.

## Other rules
These are the rules that SPEC.md and README.md don't give.

Times and contradictions:
- Events with the same time are ordered by attempt, then by type, and then by their ids and amounts. The types' order is attempt, timeout, cancel, approval, decline, reversal, refund, receipt, `same_customer` and `new_customer`.
- Only the times of attempts' records and of receipts affect grouping. A processor's times order the report, and say which of one attempt's charges is the latest.
- A charge that's approved for two attempts of one checkout counts once, toward the first one's bill, and reversing either attempt undoes it. It looked failed if they both did, or if it was reversed on the receipts of either.
- A charge's notices conflict if it's approved for different amounts, is refunded for more than was approved, has a refund with two amounts, or still holds money although its attempt was declined.
- An attempt that no terminal has reported is an unresolved checkout of its own, even if only a ruling names it as its `attempt`, so a mistyped id shows up.
- Where an attempt's records differ, the earliest is used for grouping and rulings.

Grouping:
- An attempt looks unpaid if it timed out, was canceled, has a receipt that says declined, or was declined or reversed with no approval. Otherwise it looks paid. From the moment that a receipt is printed, the receipt decides.
- While nothing looks paid, any amount fits. After that, only an attempt for less than its bill does, and it can be up to 10% over what looks unpaid, with no rounding. With R$ 50,00 unpaid, R$ 55,00 fits and R$ 55,01 doesn't.
- Timing can join an attempt that names an order to ones that name none, but never joins two orders.
- A checkout goes by the id of its first attempt, so late evidence can rename it. Its attempts are in the order that they started, and its order is the first that they name.

Rulings:
- Attempts are first grouped with no regard to rulings. Each one that joins a checkout is tied to the latest attempt with its order if it joined by order, or else to the latest with its terminal and bill. That's the tie that `new_customer` cuts.
- `same_customer` ties its two attempts, even if either is ruled new. A checkout is all that's tied together, directly or not.
- A checkout is grouped by timing while a tie by timing is neither cut nor confirmed. A `same_customer` confirms a tie only if it names both its ends, either way around.
- An attempt with any unusable rulings gets one question, `unusable_ruling`, after its others. The attempt that `other` names gets none.

Possible retries:
- The 10% has no rounding, and the 30 minutes don't depend on `--window`. Bills that are equally close are listed in the report's order.
- A questioned charge counts neither as one that went through nor as one that looked failed.
- A checkout can be listed for any number of open ones, and can be open itself.
- Both stories name the other checkout, and so do `possible_retries` and `possible_retry_of` in the JSON.
- They're found before `--find` is applied, and a line stays if either of its checkouts is shown.

Refunds:
- The rule on flagging a checkout while an attempt is waited for looks at all its attempts, even those that were declined, reversed or canceled. The attempt is listed as waiting whether or not the checkout is flagged.
- A charge is reversed on its receipts whatever their times, and whatever its other receipts say.
- Where one attempt was charged the same amount twice, only the first counts as a part of a split to keep.
- Within each of README.md's three steps, a charge that equals what's still over the bill is refunded if there is one. Otherwise whole charges are, as far as they fit, and then a part of one.
- In that choice, a charge for the whole bill comes before a part of a split. Next comes one that looked failed, and then the latest. A checkout's refunds are also listed in that order, whichever step chose them.
- If a checkout is charged once, split or short, its story asks staff to check that the sale went ahead, for each charge that looked failed and holds money.

Receipts:
- An attempt's charges are the ones that were approved for it. A refund that's reported under it doesn't add to them.
- "Approved" is wrong if the attempt was declined, has charges but none for that amount, or was reversed without later receipts that say so for its whole amount. A later refund doesn't make it wrong.
- "Declined" is wrong for as long as the attempt holds any money.
- "Reversed" is wrong if the attempt was charged, and less has gone back than its receipts promised in all, up to and including this one.
- Receipts for two attempts that share a charge aren't added together.
- A receipt for an attempt with no answer, or with a questioned charge, is listed as not confirmed. A cancel that counts as a decline is an answer here.

Input and output:
- Input is refused if its distinct events' amounts add up to more than 2^63 - 1 centavos.
- A field that isn't allowed is named as the input spells it, up to 100 bytes. Only the first fault on a line is reported.
- The hour in the warning about a reused order id doesn't depend on `--window`. The warning comes after any caution about timing. In a story, it's also before any remark about a charge that looked failed.
- Stories are in Brasília time (UTC-3), and JSON is in UTC. With `--find`, the totals cover only the checkouts shown.
