# Notes

## Open questions
SPEC.md is a short brief. These are the answers that the program uses until the owner gives others.

- **What does the input look like?** No format is given, so there's one of our own: a JSON object on each line.
- **What ties attempts together when they name no order?** The terminal, the bill and the time. That can mistake the next customer for a retry, so a refund that rests on it says so.
- **What if notices contradict each other?** The program doesn't choose between them. The checkout is unresolved, and no refund is proposed for it.

## Rules that must always hold
1. A notice that arrives again never changes a total.
2. The order in which notices arrive never changes the report.
3. A timeout stays unresolved until the processor says what became of it. Until then, nobody is told that they paid once, or never.
4. Partial payments that add up to the bill are never flagged as duplicates.
5. Refunds return exactly what was paid over the bill, to the centavo, and never more than a charge still holds.
6. Every attempt is in exactly one checkout, and no charge is counted twice.
7. A receipt that promised something that didn't happen is always listed.
