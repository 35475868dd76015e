# Reviews

## 2027-01-07, at 632b0fe
I read the code and ran the built program on:
- splits, discounts, rulings and cancels, where they meet timeouts, receipts and each other
- odd times, text and options, a file that's cut short, given twice or linked, a full disk, and the program's own JSON as input
- 339,000 random events. Shuffling them, repeating them, and moving the times of all but records and receipts changed no verdict, total or refund. The money matched a separate sum, and the text agreed with the JSON.
- 13 large shapes, of up to 900,000 events each. Two were slow, and led to bug 2.

### Bug 1: a payment that was reversed on its receipt is kept, and someone else is refunded
Two friends split R$ 100,00. The cashier reverses Ana's card (A1), but the processor hasn't returned the money. She pays her half by Pix (A2), and then Bruno pays his (B1).

    {"type":"attempt","attempt":"A1","at":"2027-01-05T12:00:00-03:00","merchant":"loja","terminal":"T1","order":"7","method":"credit","amount":5000,"bill":10000}
    {"type":"approval","attempt":"A1","at":"2027-01-05T12:00:01-03:00","charge":"NA1","amount":5000}
    {"type":"receipt","attempt":"A1","at":"2027-01-05T12:00:02-03:00","says":"approved","amount":5000}
    {"type":"receipt","attempt":"A1","at":"2027-01-05T12:00:30-03:00","says":"reversed","amount":5000}
    {"type":"attempt","attempt":"A2","at":"2027-01-05T12:01:00-03:00","merchant":"loja","terminal":"T1","order":"7","method":"pix","amount":5000,"bill":10000}
    {"type":"approval","attempt":"A2","at":"2027-01-05T12:01:01-03:00","charge":"NA2","amount":5000}
    {"type":"attempt","attempt":"B1","at":"2027-01-05T12:02:00-03:00","merchant":"loja","terminal":"T1","order":"7","method":"debit","amount":5000,"bill":10000}
    {"type":"approval","attempt":"B1","at":"2027-01-05T12:02:01-03:00","charge":"NB1","amount":5000}

**The right answer** is to refund R$ 50,00 on NA1. Its receipt promised that money back, and the two parts that stood at the terminal add up to exactly the bill. NOTES.md's list of what "looked failed" leaves this receipt out, but no owner would want Bruno refunded for Ana's second payment.

**The program** refunds Bruno, with no caution, and also says that Ana's money is owed:

    A1 (loja, order 7): refund R$ 50,00 on charge NB1, from attempt B1.
    A1 (loja, order 7): the receipt for attempt A1 says reversed R$ 50,00, but R$ 50,00 hasn't been returned.

With that refund's notice added, it says "charged once, as a split bill", though Ana has paid R$ 100,00 and Bruno nothing. Her receipt is still listed. If its reversal then arrives, the merchant is R$ 50,00 short. A `cancel` on A1 changes nothing.

The same happens with one payer. After a card for R$ 100,00 is reversed only on its receipt:
- A Pix of R$ 100,00 is refunded in place of the card. Once the reversal arrives too, the sale is never charged.
- A Pix that settles the order's lower bill of R$ 95,00 is refunded, so the customer loses the discount.

### Bug 2: many notices under one attempt that has no record take minutes
There are 333,333 ordinary sales, a second apart, each with its own order, an `attempt`, an `approval` and a `receipt`. Some of the approvals have the `attempt` "UNKNOWN", as a feed might write for notices that it couldn't match. Each has its own charge. That breaks README.md's rule that ids are unique, but it's accepted, so this is the lesser bug.

**The right answer** is a report in seconds, as README.md says for a million events. **The program** took:

| Approvals with no attempt's record | Time |
|-|-|
| 10%, each under its own id | 2.6 s |
| 1%, all under "UNKNOWN" | 4.8 s |
| 10%, all under "UNKNOWN" | 48 s |
| 25%, all under "UNKNOWN" | 108 s |

It's also slow when the attempt has a record that's dated after its other events. With 300,000 attempts, and 300,000 rulings dated before the last one's record, I stopped it at 40 s.

### For the owner to decide
Each of these follows README.md or NOTES.md, and could hurt someone. I ran them all.
1. **Should a cancel settle a timeout?** A card times out and is canceled, and a Pix pays. The ticket's words make that charged once, but it stays unresolved. This is NOTES.md's open question.
2. **Should a cancel that follows an approved receipt make the attempt look unpaid?** It doesn't. With no order, the card and the Pix that replaces it are each charged once, with no refund, possible retry or warning.
3. **Should a retry be pointed out when the first attempt's timeout was never reported?** Two charges a minute apart, for one bill at one terminal, are each charged once, with no warning. Nor is there one when a whole bill is paid after a part of it.
4. **Should a far lower bill count as a discount?** A card for R$ 100,00 times out and is charged, and R$ 5,00 is then paid on the same order as its own bill. The R$ 100,00 is proposed as a refund, with no caution.
5. **Should an order's id that's reused within the hour get a warning?** Sales of R$ 5,00 and R$ 7,00, an hour apart, both go through. The first is proposed as a refund, with no caution.
6. **Should a tip be proposed as a refund?** R$ 110,00 on a bill of R$ 100,00 gives one of R$ 10,00. A tip on the last part of a split is proposed too.
7. **Should two receipts with the same words and amount count as one?** R$ 20,00 that's promised back twice and returned once isn't listed, despite rule 7.
8. **Should a copy that's dated earlier be able to hide a second payment?** A copy of the first attempt's record, an hour earlier, turns charged twice into two checkouts that are charged once. SPEC.md says that repeated notices never change a total.
9. **Should one run propose all that's due?** With different bills, making its refunds can lead to more, as README.md describes.
