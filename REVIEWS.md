# Reviews

## 2027-01-07, at 632b0fe
I read the code and ran the built program on:
- splits, discounts, rulings and cancels, where they meet timeouts, receipts and each other
- odd times, text and options, a file that's cut short, given twice or linked, a full disk, and the program's own JSON as input
- 339,000 random events. Shuffling them, repeating them, and moving the times of all but records and receipts changed no verdict, total or refund. The money matched a separate sum, and the text agreed with the JSON.
- 13 large shapes, of up to 900,000 events each. Two were slow, and led to bug 2.

### Bug 1: a payment that was reversed on its receipt is kept, and someone else is refunded
Two friends split R$ 100,00. The cashier reverses Ana's card (A1), but the processor hasn't returned the money. She pays her half by Pix (A2), and then Bruno pays his (B1).

    {"type":"attempt","attempt":"A1","at":"2027-01-05T12:00:00-03:00","merchant":"loja","terminal":"T1","order":"7","method":"credit","amount":5000,"bill":10000}
    {"type":"approval","attempt":"A1","at":"2027-01-05T12:00:01-03:00","charge":"NA1","amount":5000}
    {"type":"receipt","attempt":"A1","at":"2027-01-05T12:00:02-03:00","says":"approved","amount":5000}
    {"type":"receipt","attempt":"A1","at":"2027-01-05T12:00:30-03:00","says":"reversed","amount":5000}
    {"type":"attempt","attempt":"A2","at":"2027-01-05T12:01:00-03:00","merchant":"loja","terminal":"T1","order":"7","method":"pix","amount":5000,"bill":10000}
    {"type":"approval","attempt":"A2","at":"2027-01-05T12:01:01-03:00","charge":"NA2","amount":5000}
    {"type":"attempt","attempt":"B1","at":"2027-01-05T12:02:00-03:00","merchant":"loja","terminal":"T1","order":"7","method":"debit","amount":5000,"bill":10000}
    {"type":"approval","attempt":"B1","at":"2027-01-05T12:02:01-03:00","charge":"NB1","amount":5000}

**The right answer** is to refund R$ 50,00 on NA1. Its receipt promised that money back, and the two parts that stood at the terminal add up to exactly the bill. NOTES.md's list of what "looked failed" leaves this receipt out, but no owner would want Bruno refunded for Ana's second payment.

**The program** refunds Bruno, with no caution, and also says that Ana's money is owed:

    A1 (loja, order 7): refund R$ 50,00 on charge NB1, from attempt B1.
    A1 (loja, order 7): the receipt for attempt A1 says reversed R$ 50,00, but R$ 50,00 hasn't been returned.

With that refund's notice added, it says "charged once, as a split bill", though Ana has paid R$ 100,00 and Bruno nothing. Her receipt is still listed. If its reversal then arrives, the merchant is R$ 50,00 short. A `cancel` on A1 changes nothing.

The same happens with one payer. After a card for R$ 100,00 is reversed only on its receipt:
- A Pix of R$ 100,00 is refunded in place of the card. Once the reversal arrives too, the sale is never charged.
- A Pix that settles the order's lower bill of R$ 95,00 is refunded, so the customer loses the discount.

### Bug 2: many notices under one attempt that has no record take minutes
There are 333,333 ordinary sales, a second apart, each with its own order, an `attempt`, an `approval` and a `receipt`. Some of the approvals have the `attempt` "UNKNOWN", as a feed might write for notices that it couldn't match. Each has its own charge. That breaks README.md's rule that ids are unique, but it's accepted, so this is the lesser bug.

**The right answer** is a report in seconds, as README.md says for a million events. **The program** took:

| Approvals with no attempt's record | Time |
|-|-|
| 10%, each under its own id | 2.6 s |
| 1%, all under "UNKNOWN" | 4.8 s |
| 10%, all under "UNKNOWN" | 48 s |
| 25%, all under "UNKNOWN" | 108 s |

It's also slow when the attempt has a record that's dated after its other events. With 300,000 attempts, and 300,000 rulings dated before the last one's record, I stopped it at 40 s.

### For the owner to decide
Each of these follows README.md or NOTES.md, and could hurt someone. I ran them all.
1. **Should a cancel settle a timeout?** A card times out and is canceled, and a Pix pays. The ticket's words make that charged once, but it stays unresolved. This is NOTES.md's open question.
2. **Should a cancel that follows an approved receipt make the attempt look unpaid?** It doesn't. With no order, the card and the Pix that replaces it are each charged once, with no refund, possible retry or warning.
3. **Should a retry be pointed out when the first attempt's timeout was never reported?** Two charges a minute apart, for one bill at one terminal, are each charged once, with no warning. Nor is there one when a whole bill is paid after a part of it.
4. **Should a far lower bill count as a discount?** A card for R$ 100,00 times out and is charged, and R$ 5,00 is then paid on the same order as its own bill. The R$ 100,00 is proposed as a refund, with no caution.
5. **Should an order's id that's reused within the hour get a warning?** Sales of R$ 5,00 and R$ 7,00, an hour apart, both go through. The first is proposed as a refund, with no caution.
6. **Should a tip be proposed as a refund?** R$ 110,00 on a bill of R$ 100,00 gives one of R$ 10,00. A tip on the last part of a split is proposed too.
7. **Should two receipts with the same words and amount count as one?** R$ 20,00 that's promised back twice and returned once isn't listed, despite rule 7.
8. **Should a copy that's dated earlier be able to hide a second payment?** A copy of the first attempt's record, an hour earlier, turns charged twice into two checkouts that are charged once. SPEC.md says that repeated notices never change a total.
9. **Should one run propose all that's due?** With different bills, making its refunds can lead to more, as README.md describes.

## 2027-01-07, at ff41a43
The code hasn't changed since the review above, so its bugs stand, and the numbers here carry on from its own. I read the code, and ran the built program on what that review left out:
- runs that are made before all the notices are in: 26,664 checkouts, with up to three failed tries, then a whole, split or discounted payment, and every choice of approvals missing. That showed both bugs. I then made the proposed refunds in a few, and ran them again.
- 209,000 random events, against a model of my own from README.md and NOTES.md. It agreed on every grouping, ruling, caution about timing and possible retry.
- byte order marks, other line endings, UTF-16, repeated fields, amounts with a point or an exponent, the years 0 and 9999, and 25,000 files at once. Each was read or refused properly.
- 8 more large shapes, of up to a million events, such as one charge, order or attempt id on every sale. None took over 4 s.

### Bug 3: while a split's last approval is late, its other part is proposed as a duplicate
Ana's card for the whole R$ 100,00 times out, but is charged (A1). Bruno (B1) and Carla (C1) then split the bill, and both get receipts that say approved. Carla's approval hasn't arrived yet.

    {"type":"attempt","attempt":"A1","at":"2027-01-05T12:00:00-03:00","merchant":"loja","terminal":"T1","order":"7","method":"credit","amount":10000,"bill":10000}
    {"type":"timeout","attempt":"A1","at":"2027-01-05T12:00:30-03:00"}
    {"type":"approval","attempt":"A1","at":"2027-01-05T12:00:35-03:00","charge":"NA1","amount":10000}
    {"type":"attempt","attempt":"B1","at":"2027-01-05T12:01:00-03:00","merchant":"loja","terminal":"T1","order":"7","method":"pix","amount":5000,"bill":10000}
    {"type":"approval","attempt":"B1","at":"2027-01-05T12:01:01-03:00","charge":"NB1","amount":5000}
    {"type":"receipt","attempt":"B1","at":"2027-01-05T12:01:02-03:00","says":"approved","amount":5000}
    {"type":"attempt","attempt":"C1","at":"2027-01-05T12:02:00-03:00","merchant":"loja","terminal":"T1","order":"7","method":"debit","amount":5000,"bill":10000}
    {"type":"receipt","attempt":"C1","at":"2027-01-05T12:02:02-03:00","says":"approved","amount":5000}

**The right answer** is to refund NA1, or to hold the refund until C1 is answered, and never to refund Bruno. SPEC.md says that notices arrive late, and that partial payments that add up to the bill are never flagged as duplicates. NOTES.md says that when the parts that went through at the terminal add up to the bill, they're kept. README.md lets this checkout be flagged while C1 is awaited, but doesn't say that its refund may be the wrong one.

**The program** refunds Bruno. C1 is in WAITING FOR EVIDENCE, but the refund's line has no caution:

    A1 (loja, order 7): refund R$ 50,00 on charge NB1, from attempt B1.

If C1's approval (NC1, R$ 50,00) arrives first, it refunds R$ 100,00 on NA1 instead. But if staff have made Bruno's refund by then, the next run refunds Carla too, and the one after says "charged once". Ana has then paid the whole bill, and the two who meant to pay it have paid nothing.

A late approval does harm in two more ways:
- **A discount is lost.** If B1 and C1 each pay R$ 47,50 of a bill of R$ 95,00, it refunds R$ 47,50 on NB1, despite rule 8.
- **Nobody paid twice, and it says that they did.** An order's bill of R$ 100,00 is paid, and then grows to R$ 140,00. One R$ 20,00 toward that times out but is charged, and another has an approved receipt and a late approval. It says "charged twice", and refunds the first R$ 20,00, which would leave the merchant short. With the late approval, it says "charged once, as a split bill".

### Bug 4: the only payment that went through is refunded, and two tries that timed out are kept
Ana tries to pay her half of R$ 100,00 by card. It times out twice (A1, A2), and is charged both times. Bruno then pays the whole bill by Pix (B1). Every notice is in.

    {"type":"attempt","attempt":"A1","at":"2027-01-05T12:00:00-03:00","merchant":"loja","terminal":"T1","order":"7","method":"credit","amount":5000,"bill":10000}
    {"type":"timeout","attempt":"A1","at":"2027-01-05T12:00:30-03:00"}
    {"type":"approval","attempt":"A1","at":"2027-01-05T12:00:35-03:00","charge":"NA1","amount":5000}
    {"type":"attempt","attempt":"A2","at":"2027-01-05T12:01:00-03:00","merchant":"loja","terminal":"T1","order":"7","method":"credit","amount":5000,"bill":10000}
    {"type":"timeout","attempt":"A2","at":"2027-01-05T12:01:30-03:00"}
    {"type":"approval","attempt":"A2","at":"2027-01-05T12:01:35-03:00","charge":"NA2","amount":5000}
    {"type":"attempt","attempt":"B1","at":"2027-01-05T12:02:00-03:00","merchant":"loja","terminal":"T1","order":"7","method":"pix","amount":10000,"bill":10000}
    {"type":"approval","attempt":"B1","at":"2027-01-05T12:02:01-03:00","charge":"NB1","amount":10000}
    {"type":"receipt","attempt":"B1","at":"2027-01-05T12:02:02-03:00","says":"approved","amount":10000}

**The right answer** is to refund NA1 and NA2, which are exactly the excess. Bruno's payment settled the bill, and Ana's second charge is the accidental second payment that SPEC.md wants told apart from a deliberate split. NOTES.md does refund "a charge for the whole bill" before "a part of a split", so a fix changes that rule. But neither of these charges went through, and no owner would want them kept as a split.

**The program** refunds Bruno, with no caution:

    A1 (loja, order 7): refund R$ 100,00 on charge NB1, from attempt B1.

With that refund's notice, it says "charged once, as a split bill". Ana has paid her half twice, and Bruno nothing. Receipts that say declined on A1 and A2 don't change the refund.

With tries of R$ 60,00, it refunds Bruno and R$ 20,00 of NA2. With tries of R$ 49,99, it rightly refunds both of Ana's.

### For the owner to decide
These also follow README.md or NOTES.md, and could hurt someone. I ran them all.

10. **Should money that's given back for a returned item count against a duplicate?** A card for R$ 100,00 times out and is charged, and a retry pays. R$ 30,00 of the retry is then refunded, with a receipt. Only R$ 70,00 is proposed, so the customer still pays R$ 100,00 and loses the R$ 30,00. Events don't say what a refund is for.
11. **Should a customer who gave up and was charged be in one of the lists?** A lone attempt times out or is canceled, prints no receipt, and is approved. It's charged once, and none of the four lists has it. Only a remark in its story, or `looked_failed` in the JSON, shows that they may have left with nothing.
12. **Should refunding a duplicate at the terminal make the bill look unpaid?** With no order, a card times out and is charged, and its retry goes through and is given back with a receipt. The next customer with that bill is then taken for a retry, and the card is proposed as a refund too. It has the caution about timing.
13. **Should a part that the processor reversed still look paid?** With no order, the second half of a split is approved, reversed with no receipt for that, and paid again. That gives two checkouts that are each charged less than the bill, though it's paid in full.
14. **Should a friend's only charge be refunded when they gave up after a timeout?** Ana's half times out twice and then goes through, and Bruno's times out once. All four are charged. Each gets R$ 50,00 back, so Ana pays the whole bill.

## Since these reviews
Bugs 1 to 4 are fixed. The owner has decided that a cancel doesn't settle a timeout (question 1), and that the other questions need no change.
