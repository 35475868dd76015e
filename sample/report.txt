4 checkouts
  1 charged twice
  1 unresolved
  1 never charged
  1 charged once, as a split bill
Known to be charged R$ 435,30, with R$ 89,90 of it to refund.

REFUNDS TO REVIEW
  A1 (padaria, order 1042): refund R$ 89,90 on charge N501, from attempt A1.

POSSIBLE RETRIES
  None.

RECEIPTS THAT WERE WRONG
  A1 (padaria, order 1042): the receipt for attempt A1 says declined R$ 89,90, but the customer is charged R$ 89,90.
  D1 (livraria, order 77): the receipt for attempt D1 says approved R$ 1.299,00, but the processor reversed it.

WAITING FOR EVIDENCE
  C1 (padaria): attempt C1 timed out, and the processor hasn't answered.
  C1 (padaria): the receipt for attempt C1 says declined R$ 15,50, which isn't confirmed yet.

STORIES, IN BRASÍLIA TIME

Checkout A1 (padaria, order 1042): charged twice
  Bill R$ 89,90. Known to be charged R$ 179,80.
  2027-01-05 12:00:00  A1  credit attempt for R$ 89,90 at terminal T1
  2027-01-05 12:00:30  A1  terminal timed out
  2027-01-05 12:00:31  A1  receipt printed: declined, R$ 89,90
  2027-01-05 12:01:10  A2  pix attempt for R$ 89,90 at terminal T1
  2027-01-05 12:01:24  A2  processor approved R$ 89,90 as charge E904
  2027-01-05 12:01:25  A2  receipt printed: approved, R$ 89,90
  2027-01-05 12:47:12  A1  processor approved R$ 89,90 as charge N501 (reported 2 times)

Checkout B1 (cantina): charged once, as a split bill
  Bill R$ 240,00. Known to be charged R$ 240,00.
  2027-01-05 13:15:00  B1  credit attempt for R$ 120,00 at terminal T7
  2027-01-05 13:15:04  B1  processor approved R$ 120,00 as charge N512
  2027-01-05 13:15:05  B1  receipt printed: approved, R$ 120,00
  2027-01-05 13:16:00  B2  debit attempt for R$ 120,00 at terminal T7
  2027-01-05 13:16:03  B2  processor approved R$ 120,00 as charge N513
  2027-01-05 13:16:04  B2  receipt printed: approved, R$ 120,00
  Grouped by terminal, bill and time, with no order to confirm it.

Checkout C1 (padaria): unresolved
  Bill R$ 15,50. Known to be charged R$ 15,50.
  2027-01-05 15:40:00  C1  debit attempt for R$ 15,50 at terminal T1
  2027-01-05 15:40:30  C1  terminal timed out
  2027-01-05 15:40:31  C1  receipt printed: declined, R$ 15,50
  2027-01-05 15:41:00  C2  credit attempt for R$ 15,50 at terminal T1
  2027-01-05 15:41:03  C2  processor approved R$ 15,50 as charge N530
  Open: attempt C1 timed out, and the processor hasn't answered.
  Grouped by terminal, bill and time, with no order to confirm it.

Checkout D1 (livraria, order 77): never charged
  Bill R$ 1.299,00. Known to be charged R$ 0,00.
  2027-01-05 18:05:00  D1  credit attempt for R$ 1.299,00 at terminal T3
  2027-01-05 18:05:05  D1  processor approved R$ 1.299,00 as charge N560
  2027-01-05 18:05:06  D1  receipt printed: approved, R$ 1.299,00
  2027-01-05 18:09:00  D1  processor reversed the attempt
