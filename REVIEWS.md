# Reviews

## 2027-01-07, at 36bbe61
I ran the built server on Postgres 15 and four cores, and found one bug. No amount that it gave was
wrong.

### Bug: a late sale or a void that takes back many credits fails while others are writing
**Input.** On an empty database:
1. Add a product, and 18 cuts of 10 each, from 500 down to 320, on the first of each month from
   2025-01-01.
2. Ship Ann 1,000 units at 500 on 2024-12-01, and approve her claim for all of them on each cut. Her
   `net` is 180,000.00.
3. Ship Gus 1,000 other units. Have him report the sale of one of them each second, dated 2026-12-20.
4. Meanwhile, as an admin, record a sale of Ann's 1,000 units, dated 2024-12-20.

**The right answer** is 201, with 18,000 credits taken back and a `net` of 0. The spec says that a
late sale takes its units' credits back, and README.md allows 1,000 serial numbers in a request. Gus's
reports have nothing to do with Ann's units.

**What it did.** It answered 503, "it can't be done now", after 9 to 11 seconds, six times out of six.
Ann kept the 180,000.00. Once Gus had stopped, the same request succeeded in 3 seconds.
- It failed five times out of five on a database that had 300,000 other credits.
- Voiding Ann's shipment fails in the same way: six times out of six with 24 cuts, and five out of
  five with 18 on the larger database, while Gus had a claim for one unit approved each second.
- With 12 cuts it fails now and then, and a retry got through. With 8 it didn't fail.
- The sale gets through as four reports of 250 units, though nothing tells the caller to try that. A
  void can't be split.

### For the owner to decide
I saw each of these. The first four follow from rules in NOTES.md.
1. **A dealer can cancel a late sale in advance.** Bo is paid 50 for a cut on 03-01, and then reports a
   customer's return on 02-28 of a unit that has no sale. When staff record its sale on 02-10, nothing
   is taken back, and the unit no longer shows a conflict. No reviewer has had to look at the return.
   Should one that's reported after the unit was credited need staff's word?
2. **A shipment that's entered twice can get a sold unit paid for.** A unit is shipped on 02-01, sold
   on 02-05, and entered again as shipped on 02-07. It earns the cut of 03-01, and the reviewer sees a
   conflict. If both shipments are dated 02-01, a late sale dated 01-31 takes nothing back, though it
   would with one shipment. Settled rule 10 lists neither case.
3. **Entering something twice can cost an honest dealer its credit.** A second copy of a shipment, for
   the same dealer, day and price, takes back the unit's credit, and voiding the copy doesn't restore
   it. The dealer has to claim again. And if both the dealer and staff record one sale, the unit is
   refused as `contradicted` after its customer has returned it.
4. **Some lower prices are refused, though the ticket allows any.** A unit entered at 500 and credited
   50 can't be corrected to 460. This is NOTES.md's open question.
5. **A transfer's receiver learns the day and the id of the sender's shipment,** as `shipped_on` in
   its stock and `shipment_id` on its claim. Settled rule 9 doesn't list those.

### What else I tried
- Odd dates, amounts, text, serial numbers and cursors. Other dealers' records and the admin's routes,
  as a stranger, a dealer and a reviewer.
- 600 units with true histories of up to five movements a day, whose 5,077 reports came in random
  order between approvals and closings. Every holder, price and standing credit agreed with the truth.
- 24 dealers at once on two copies, shipping, claiming, correcting prices and closing. Every balance
  was exact. With 1,000 units in each request, about one approval in five answered 503, and was paid
  once when it was retried. Eight such approvals at once all succeeded.
- Killing the server during a closing, and repeating a closing that was under way beside a reversal, a
  void and a correction. There was one statement, and the take-backs were left for the next.
- 300,000 credits for one dealer, which closed in 8 seconds, and 400 strangers' reports on each of
  1,000 units, whose late sale took under 2 seconds.
