# Reviews

## 2027-01-07, at 36bbe61
I ran the built server on Postgres 15 and four cores, and found one bug. No amount that it gave was
wrong.

### Bug: a late sale or a void that takes back many credits fails while others are writing
**Input.** On an empty database:
1. Add a product, and 18 cuts of 10 each, from 500 down to 320, on the first of each month from
   2025-01-01.
2. Ship Ann 1,000 units at 500 on 2024-12-01, and approve her claim for all of them on each cut. Her
   `net` is 180,000.00.
3. Ship Gus 1,000 other units. Have him report the sale of one of them each second, dated 2026-12-20.
4. Meanwhile, as an admin, record a sale of Ann's 1,000 units, dated 2024-12-20.

**The right answer** is 201, with 18,000 credits taken back and a `net` of 0. The spec says that a
late sale takes its units' credits back, and README.md allows 1,000 serial numbers in a request. Gus's
reports have nothing to do with Ann's units.

**What it did.** It answered 503, "it can't be done now", after 9 to 11 seconds, six times out of six.
Ann kept the 180,000.00. Once Gus had stopped, the same request succeeded in 3 seconds.
- It failed five times out of five on a database that had 300,000 other credits.
- Voiding Ann's shipment fails in the same way: six times out of six with 24 cuts, and five out of
  five with 18 on the larger database, while Gus had a claim for one unit approved each second.
- With 12 cuts it fails now and then, and a retry got through. With 8 it didn't fail.
- The sale gets through as four reports of 250 units, though nothing tells the caller to try that. A
  void can't be split.

### For the owner to decide
I saw each of these. The first four follow from rules in NOTES.md.
1. **A dealer can cancel a late sale in advance.** Bo is paid 50 for a cut on 03-01, and then reports a
   customer's return on 02-28 of a unit that has no sale. When staff record its sale on 02-10, nothing
   is taken back, and the unit no longer shows a conflict. No reviewer has had to look at the return.
   Should one that's reported after the unit was credited need staff's word?
2. **A shipment that's entered twice can get a sold unit paid for.** A unit is shipped on 02-01, sold
   on 02-05, and entered again as shipped on 02-07. It earns the cut of 03-01, and the reviewer sees a
   conflict. If both shipments are dated 02-01, a late sale dated 01-31 takes nothing back, though it
   would with one shipment. Settled rule 10 lists neither case.
3. **Entering something twice can cost an honest dealer its credit.** A second copy of a shipment, for
   the same dealer, day and price, takes back the unit's credit, and voiding the copy doesn't restore
   it. The dealer has to claim again. And if both the dealer and staff record one sale, the unit is
   refused as `contradicted` after its customer has returned it.
4. **Some lower prices are refused, though the ticket allows any.** A unit entered at 500 and credited
   50 can't be corrected to 460. This is NOTES.md's open question.
5. **A transfer's receiver learns the day and the id of the sender's shipment,** as `shipped_on` in
   its stock and `shipment_id` on its claim. Settled rule 9 doesn't list those.

### What else I tried
- Odd dates, amounts, text, serial numbers and cursors. Other dealers' records and the admin's routes,
  as a stranger, a dealer and a reviewer.
- 600 units with true histories of up to five movements a day, whose 5,077 reports came in random
  order between approvals and closings. Every holder, price and standing credit agreed with the truth.
- 24 dealers at once on two copies, shipping, claiming, correcting prices and closing. Every balance
  was exact. With 1,000 units in each request, about one approval in five answered 503, and was paid
  once when it was retried. Eight such approvals at once all succeeded.
- Killing the server during a closing, and repeating a closing that was under way beside a reversal, a
  void and a correction. There was one statement, and the take-backs were left for the next.
- 300,000 credits for one dealer, which closed in 8 seconds, and 400 strangers' reports on each of
  1,000 units, whose late sale took under 2 seconds.

## 2027-01-07, at c69e1d1
This looked where the review above didn't, on Postgres 15 and four cores, and found two more bugs.
Neither gave a wrong amount. The one above hasn't been fixed. The times are those of tmp/main, since
the second bug came much sooner under `stet run`.

### Bug: a large dealer's stock list for one product times out now and then
**Input.** On an empty database:
1. Add Ann, 49 other dealers and 10 products.
2. Record 1,000 shipments of 1,000 units each, on 2025-01-02. Counting from 0, shipment `i` has the
   serial numbers `U<i>-0000` to `U<i>-0999`, with `i` in four digits, and is of product
   `i / 5 % 10`. It goes to Ann if `i % 5 < 2`, and otherwise to dealer `i % 49`.
3. Have the dealers sell each unit whose number doesn't end in 0, with one report for each. To save an
   hour, I added those 900,000 sales by SQL, and then ran `vacuum analyze`.
4. As Ann, read `GET /dealers/:id/stock?day=2026-06-01&product_id=P` to its end, for each product in
   turn. Nobody else is calling.

**The right answer** is 4,000 units of each product, in a few seconds. Her whole stock of 40,000 lists
in 3 seconds without `product_id`.

**What it did.** Nine products took 2 to 4 seconds each. The first page of the eighth answered 504,
"the request took too long", after 30 seconds.
- With 600 shipments, two products' first pages took 28 and 25 seconds. With 300, one took 6. The
  other pages took under 1.
- On another database, with 1,100,000 units, 22 dealers and 32 products, 9 of 69 requests answered 504.
  That was over three starts of the server, and each start's first 13 requests were quick. A retry
  often got through, though one page failed twice running.
- It depends on the data. I didn't see it with 11 dealers and 30 products, or with each shipment's
  sales in one report. With all of the sales sent through the API, I only went up to 200,000 units,
  and the slowest page took 4 seconds.

### Bug: a few dealers' reports can stop staff from recording a late sale
**Input.** Each request names all 1,000 units, and nobody else is calling.
1. Ship Ann 1,000 units at 500 on 2024-12-01.
2. Have these reported, all dated 2024-12-05. Ann files 17 transfers to Bo and 33 customers' returns,
   Bo files 50 transfers to Ann, and Cy files 50 sales. Each is within its limit of 50.
3. Add 18 cuts of 10 each, from 500 down, on the first of each month from 2025-01-01. Approve Ann's
   claim on each, although the reviewer sees conflicts. Her `net` is 180,000.00.
4. As an admin, record a sale of her units, dated 2024-12-20.

**The right answer** is 201, with 18,000 credits taken back. NOTES.md's rule 9 says that staff can
record a dealer's late sale, however many reports it has filed.

**What it did.** It answered 503, "it can't be done now", after about 4 seconds, ten times out of ten.
Ann kept the 180,000.00. Unlike the first review's bug, waiting for a quiet moment doesn't help.
- Voiding one of Ann's transfers fails too, and so does a sale dated after all of the cuts, which has
  nothing to take back.
- Without Cy, it failed with 28 cuts and not with 24. With four dealers like Cy, it failed with 12, and
  sometimes answered 500, "this needs more CPU time".
- The sale gets through as four reports of 250 units, though nothing tells the caller to try that.

### For the owner to decide
1. **A dealer can hand a sold unit's credit to another.** Staff record Ann's sale on 02-10, which takes
   back her 50 for a cut on 03-01. She then reports a transfer to Bo on 02-05, and Bo is paid the 50.
   The reviewer sees a conflict, but settled rule 10 doesn't list this case. Should a dealer's later
   report be able to displace a sale that staff recorded?
2. **Any dealer can bury another's stock list.** In 13 seconds a stranger reported transfers of 200,000
   made-up units to a dealer who had one real unit. That dealer's list then took 29 seconds, in 201
   pages of which 200 were empty. Only staff can void the transfers, one at a time. Settled rules 11
   and 14 allow this.
3. **A cut that's entered twice, a day apart, can be paid twice.** With two cuts from 500 to 450, a unit
   that was bought at 600 earns 50 on each. Nothing warns that a cut's `old_price` isn't the last cut's
   `new_price`.
4. **An empty or misspelt filter lists everything.** `GET /claims?cut_id=&status=approved` lists every
   cut's approved claims, and `cutid=25` is ignored too. README.md's steps for a mistyped cut reverse
   each claim on that list, and a reversal can't be undone. A misspelt field in a body is refused.

### What else I tried
- An `Idempotency-Key` used again with another body, route, dealer or caller, after a refusal, and
  after a later correction of the same price. Repeated JSON fields, and a unit named `NULL`.
- Upgrading a database with data from before there were statements, with the old copy still taking
  reports and approvals beside the new one's closing and correction. Then `pg_dump` and a restore.
- 150 rounds of shipping, claiming, approving, selling and closing, while the server's connections to
  the database were cut 170 times. With retries by key, each was done once, and the balance was exact.
- With 1,100,000 units, the movements, the credits, the drafts, a statement's 100,000 lines, shipments
  and late sales were all quick. So were 100,000 new credits on a database that had been tiny.
