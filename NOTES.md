# Notes

## Open questions about the spec
None.

## Rules that must always hold
1. A dealer is only credited for a unit that it held, or had on its way to it, when the day of the
   cut began.
2. Successive credits never take a unit's net cost below the newest price, even once its shipment's
   price has been corrected.
3. A unit earns a given cut's credit only once, however many dealers it passes through.
4. A late report of an earlier sale takes back exactly the credit that the unit received, once, and
   touches no other credit.
5. Every unit on a claim gets either an amount or a reason, and a reviewer pays only the total that
   they saw.
6. A dealer can't see another's claims, credits, statements or stock, beyond what settled rule 9
   allows, or report in another's name.
7. A credit is taken back at most once, for exactly what it paid, even if a reversal and a late
   report come at the same moment.
8. No credit of a reversed claim stands, and a reversal changes no other claim's credits.
9. Staff can record a late sale or a void, however many reports its dealer or any other has filed,
   and whatever they're reporting at that moment. README.md gives the size past which an admin has
   to reverse claims first.
10. Each credit and each take-back is either open or on exactly one statement, its own dealer's, even
    if a closing comes at the same moment as an approval, a take-back or another closing.
11. A closed statement and its lines never change.
12. What a dealer's statements have settled, plus its draft's total (0 with no draft), is always its
    `net`.
13. A statement never stops or delays a late report, a void, a reversal or a cut's withdrawal. What
    they take back goes on the next one.
14. Only an admin can change a shipment's price, and the price that it was entered with is never lost.
15. A correction of a price never changes who held a unit, or what a unit cost on another shipment.
16. A dealer can't shield a credit that it has been granted by backdating a customer's return.
17. A list never ignores a filter that it's given.

## Settled rules
The spec is a brief, and the owner has settled these points that it left open.

1. **A later cut doesn't make up for one that was never claimed.** A cut is worth at most its own
   drop in price. A unit bought at 100, with cuts to 90 and then 80, earns 10 on each, whichever is
   claimed first. Otherwise a second dealer who claimed quickly could take the first one's credit.
2. **"The newest price" is that of the newest cut that the unit has been credited for,** even if a
   price rises between cuts. A rise takes no credit back. So the order of claims can matter:
   a unit bought at 100, with cuts from 100 to 90 and then from 110 to 95, earns 10 if the first cut
   is claimed first. Otherwise it earns 5, on the second, even if that's another dealer's claim.
3. **The eligible units are those of the cut's product that still cost more than the new price.**
   A cut may also leave out units that were shipped before a day of its choosing. Claims have no
   deadline.
4. **Stock is counted at the start of the cut's day.** A unit that's sold on the day earns the
   credit, and one that's shipped on the day doesn't.
5. **A unit in transit is the receiver's,** from the day it's sent.
6. **A transferred unit cost its second dealer what the manufacturer charged for it,**
   less its credits so far. What the dealers paid each other doesn't count. So the second dealer can
   learn what the first one paid.
7. **There are two kinds of return:** a customer's to the dealer who sold the unit, and a dealer's to
   the manufacturer.
8. **Units are told apart by a serial number** that's unique across all products. It's
   compared exactly, so a sale of `AB1` takes nothing back from `ab1`, and only shows as a conflict
   on that report. There is one currency.
9. **A dealer may learn only this of another:** transfers between them, the cost in rule 6, and what
   its own credit depends on: that a unit it had was shipped elsewhere, that a dealer who sent it a
   unit didn't have it, the id of the movement that cost it a credit, and how far a later cut's
   credit limits its own. Ids run in sequence, so it can also tell how busy the others are in all.
   A transfer's receiver also learns the day and the id of the unit's shipment.
   A claim takes a little longer for serial numbers that have records, whoever's they are.
10. **A conflict doesn't hold up a credit,** though the reviewer sees it. So a unit that
    someone reported sold is paid for if the seller's transfer hasn't been reported, if the sale is
    dated before the shipment and the unit was then passed on, or if it was shipped to two dealers on
    one day and the first sold it.
11. **A transfer doesn't need its receiver's word, or a late report a reviewer's.** So by backdating
    a transfer, a sender can move its receiver's credit to a third dealer, until staff void it.
12. **A dealer's own report counts against it, even when the gap is someone else's.** A
    dealer who returns a unit whose transfer to it was never reported, and is then shipped that unit,
    is refused until the transfer is reported.
13. **An admin can reverse any approved claim,** with a note, even if none of its credits stands or
    its cut has been withdrawn. That takes back each of its credits that still stands, with no
    `taken_back_for`. The claim keeps its lines, its amount and its approval, and can't be decided or
    reversed again. Its units can go on a new claim. A cut can be withdrawn once no credit stands on it.
14. **Only a dealer's own report is held to the limit of 50 about a unit.** It's refused if the dealer
    already has that many, whoever recorded them, not counting voided ones. A report that staff record
    is never refused for that. Nothing limits how many units a dealer reports on, or how many claims
    it files.
15. **Stored credits aren't reassessed when a release changes the rules.** One that the new rules
    don't support stands until its unit's next movement or void, or its claim's reversal. Its unit is
    then missing from that dealer's stock on the cut's day, or is there from another shipment.
16. **A corrected price counts for every day, and for whichever dealer holds the shipment's units.**
    Stock lists, pending claims and new claims use it. Credits that have been granted aren't worked
    out again, and a decided claim keeps its lines. So a unit that was paid too little only gets more
    if its claim is reversed and it's claimed again.
17. **A price can't be lowered under credits that it no longer supports,** since rule 2 doesn't give
    way. A unit that was entered at 500, and credited 50 for a cut to 450, can't be corrected to 460.
    That answers 409 `credits_exceed_price`, until an admin reverses the claim.
18. **A shipment, a sale or a cut that's entered twice counts twice.** A second shipment can get a sold
    unit paid for, or take back an honest credit, which its dealer has to claim again. A second sale
    leaves the unit `contradicted` once its customer has returned it. A second cut, on another day, can
    pay again.
19. **A backdated transfer can displace a sale,** even one that staff recorded. So a sold unit's
    receiver can be paid for it, though the reviewer sees a conflict.
20. **Any dealer can lengthen another's stock list,** by reporting transfers of made-up units to it.
    They add empty pages until staff void them.

## Other rules
- A report that doesn't fit a unit's history is kept, and listed as a conflict. It moves nothing
  until a late report explains it. Conflicts don't stop an approval, and only staff see a claim's
  or a shipment's.
- But a dealer's own word counts against it. If it has reported parting with a unit as often as the
  unit came to it, the unit is refused, even if those reports don't fit. Only an arrival that took
  effect counts as the unit coming to it.
- A shipment always takes effect, even if the unit's return hasn't been reported. It starts a new
  cost, with none of the earlier credits. A serial number can't be shipped as two products.
- One day's movements are put in an order that fits. If several could come next, a sale is first,
  then a transfer, a return to the manufacturer and a shipment, and then the one recorded first. But
  a round trip that brings the unit back that day goes before any of those. And a shipment of a unit
  that hadn't come back goes before all of the reports that can follow it, apart from a customer's
  return of a unit that began the day sold.
- Any late or voided movement takes back the credits that it undoes, from whichever dealer received
  them. So a sender's late report of a sale can cost the receiver its credit, until staff void it.
- Taking back one credit doesn't raise another. A credit that's been taken back isn't restored by
  itself, but can be claimed again if the records come to support it.
- A unit that's sold or returned on or after the day of a cut keeps that cut's credit.
- A pending claim reserves nothing, and is assessed afresh each time it's read. A decided claim keeps
  the lines that it was decided on, even if it was rejected or reversed, or its credits were later
  taken back.
- A claim is approved for all of its supported amount, or rejected. Staff can't file one.
- A movement can't be dated, or a cut claimed, until its day has begun somewhere in the world. Every
  dealer can see a cut as soon as it's entered. A product has at most one cut a day.
- A dealer's own return that's both over its 50 reports and under a credit answers
  `too_many_reports`. One that's under a credit answers `return_under_credit` even if its `reference`
  is already recorded.
- A `reference` is used once for each dealer and kind of movement, unless that movement is voided.
- A corrected price has to keep to each cut that a unit's standing credits on that shipment are for,
  and not only the newest, since a late report can take the newest credit back. That includes a unit
  that has since been sold, returned or shipped again.
- A correction to the same price still counts as one. Only the first price and the latest correction
  are kept. Correcting a voided report answers `not_a_shipment`.
- A shipment or a transfer with no `arrives_on` arrives on the day that it's sent.
- A withdrawn cut is no longer listed, and its pending claims can only be rejected. They still show
  what the cut would have paid.
- A page of stock can be short, or even empty, where records disagree, or where it's for one product
  and other dealers have sent units of another.
- A closing only compares the `total`. If the open entries have changed since the draft was read, but
  come to the same total, they all go on the statement.
- A closing takes the entries that are open when it looks, which is early in its work. One that's made
  before it answers can still be left for the next statement.
- Writes about the same unit take turns, so one can wait for a large take-back. Writes about other
  units don't, unless those that are waiting have taken all of a copy's database connections.
- A statement of 100,000 entries closes within 10 seconds. A larger one has up to 30 minutes.
- Each copy of the server closes four statements at once. Others wait for their turn, and after 20
  seconds answer 429 `busy`, having changed nothing.
