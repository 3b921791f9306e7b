# Notes

## Open questions about the spec
None.

## Rules that must always hold
1. A dealer is only credited for a unit that it held, or had on its way to it, when the day of the
   cut began.
2. Successive credits never take a unit's net cost below the newest price, even once its shipment's
   price has been corrected.
3. A unit earns a given cut's credit only once, however many dealers it passes through.
4. A late report of an earlier sale takes back the credit that the unit received, and touches no
   other. A credit is taken back at most once, for exactly what it paid, even if a reversal and a late
   report come at the same moment.
5. No credit of a reversed claim stands, and a reversal changes no other claim's credits.
6. Staff can record a late sale or a void, however many reports its dealer or any other has filed,
   and whatever they're reporting at that moment. README.md gives the size past which an admin has
   to reverse claims first.
7. A dealer can't shield a credit that it has been granted by backdating a customer's return.
8. Every unit on a claim gets either an amount or a reason, and a reviewer pays only the total that
   they saw.
9. Each credit and each take-back is either open or on exactly one statement, its own dealer's, even
   if a closing comes at the same moment as an approval, a take-back or another closing. What a
   dealer's statements have settled, plus its draft's total (0 with no draft), is always its `net`.
10. A closed statement and its lines never change. A statement never stops or delays a late report, a
    void, a reversal or a cut's withdrawal, and what they take back goes on the next one.
11. Only an admin can change a shipment's price. That never loses the price that it was entered with,
    and never changes who held a unit, or what a unit cost on another shipment.
12. A dealer can't report in another's name, or see another's claims, credits, statements or stock,
    beyond what "What a dealer may learn" allows below.
13. A list never ignores a filter that it's given.

## Other rules
Neither SPEC.md nor README.md gives these. One that begins in bold is a point that the spec left open,
and the owner has settled.

### Units and movements
- **Units are told apart by a serial number** that's unique across all products, so one can't be
  shipped as two. It's compared exactly: a sale of `AB1` takes nothing back from `ab1`, and only shows
  as a conflict on that report.
- **Stock is counted at the start of the cut's day.** A unit that's sold or returned on the day earns
  the credit, and one that's shipped on the day doesn't.
- **A unit in transit is the receiver's,** from the day it's sent. With no `arrives_on`, a shipment or
  a transfer arrives on that day.
- **A customer's return is to the dealer who sold the unit,** and a dealer's is to the manufacturer.
- A shipment always takes effect, even if the unit's return hasn't been reported.
- One day's movements are put in an order that fits. If several could come next, a sale is first,
  then a transfer, a return to the manufacturer and a shipment, and then the one recorded first. But
  a round trip that brings the unit back that day goes before any of those. And a shipment of a unit
  that hadn't come back goes before all of the reports that can follow it, apart from a customer's
  return of a unit that began the day sold.
- A movement can't be dated, or a cut claimed, until its day has begun somewhere in the world.
- A `reference` is used once for each dealer and kind of movement, unless that movement is voided.
- **A dealer's 50 reports about a unit** include those that staff recorded for it, and not voided ones.
- A dealer's own report that could be refused in several ways answers `too_many_reports` first, then
  `return_under_credit`, and then `reference_taken`.

### Records that disagree
- A report that doesn't fit a unit's history is kept, and listed as a conflict. It moves nothing
  until a late report explains it.
- **A dealer's own report still counts against it, even when the gap is someone else's.** If it has
  reported parting with a unit as often as an arrival took effect, the unit is refused. So a dealer
  who returns a unit whose transfer to it was never reported, and is then shipped that unit, is refused
  until the transfer is reported.
- **Records are taken as they're entered, and a conflict doesn't hold up a credit.** Only staff see a
  claim's conflicts. A transfer doesn't need its receiver's word, or a late report a reviewer's, and
  whatever is entered twice counts twice. So until staff correct the records:
  - A unit that someone reported sold can be paid for. That happens if the seller's transfer hasn't
    been reported, if the sale is dated before the shipment and the unit was then passed on, if the
    unit was shipped to two dealers on one day and the first sold it, if its shipment is entered again,
    or if a backdated transfer displaces the sale, even one that staff recorded.
  - An honest dealer can lose its credit, to a second copy of the shipment or to its sender's late
    report of a sale. By backdating a transfer, a sender can also move it to a third dealer.
  - A second copy of a sale leaves the unit `contradicted` once its customer has returned it.
  - A second copy of a cut, on another day, can pay again.
- **A page of stock can be short, or even empty,** where records disagree, or where it's for one
  product and other dealers have sent units of another. So any dealer can add empty pages to another's
  list, by reporting transfers of made-up units to it, until staff void them.

### What a cut is worth
- **The eligible units are those of the cut's product that still cost more than the new price.** With
  `shipped_since`, a cut also leaves out units that were shipped before that day.
- **A later cut doesn't make up for one that was never claimed.** A unit bought at 100, with cuts to
  90 and then 80, earns 10 on each, whichever is claimed first. Otherwise a second dealer who claimed
  quickly could take the first one's credit.
- **"The newest price" is that of the newest cut that the unit has been credited for,** even if a
  price rises between cuts. A rise takes no credit back. So the order of claims can matter: a unit
  bought at 100, with cuts from 100 to 90 and then from 110 to 95, earns 10 if the first cut is
  claimed first. Otherwise it earns 5, on the second, even if that's another dealer's claim.
- **A transferred unit cost its second dealer what the manufacturer charged for it,** less its credits
  so far. What the dealers paid each other doesn't count.
- **There is one currency.**
- A product has at most one cut a day, and every dealer can see a cut as soon as it's entered.
- A withdrawn cut is no longer listed. Its pending claims still show what it would have paid.

### Claims and credits
- **Claims have no deadline.**
- A pending claim reserves nothing, and is assessed afresh each time it's read. A decided claim keeps
  the lines that it was decided on, even if it was rejected or reversed, or its credits were later
  taken back.
- Any late or voided movement takes back the credits that it undoes, from whichever dealer received
  them. That raises no other credit. A credit that's been taken back isn't restored by itself, but can
  be claimed again if the records come to support it.
- **An admin can reverse any approved claim,** even if none of its credits stands or its cut has been
  withdrawn. It can't then be decided or reversed again.
- **Stored credits aren't reassessed when a release changes the rules.** One that the new rules don't
  support stands until its unit's next movement or void, or its claim's reversal. Its unit is then
  missing from that dealer's stock on the cut's day, or is there from another shipment.

### Corrected prices
- **A corrected price counts for every day, and for whichever dealer holds the shipment's units.**
- **It has to keep to each cut that a unit's standing credits on that shipment are for,** since rule 2
  doesn't give way, and a late report can take the newest credit back. That includes a unit that has
  since been sold, returned or shipped again. So one that was entered at 500, and credited 50 for a
  cut to 450, can't be corrected to 460.
- A correction to the same price still counts as one. Correcting a voided report answers
  `not_a_shipment`.

### Statements
- A closing only compares the `total`. If the open entries have changed since the draft was read, but
  come to the same total, they all go on the statement.
- A closing takes the entries that are open when it looks, which is early in its work. One that's made
  before it answers can still be left for the next statement.

### Waiting
- A write doesn't wait for writes about other units, unless those that are waiting for their own turn
  have taken all of a copy's database connections.
- A closing has up to 30 minutes, and each copy of the server runs four at once. Others wait for their
  turn, and after 20 seconds answer 429 `busy`, having changed nothing.

### What a dealer may learn
**A dealer may learn only this of another:**
- The transfers between them. A transfer's receiver also learns the day and the id of the unit's
  shipment, and what the unit cost its sender.
- What its own credit depends on: that a unit it had was shipped elsewhere, that a dealer who sent it a
  unit didn't have it, the id of the movement that cost it a credit, and how far a later cut's credit
  limits its own.
- How busy the others are in all, since ids run in sequence.
- That a serial number has records, whoever's they are, since a claim for it takes a little longer.
