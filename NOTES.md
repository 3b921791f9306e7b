# Notes

## Open questions about the spec
The spec is a brief, so each of these is a decision that the owner may want to change.

1. **Does a later cut make up for one that was never claimed?** No. A cut is worth at most its own
   drop in price. A unit bought at 100, with cuts to 90 and then 80, earns 10 on each, whichever is
   claimed first. Otherwise a second dealer who claimed quickly could take the first one's credit.
2. **What is "the newest price" if a price rises between cuts?** It's the price of the newest cut
   that the unit has been credited for. A rise takes no credit back.
3. **Which units are eligible?** Those of the cut's product that still cost more than the new price.
   A cut may also leave out units that were shipped before a day of its choosing. Claims have no
   deadline.
4. **When on "that day" is stock counted?** At its start. A unit that's sold on the day earns the
   credit, and one that's shipped on the day doesn't.
5. **Whose is a unit in transit?** The receiver's, from the day it's sent.
6. **What did the second dealer pay for a transferred unit?** What the manufacturer charged for it,
   less its credits so far. What the dealers paid each other doesn't count. So the second dealer can
   learn what the first one paid.
7. **Which "returns"?** Both: a customer's to the dealer who sold the unit, and a dealer's to the
   manufacturer.
8. **Are units told apart?** Yes, by a serial number that's unique across all products. There is one
   currency.

## Rules that must always hold
1. A dealer is only credited for a unit that it held, or had on its way to it, when the day of the
   cut began.
2. Successive credits never take a unit's net cost below the newest price.
3. A unit earns a given cut's credit only once, however many dealers it passes through.
4. A late report of an earlier sale takes back exactly the credit that the unit received, once, and
   touches no other credit.
5. Every unit on a claim gets either an amount or a reason, and a reviewer pays only the total that
   they saw.
6. A dealer can't see another's claims, credits or stock, or report in another's name.
