# Notes

## Open questions
None.

## Rules that always hold
An invoice's *net* units and total are what it bills, less its credits that haven't been voided. It's matched, paid and counted against its order on those.

1. We pay only for goods that we received: every unit on a released invoice comes from a delivery.
2. We pay only for goods that we ordered: an order's released invoices never add up to more units than it's for.
3. No unit ever pays for two invoices, whatever credits are entered or voided.
4. Delivered units go to an order's invoices in the order those were entered, from the deliveries that were recorded first. None is released with units that an earlier one is waiting for.
5. An invoice is released only for its net total, at the order's price or with a buyer's acceptance of exactly those net figures.
6. Only a buyer can accept a price gap, or reject an invoice.
7. Whoever recorded a delivery can't release an invoice that relies on it, whatever jobs they have by then.
8. Only a buyer places or changes an order. Only warehouse staff record or correct a delivery. Only a clerk enters, voids, restores or releases an invoice, or enters or voids a credit. Nobody does so in another's name.
9. Nothing is erased. What an invoice bills and what a credit is for never change, a delivery's count only goes down, a voiding stays on record when its invoice is restored, and a released invoice keeps its deliveries, and the figures and credits that it was released with, for good.
10. Only an admin invites people and gives out jobs.
11. Buyers and clerks see all orders, deliveries and invoices. Warehouse staff see orders and deliveries, and how many units invoices are waiting for or have used, but no price, invoice or credit. Someone with no job, even an admin, sees none of these.
12. A delivery note's number can be used once on an order, unless that delivery's count was corrected to 0.
13. A supplier's invoice number can be used once, unless that invoice was rejected or is voided. So an invoice isn't restored while another has its number.
14. A closed order takes no deliveries.
15. Once an order has a delivery or an invoice, only its number of packs and its due date can change. Voided invoices and deliveries corrected to 0 don't count. So an invoice is restored only while its order has the supplier, item and unit price that it had at the voiding, whatever the clock says.
16. A fully matched invoice isn't held, and any clerk who recorded none of its deliveries and never accepted a gap on it can release it from an up-to-date screen.
17. Every open invoice is on the clerks' desk, and on the buyers' if it waits for one. Every order with missing units is on the warehouse's.
18. Whoever accepted a price gap on an invoice can't release it, whatever jobs they have by then, and even if a credit has ended that acceptance.
19. A possible repeat, of an invoice or a delivery, is never saved without a reason in the name of whoever entered it, even when two people enter theirs at once. Nor is an invoice restored as one without a reason in the name of whoever restored it.
20. Credits never exceed their invoice, even when two are entered at once: they leave at least one unit, and a total of zero or more.
21. A supplier's credit number can be used once, unless that credit was voided, or its invoice was rejected or is voided. So an invoice isn't restored while one of its credits' numbers is in use on another.
22. No row of the download ever changes its figures.
23. Only a voided invoice is restored, and only with a reason. Restoring changes no other invoice's record, and no row of the download.
24. No invoice is released unless its confirmation gave its present net total, and every possible-repeat reason that it has, with who gave each. Otherwise that release is refused because the invoice has changed.
25. A new row of the download always comes last.
26. Restoring never overrides a buyer's later rejection, whatever the clock says. It's refused if, since the voiding, an invoice from the same supplier with the same or an alike number has been rejected, on any order.

## Other rules
- Prices are in dollars and cents for one pack, from $0 to $1,000,000. A line has up to 1,000,000 packs of up to 10,000 units. There's no tax or freight.
- An invoice's gap is its net total less its net units at the order's price. It's rounded away from zero, so it never shows as $0.00. Its two unit prices are shown to as many places as it takes to tell them apart, but a credited invoice shows its net total and units in place of its own.
- A buyer gives a reason for accepting a gap, and accepts it for that invoice alone.
- An acceptance, a rejection or a release is refused if the screen showed other net figures.
- A release's confirmation gives its invoice, or the ticked ones, as the screen shows them when the button is pressed. One that changes after that is refused by itself, and the rest are released.
- However long it is, and on a phone too, a confirmation opens showing its question and total, with the possible repeats next and the credits after those. Its buttons stay in sight while it scrolls.
- Any buyer may settle any gap and change any order, so that work doesn't wait for someone's holiday.
- More may be delivered than was ordered. The surplus pays for nothing unless a buyer raises the order.
- An invoice for more than is left of the order goes to a buyer, who raises the order or rejects the invoice. The warehouse isn't asked for those units.
- A buyer can reject only an invoice that's waiting for a buyer. A clerk can void any that's still open. Both give a reason, and a corrected invoice joins the back of the queue.
- Two suppliers' names, or two invoices', notes' or credits' numbers, are the same if they differ only in capitals, invisible marks, ligatures, wide or raised letters, the kind of dash or apostrophe, or the kind and length of a space. A few rare dashes and apostrophes, such as U+2043 and U+201B, do make two differ.
- Two numbers are alike if they're the same in that way once everything but their letters and digits is left out. An accent is part of its letter, a sign such as № counts as the letters that it's made of, and all numbers with no letter or digit are alike.
- A new invoice is a possible repeat of an open or released one, on any order, if their numbers are alike and they have the same supplier or the same billed total, which is the one that the warning shows.
- A new delivery is a possible repeat of one whose note's number is alike, on any order with the same supplier and item, including its own. Items are compared as suppliers' names are. Deliveries corrected to 0 don't count.
- Whoever enters a possible repeat is shown the newest ten that it may repeat, with a restored invoice as new as its restoring, and how many more there are. Their reason covers all of those, but none that was entered or restored after the warning, which brings another. No reason gets round rule 12 or 13.
- A reason is kept only if the paper is still a possible repeat when it's saved.
- An invoice's page shows that reason and who gave it, and so does the step that confirms its release, alone or in a selection. A delivery's reason is on its order's page.
- A supplier, an item, a number or a reason with nothing visible in it is refused as blank. One that's already saved stays, and its order can still be amended. Tables list an invoice with such a number as "(no number)".
- In an order's picture, each part is as wide as its units. One that's too narrow for its name and count has those beside its lane, in the lane's order.
- A clerk who searches for an order by its number is offered that order first.
- Only the first 1,000 bytes of a search count.
- An invoice that covers several orders is entered once for each, as 881/1 and 881/2.
- A delivery may be dated any day that has begun somewhere on earth, which may be the warehouse's tomorrow, but none later. An order or an invoice may be due on a day that has passed, and then shows as late.
- A delivery's count can be corrected downward, with a reason, but not below what released invoices took from it. Extra units are recorded as a new delivery. A correction can leave an invoice short after a later one was released.
- A buyer can close an order that's still missing units, and reopen it. A closed order counts as being for just what has arrived.
- What counts as "since the voiding", and the order of the download, of histories and of the invoices in a warning, go by which was saved first. Times show what the clock said. Among records from before the server kept that order, their times decide, and all of those come first. A warning's deliveries and the lists' "Entered" column go by the clock.
- The download lists every invoice that was ever released, oldest release first, with times in UTC. An apostrophe before an invoice's or a credit's number keeps a spreadsheet from changing it. A release's row has the net units and total that were released, and those credits' numbers.
- A credit after release adds a row to the download, with 0 units, a negative total, and no due date or deliveries. Voiding it adds the opposite row, with the time and the clerk of the voiding.
- An invoice that's held up for both a buyer and the warehouse counts in both totals on the clerks' desk.
- One person may have several jobs.
- A clerk may void the invoice ahead of another, or correct their own delivery to 0 if they're in the warehouse too, and then release what has moved to other people's deliveries. The reason is on record. The voided invoice can be entered again.
- A rejected invoice may come back unchanged. It's matched afresh, and the buyers' desk doesn't say that it was rejected before.
- An invoice relies on the deliveries that its own units come from, and not on those that cover the invoices ahead of it.
- Lowering someone else's count doesn't make you its recorder, so you can still release what relies on it.
- Lowering a count shows the warehouse how many billed units then go short, though no price.
- Any difference in the price of one unit is a gap. That includes a lower price, which is often a mistyped pack size. The one tolerance is that, while an invoice has a credit, a difference of less than a cent in its total is no gap.
- An invoice that's held up keeps its net units until it's released, rejected or voided, even if a later one could be paid with them.
- A release can't be undone, since the money may have gone.

## Credits
- A clerk enters a credit on an open or released invoice, with its number, the single units that it takes off, and its amount. Either figure may be zero, but not both.
- Credits' numbers are compared apart from invoices', so a credit may have an invoice's number.
- A credited invoice keeps its place in the queue, and the units that it frees go to those behind it. Its order doesn't change, and is still missing what hasn't come.
- Entering or voiding a credit on an open invoice ends its acceptance, which stays in the history. Any gap goes back to the buyers, even one that was accepted before.
- A credit on a released invoice is for money alone. It lowers the total that lists show, but the invoice stays released, keeps its units, and shows the match that it was released on.
- Any clerk can void a credit, with a reason, and it then counts for nothing. Units that a later invoice was released with stay there, so that can leave its own invoice short or over the order.
- A credit that its invoice was released with is final, as are those on a rejected invoice, and those on a voided one unless it's restored. They don't follow an invoice that's entered again.
- A credit on an open invoice shows as "Applied" until it's voided, which can't be undone.
- The clerk who entered or voided a credit may release its invoice.
- Desks, their totals, lists, the order's picture and the release step use net figures. An invoice is marked as credited while it has a credit that hasn't been voided.
- A held invoice's page says which credit to ask for: its short and over-the-order units, and the amount that leaves the rest at the order's price, even if a gap was accepted. That amount is rounded to the nearest cent, with a half rounded up. It's left out if that credit would be refused, or is negative once rounded.
- A credit's form isn't filled in from that suggestion, so that the clerk types what the supplier sent.

## Restoring
- Any clerk can restore a voided invoice, any number of times, and may then release it. It's open again under the same link, in its old place in the queue, even on a closed order.
- It comes back with its credits and any accepted gap, and is matched afresh. A credit that was voided stays so, and whoever accepted a gap on it still can't release it.
- Open invoices behind it may go short or over the order. Units that another invoice was released with stay there, so the restored one may be short or over the order itself.
- The histories of an invoice and of its order show each voiding and each restoring, with who, when and why.
- A refusal for a later rejection names the rejected invoice and the buyer who rejected it, and no reason gets round it. The invoice can still be entered again, and is then matched afresh.
- A restoring is refused if the invoice has been restored and voided again since the screen showed it.
- An invoice that's being restored is a possible repeat as a new one would be, but only of those that were entered or restored since its voiding. The clerk is warned in the same way, and gives a second reason. The invoice's page and its release step show each such reason, and who gave it.
