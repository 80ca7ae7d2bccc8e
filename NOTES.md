# Notes
An invoice's *net* units and total are what it bills, less its credits that haven't been voided. It's matched, paid and counted against its order on those.

## Rules that always hold
1. We pay only for goods that we ordered and received. Every unit on a released invoice comes from a delivery, and an order's released invoices never add up to more units than it's for.
2. No unit ever pays for two invoices, whatever credits are entered or voided.
3. Delivered units go to an order's invoices in the order those were entered, from the deliveries that were recorded first. None is released with units that an earlier one is waiting for.
4. An invoice is released only for its net total, at the order's price or with a buyer's acceptance of exactly those net figures.
5. Only a buyer places or changes an order, accepts a price gap or rejects an invoice. Only warehouse staff record or correct a delivery. Only a clerk enters, voids, restores or releases an invoice, or enters or voids a credit. Nobody does so in another's name, and only an admin invites people and gives out jobs.
6. Nobody releases an invoice if they recorded a delivery that it relies on, or ever accepted a price gap on it. That holds whatever jobs they have by then, and even if a credit has ended the acceptance.
7. A fully matched invoice isn't held, and any other clerk can release it from an up-to-date screen.
8. No invoice is released unless its confirmation gave its present net total, and every possible-repeat reason that it has, with who gave each. Otherwise that release is refused because the invoice has changed.
9. Every open invoice is on the clerks' desk, and on the buyers' if it waits for one. Every order with missing units is on the warehouse's.
10. Buyers and clerks see all orders, deliveries and invoices. Warehouse staff see orders and deliveries, and how many units invoices are waiting for or have used, but no price, invoice or credit. Someone with no job, even an admin, sees none of these.
11. Nothing is erased. What an invoice bills and what a credit is for never change, a delivery's count only goes down, and a voiding stays on record when its invoice is restored. A release can't be undone, and keeps its deliveries, figures and credits for good.
12. A number is in use only once, and no reason gets round that:
    - A delivery note's is used once on an order, unless that delivery's count was corrected to 0.
    - An invoice's is used once for its supplier, unless that invoice was rejected or is voided.
    - A credit's is used once for its supplier, unless that credit was voided, or its invoice was rejected or is voided.
13. A possible repeat is never entered, recorded or restored without a reason in the name of whoever did that, even when two people save theirs at once.
14. A closed order takes no deliveries.
15. Once an order has a delivery or an invoice, only its number of packs and its due date can change. Voided invoices and deliveries corrected to 0 don't count.
16. Credits never exceed their invoice, even when two are entered at once. They leave at least one unit, and a total of zero or more.
17. Only a voided invoice is restored, and only with a reason. That changes no other invoice's record. Whatever the clock says and whatever reason is given, it's refused in these cases, and the clerk is told of the first that applies:
    - Its order has another supplier, item or unit price than it had at the voiding.
    - Since the voiding, a buyer has rejected an invoice from the same supplier with the same or an alike number, on any order.
    - Its number, or else one of its credits', is in use on another invoice.
18. No row of the download ever changes its figures, and a new row always comes last. Restoring changes no row at all.

## Other rules

### Orders and deliveries
- Prices are in dollars and cents for one pack, from $0 to $1,000,000. A line has up to 1,000,000 packs of up to 10,000 units. There's no tax or freight.
- Any buyer may settle any gap and change any order, so that work doesn't wait for someone's holiday.
- More may be delivered than was ordered. The surplus pays for nothing unless a buyer raises the order.
- A buyer can close an order that's still missing units, and reopen it. A closed order counts as being for just what has arrived.
- A delivery may be dated any day that has begun somewhere on earth, which may be the warehouse's tomorrow, but none later. An order or an invoice may be due on a day that has passed, and then shows as late.
- A delivery's count can be corrected downward, with a reason, but not below what released invoices took from it. Extra units are recorded as a new delivery. A correction shows the warehouse how many billed units then go short, and can leave an invoice short after a later one was released.
- In an order's picture, each part is as wide as its units. One that's too narrow for its name and count has those beside its lane, in the lane's order.

### Matching and settling
- An invoice's gap is its net total less its net units at the order's price. It's rounded away from zero, so it never shows as $0.00. Its two unit prices are shown to as many places as it takes to tell them apart, but a credited invoice shows its net total and units in place of its own.
- Any difference in the price of one unit is a gap. That includes a lower price, which is often a mistyped pack size. The one tolerance is that, while an invoice has a credit, a difference of less than a cent in its total is no gap.
- A buyer gives a reason for accepting a gap, and accepts it for that invoice alone. An acceptance or a rejection is refused if the screen showed other net figures.
- An invoice for more than is left of the order goes to a buyer, who raises the order or rejects the invoice. The warehouse isn't asked for those units.
- An invoice that's held up keeps its net units until it's released, rejected or voided, even if a later one could be paid with them. If it's held up for both a buyer and the warehouse, it counts in both totals on the clerks' desk.
- A buyer can reject only an invoice that's waiting for a buyer. A clerk can void any that's still open. Both give a reason.
- A rejected or voided invoice can be entered again, even unchanged. It joins the back of the queue and is matched afresh, and the buyers' desk doesn't say that it was rejected before.
- An invoice takes its supplier and item from its order, so a voided one shows the new ones if a buyer changes those.
- An invoice that covers several orders is entered once for each, as 881/1 and 881/2.
- The order picker offers ten orders, and doesn't say if more match. One that's asked for by its number comes first, then the newest, and those that are fully billed go last.
- Only the first 1,000 bytes of any search count.

### Releasing
- An invoice relies on the deliveries that its own units come from, and not on those that cover the invoices ahead of it. Lowering someone else's count doesn't make you its recorder.
- A release's confirmation gives its invoice, or the ticked ones, as the screen shows them when the button is pressed. One that changes after that is refused by itself, and the rest are released. However long it is, and on a phone too, it opens showing its question and total, with the possible repeats next and the credits after those, and its buttons stay in sight while it scrolls.
- The download has a row for each release, with the net units and total that were released, and those credits' numbers. A credit after release adds a row with 0 units, a negative total, and no due date or deliveries. Voiding that credit adds the opposite row, with the time and the clerk of the voiding. Times are in UTC, and an apostrophe before an invoice's or a credit's number keeps a spreadsheet from changing it.

### Names, numbers and possible repeats
- Two suppliers' names, two items, or two invoices', notes' or credits' numbers, are the *same* if they differ only in capitals, invisible marks, ligatures, wide or raised letters, the kind of dash or apostrophe, or the kind and length of a space. A few rare dashes and apostrophes, such as U+2043 and U+201B, do make two differ.
- Two numbers are *alike* if they're the same in that way once everything but their letters and digits is left out. An accent is part of its letter, a sign such as № counts as the letters that it's made of, and all numbers with no letter or digit are alike.
- A new invoice is a possible repeat of an open or released one, on any order, if their numbers are alike and they have the same supplier or the same billed total, which is the one that the warning shows. So is an invoice that's being restored, but only of those that were entered or restored since its voiding.
- A new delivery is a possible repeat of one whose note's number is alike, on any order with the same supplier and item, including its own. Deliveries corrected to 0 don't count.
- Whoever saves a possible repeat is shown the newest ten that it may repeat, with a restored invoice as new as its restoring, and how many more there are. Their reason covers all of those, but none that was entered or restored after the warning, which brings another. It's kept only if the paper is still a possible repeat when it's saved.
- An invoice's page shows each such reason, and who gave it. A delivery's is on its order's page.
- A supplier, an item, a number or a reason with nothing visible in it is refused as blank. One that's already saved stays, and its order can still be amended. Tables list an invoice with such a number as "(no number)".

### Credits
- A clerk enters a credit on an open or released invoice, from that invoice's page, with its number, the single units that it takes off, and its amount. Either figure may be zero, but not both. Credits' numbers are compared apart from invoices', so a credit may have an invoice's number.
- A credited invoice keeps its place in the queue, and the units that it frees go to those behind it. Its order is still missing what hasn't come. Desks, their totals, lists and the order's picture use its net figures, and it's marked as credited while it has a credit that hasn't been voided.
- Entering or voiding a credit on an open invoice ends its acceptance, which stays in the history. Any gap goes back to the buyers, even one that was accepted before.
- A credit on a released invoice is for money alone. It lowers the total that lists show, but the invoice keeps its units, and shows the match that it was released on.
- A credit on an open invoice shows as "Applied" until a clerk voids it, which takes a reason and can't be undone. It then counts for nothing. Units that a later invoice was released with stay there, so that can leave its own invoice short or over the order.
- A credit that its invoice was released with is final, as are those on a rejected invoice, and those on a voided one unless it's restored.
- A held invoice's page says which credit to ask for: its short and over-the-order units, and the amount that leaves the rest at the order's price, even if a gap was accepted. That amount is rounded to the nearest cent, with a half rounded up. The suggestion is left out if that credit would be refused, or is negative once rounded. The credit's form isn't filled in from it, so that the clerk types what the supplier sent.

### Restoring
- Any clerk can restore a voided invoice from its page, any number of times, but not if it has been restored and voided again since their screen showed it.
- It's open again under the same link and in its old place in the queue, even on a closed order. It has its credits and any accepted gap, and a credit that was voided stays so.
- It's matched afresh, so open invoices behind it may go short or over the order. Units that another invoice was released with stay there, so it may be short or over the order itself.
- A refusal for a later rejection names the rejected invoice and the buyer who rejected it.

### Histories and time
- The histories of an invoice and of its order show each voiding and each restoring, with who, when and why.
- What counts as "since the voiding", and the order of the download, of histories and of the invoices in a warning, go by which was saved first. Times show what the clock said. Among records from before the server kept that order, their times decide, and all of those come first. A warning's deliveries and the lists' "Entered" column go by the clock.
