# Tally

A payables desk that pays only for what was ordered and received. Buyers place orders, the warehouse records deliveries and clerks enter invoices, each in their own pack size. Tally matches them in single units, sends price gaps to the buyers and shortages to the warehouse, and shows clerks what they can release and the deliveries behind it. NOTES.md has the rules.

An invoice or a delivery note that may repeat an earlier one, as INV 7 may repeat INV-7, is saved only with a reason. That goes by the letters and digits in its number, so INV-007, or a Cyrillic A for a Latin one, isn't noticed. A few rare dashes and apostrophes make two numbers differ too.

A clerk enters a supplier's credit note on its invoice's page, which also says what to ask for if the invoice is held. The invoice is then matched and paid on its *net* units and total, which are what it bills less its credits. A credit after release is for money alone, and gets its own row in the download. A credit's number counts once for its supplier, but numbers that are only alike, such as CN 1 and CN-1, aren't noticed.

A clerk restores a voided invoice from its page. It's open again in its old place in the queue, with its credits and any accepted gap. That's refused while its number or one of its credits' is in use again, or its order has another supplier, item or unit price than at the voiding. It's also refused once a buyer has rejected one of that supplier's invoices with the same or an alike number since the voiding. If an invoice with an alike number has come meanwhile, the clerk is warned, and says why the two differ.

## Starting it
    ADMIN_EMAIL=you@example.com ADMIN_PASSWORD=a-long-password stet run --watch

Open http://127.0.0.1:8081, sign in, and invite people on the People screen. `stet run` prints their links in place of mailing them. It takes two accounts to pay an invoice, since whoever records its delivery or accepts its price gap can't release it. Any admin can demote or disable another.

`stet test` runs the tests, and `stet prove` the proofs. The tests and `--watch` need Node 22.15 or later, the tests of a long confirmation need Chromium, and `stet test --scripts` also needs Python 3. After changing a saved type, run `stet accept`.

## What Tally doesn't catch
Each of these can cost you or a supplier money, so someone has to watch for it.
- Numbers are compared by their letters and digits, so INV-007 brings no warning beside INV-7, and nor does a Cyrillic A for a Latin one.
- "Acme Inc" and "Acme, Inc." are two suppliers, so one delivery note or credit can count under each with no warning, as can an invoice whose total differs.
- Credits whose numbers are only alike, such as CN 1 and CN-1, both come off an invoice with no warning.
- Credits stay on the invoice that they were entered on, so a copy that's entered again, or an original that's restored, is paid without the other's.
- Restoring warns only of invoices that came since the voiding, so one that was voided as a duplicate of an older invoice comes back with no new warning.
- The clerk who releases an invoice isn't told if one of its deliveries was a possible repeat, since only the order's page says so.
- An invoice that's credited in full after its release keeps its units, so no delivery is left to pay the supplier's replacement for it.
- Someone who is both a buyer and a clerk can pay more with nobody else's agreement, by raising the order's packs, or its price while it has no delivery and only voided invoices.
- A clerk can void the invoice ahead of another, or correct their own delivery to 0 if they're in the warehouse too, and then release what has moved to other people's deliveries. They can restore the voided invoice or enter it again afterwards, and only the history shows what they did.
- The rules go by accounts, and an admin can invite anyone, so admins have to be trusted not to hold two.

## What's proved
These are about the server. A *mutation* is a request that changes something. An invoice is *open* until it's released, rejected or voided, and its *gap* is how far its net total is from what its net units cost on the order.

For every mutation, and checked again on every save:
- Every unit on a released invoice comes from a delivery, and no unit pays for two invoices, whatever credits are entered or voided.
- An order's released invoices never add up to more net units than were ordered.
- An invoice is released only if enough ordered and delivered units are left for the open invoices ahead of it. It takes the units that come next after theirs. A voided invoice holds no units, so another can be paid with them before it's restored.
- An invoice is released only if it has no gap, or a buyer has accepted exactly its net figures. While it has a credit, less than a cent isn't a gap.
- Entering or voiding a credit on an open invoice ends any acceptance of its gap, which stays on record.
- A credit takes something off, and after release only money.
- Whoever recorded a delivery can't release an invoice that has units from it.
- Whoever ever accepted a gap on an invoice can't release it, so it takes two accounts to pay a gap.
- A delivery note counts once on an order, and a closed order takes no deliveries.
- An order keeps its supplier, item, pack size and price while it has delivered units or an invoice that isn't voided. So only a credit can change an open invoice's gap, and nothing a released one's.
- A released or rejected invoice stays so. But a rejected invoice's number is free, so it can be entered again, matched afresh and paid.
- A restored invoice has the credits and the acceptance that it had. Each voiding and restoring stays on record.
- An invoice is restored only if its order's history shows the same supplier, item and unit price at the voiding as now. That each edit is put in that history is only tested.
- Only buyers change orders and settle gaps, and only the warehouse records and corrects deliveries. Only clerks enter, void, restore and release invoices, or enter and void credits. Each acts in their own name, and only an admin gives out jobs.
- No order, delivery, invoice or credit is removed, an order keeps its number, and a delivery's count never goes up.
- These never change: an invoice's number and billed figures, a credit's number and figures, a release, and a possible repeat's reason. Nor do the credits that an invoice was released or rejected with, or a voided one's until it's restored.

For matching and releasing:
- Delivered units go to open invoices in the order those were entered, from the deliveries that were recorded first. No invoice is short while one of its order's delivered units lies unused.
- Each of an open invoice's net units is counted once, as delivered, short or over the order.
- An open invoice is ready if its price is agreed, and enough was ordered and delivered for it and the open invoices ahead of it. Otherwise it's held.
- Any clerk whose screen is up to date can release a ready invoice, unless they recorded one of its deliveries or ever accepted a gap on it.
- An acceptance, a rejection or a release is saved only if it was sent with the invoice's present net figures. A release also needs its present deliveries, and is saved with those.
- A release is saved only if it was sent with the number of possible-repeat reasons that the invoice has. That the page sends just the total and the reasons that its confirmation gave is only tested.
- Accepting a gap, rejecting, voiding, restoring and releasing each change just the invoice that was asked for.
- A restoring is saved with the reason that was given, and only if it was sent for the invoice's latest voiding.
- A restoring is never saved if, since that voiding, a buyer has rejected an invoice with an alike number from the same supplier, on any order.
- A gap is right to within a cent. It's zero only if the unit prices are equal, or the invoice has a credit and is out by less than a cent.
- An invoice, a delivery or a correction is saved just as it was sent.
- The rules and the code count in the same way, so that counting is proved too: the units in packs and in a corrected delivery, an invoice's net figures, who has accepted it, whether it's open or released, and who the caller is and what jobs they have.

For the order of saving, which is what "since the voiding" goes by:
- Each change to an order takes a numbered turn, and no later change gets that turn or an earlier one. So it counts as after everything that was saved before it, whatever the clock says.

For credits:
- A credit's figures are refused in just three cases: both are zero, they'd leave no unit or a total below zero, or they take units off a released invoice. That credits don't exceed their invoice is also checked whenever one is changed.
- A credit is saved just as it was sent, on the invoice that was asked for. Voiding one changes no other credit.
- The credit to ask a supplier for has a held invoice's short and over-the-order units, and an amount that would leave no gap, to the nearest cent with a half rounded up. It's left out only if its figures would be refused or be negative. That each invoice's page is given the right one is only tested.

For possible repeats, of invoices and of deliveries:
- A possible repeat, of a paper on any order, is saved only with a reason, in the name of whoever entered it. Their request has to list every paper that it may repeat, so one that came after their warning stops it.
- A paper that isn't a possible repeat is never marked as one.
- Both hold for restoring an invoice too, but it's compared only with those that were entered or restored since its voiding.

For what the server sends to the desks:
- Clerks get every open invoice, marked as ready or with what holds it up. Buyers get every open one that has an unaccepted gap or is over its order.
- Each of those comes with its own supplier, net figures and gap, its order's price, and its reason if it was entered as a possible repeat.
- An invoice's page gets just the deliveries that it has units from, and how many from each.
- The warehouse gets every order with missing units, and how many. An invoice is never short of more than its order is missing.
- A desk is refused only to those who lack its job.

For someone who is neither a buyer nor a clerk:
- Nothing that they're told about orders, deliveries, invoices or credits depends on a price, even in a refusal. All that they learn of invoices and credits is how many of each delivery's units have been paid for, and how many units an order's invoices are short.

## Where the proofs stop
- They cover calls that end in a reply or a refusal. That no call panics, as by an overflow, is only tested. They take Stet's store at its word, including its indexes.
- Which spellings of a name or a number count as the same, or as alike, is only tested. The rules about delivery notes, possible repeats and restoring all rest on that.
- Where a request is proved to go through, a check on saving could still refuse it, if that check is one of those that are only tested.
- Among records from before there were turns, the saved times decide what came first. If the clock was set back then, a restoring can still miss an edit, a rejection or an alike invoice from those days.
- Rules about how an order changes aren't rechecked on what an earlier version saved. At a new version's start, each order is checked only for its number, and that it paid for ordered and received units, once, at an agreed price. So two look-alike invoices or notes that an earlier version took both still count, and aren't marked. An invoice that one person accepted and released then stays released.
- The proof about prices covers only the calls that src/privacy.stet names. It leaves out the routes for people and signing in, the notice that something has changed, a save that the store itself refuses, and how long a reply takes.
- A new mutation is held to the first list of rules without being named anywhere. It can't be handed a whole order until it's listed in src/main.stet, but any query can search the indexes of invoices' and credits' numbers.

## What's only tested
These are also checked on every save:
- That a supplier's invoice or credit can't count twice, by being entered or restored.
- That a new mutation can't save a possible repeat without a reason, or restore an invoice over a later rejection.
- That each new supplier, item, number and reason has something visible in it.

These have only their tests:
- The download, including its totals, that a new row comes last, and that restoring changes none of its rows.
- Everything on the page, and the histories.
- That a desk has nothing extra and nothing twice, the order of its rows, the counts in the navigation, and the lists and searches.
- That the page is sent a restored repeat's reason, the right papers for a warning, an invoice's credits and its mark as credited, whether it's for another clerk to release, and how a new invoice or credit would match.
- That a fair request goes through, other than a release or a request for a desk.
- That the checks on every save refuse a bad change.
- That no other route tells the warehouse a price, and that someone with no job sees no order. These tests find new routes by themselves, but try each on only a few orders.
- What placing, amending and closing an order save.
- Accounts, races, lost replies, crashes and starting on an earlier version's data.

## Reading the code
Start with src/records.stet for what's saved, and src/matching.stet for how units are shared out. src/order_changes.stet has each change to an order, src/order_rules.stet the rules that src/state.stet holds them to, src/credits.stet credit notes, src/repeats.stet what a new paper may repeat, and src/access.stet who may see what. The files that end in _spec.stet define what the claims say, and aren't run. The screens are in site/src/, and share/ has what both sides use.

The page uses Stet's look, data tables, dialogs, menus, comboboxes, toasts, tooltips, avatars and icons. It leaves out these parts:
- Tabs, since a clerk wants to see what's ready and what's held up together.
- MultiSelect, since three jobs are quicker as three checkboxes.
- Shortcuts, since each desk has one main action, and Enter sends its form.
- Uploads, since invoices and credit notes are typed in and no scan is kept.
- Zoomable, since the tables under an order's picture list all its deliveries and invoices.
- A data table for the buyers' desk, where each gap is a card that's decided by itself.

## Putting it online
Stet's pages are experimental, and `stet doc KNOWN.pages` lists their known bugs.

For a hosting service, run `stet release --verify --target x86_64-linux-gnu` and then `stet deploy docker`, which adds a Dockerfile and out/backup. Ship everything in out/, and give it these settings. `stet doc DEPLOY BACKUPS` has the rest.
- HOST=0.0.0.0 serves other machines, and PORT is 8080 by default. HOSTS lists the names that people call it by, separated by commas, such as notes.example.com or a router's nas.lan or nas.fritz.box. The server refuses any other, apart from an address or a local name such as localhost.
- STET_BEHIND_PROXY=https says that a proxy in front of it handles TLS. With no proxy, as on a local network, set it to `none`. Passwords and cookies then travel unencrypted.
- DATA is the folder that it saves in, which has to be on a disk that lasts. After the first start, set DATA_THERE=1, so that it won't start empty if that disk is missing. Back it up with `out/backup --from FOLDER --to NEW_FOLDER`, and never with cp.
- ADMIN_EMAIL and ADMIN_PASSWORD add an admin. Use an address that's yours, since its mail can reset the password. If no admin can sign in, a new address adds another.
- SMTP is the mail relay's HOST:PORT, and SMTP_LOGIN is user:password@HOST if it needs a login. MAIL_FROM is the sender's address, and SITE_URL is where a mail's links lead.
