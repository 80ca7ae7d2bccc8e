# Tally

A payables desk that pays only for what was ordered and received. Buyers place orders, the warehouse records deliveries and clerks enter invoices, each in their own pack size. Tally matches them in single units, sends price gaps to the buyers and shortages to the warehouse, and shows clerks what they can release and the deliveries behind it. NOTES.md has the rules.

An invoice or a delivery note that may repeat an earlier one, as INV 7 may repeat INV-7, is saved only with a reason. That goes by the letters and digits in its number, so INV-007, or a Cyrillic A for a Latin one, isn't noticed.

A clerk enters a supplier's credit note on its invoice's page, which also says what to ask for if the invoice is held. The invoice is then matched and paid on its *net* units and total, which are what it bills less its credits. A credit after release is for money alone, and gets its own row in the download. A credit's number counts once for its supplier, but numbers that are only alike, such as CN 1 and CN-1, aren't noticed.

A clerk restores a voided invoice from its page. It's open again in its old place in the queue, with its credits and any accepted gap. That's refused while its number or one of its credits' is in use again, or its order has another supplier, item or unit price than at the voiding. If an invoice with an alike number has come meanwhile, the clerk is warned, and says why the two differ.

## Starting it
    ADMIN_EMAIL=you@example.com ADMIN_PASSWORD=a-long-password stet run --watch

Open http://127.0.0.1:8081, sign in, and invite people on the People screen. `stet run` prints their links in place of mailing them. It takes two accounts to pay an invoice, since whoever records its delivery or accepts its price gap can't release it. The rules go by accounts, and an admin can invite anyone, so admins have to be trusted not to hold two. Any admin can demote or disable another.

`stet test` runs the tests, and `stet prove` the proofs. The tests and `--watch` need Node 22.15 or later, and `stet test --scripts` also needs Python 3. After changing a saved type, run `stet accept`.

## What's proved
For every mutation, and checked again on every save:
- Every unit on a released invoice comes from a delivery, and no unit pays for two invoices, whatever credits are entered or voided.
- An order's released invoices never add up to more net units than were ordered.
- No invoice is released unless enough ordered and delivered units are left for those ahead of it. It takes the units that come next after theirs, and skips no delivery.
- An invoice is released only if its net total is what its net units cost on the order, or a buyer has accepted exactly those net figures. While it has a credit, less than a cent's difference is allowed.
- Entering or voiding a credit on an open invoice ends its acceptance, which stays on record.
- A credit takes something off, and after release only money.
- Whoever recorded a delivery can't release an invoice that has units from it.
- Whoever ever accepted a price gap on an invoice can't release it, so it takes two accounts to pay a gap.
- A delivery note counts once on an order, and a closed order takes no deliveries.
- An order in use keeps its supplier, item, pack size and price. So only a credit can change an open invoice's gap, and nothing a released one's.
- Only a voided invoice is restored, so a release and a rejection stand. It comes back with the credits and the acceptance that it had, and each voiding and restoring stays on record.
- An invoice is restored only if its order has the supplier, item and unit price that the order's history shows for the time of the voiding, so it has the same gap. That an edit is put in that history is only tested.
- Only buyers change orders and settle gaps, only the warehouse records and corrects deliveries, and only clerks enter, void, restore and release invoices, or enter and void credits, each in their own name. Only an admin gives out jobs.
- No order, delivery, invoice or credit is removed, an order keeps its number, and a delivery's count never goes up. What an invoice bills, what a credit is for, a release and a possible repeat's reason never change. Nor do the credits that an invoice was released or rejected with, or a voided one's until it's restored.

For matching and releasing:
- Each open invoice gets exactly its share of each delivery, with invoices taken in the order entered and deliveries in the order recorded. None is short of goods while a delivered unit lies unused.
- An open invoice's drawn, short and unordered units add up to its net units. It's fully matched if its price is agreed and enough was ordered and delivered for it and those ahead of it. Then it isn't held, and otherwise it is.
- A clerk whose screen is up to date isn't refused the release of a fully matched invoice, unless they recorded one of its deliveries or ever accepted a gap on it. It's saved with the deliveries and the net total that they saw.
- An acceptance, a rejection or a release is saved only if it was sent with the invoice's present net figures.
- Accepting a gap, rejecting, voiding, restoring and releasing each change just the invoice that was asked for.
- A restoring is saved with the reason that was given, and only if it was sent for the invoice's latest voiding.
- A price gap is right to within a cent, and is zero only if the unit prices are equal, or the invoice has a credit and is out by less than a cent.
- An invoice, a delivery or a correction that's accepted is saved as it was typed.
- The helpers that the rules share with the code have their own claims: how many units a line or a corrected delivery has, an invoice's net figures, who has accepted it, which invoices count as open or released, and who the caller is and what jobs they have.

For credits:
- A credit is refused for its figures just when both are zero, it would leave no unit or a total below zero, or it has units and comes after release. That credits don't exceed their invoice is also checked whenever one is changed.
- A credit is saved as it was typed, on just the invoice that was asked for, and voiding changes just the credit that was asked for.
- Given an invoice's net figures and its match, the credit to ask for has its short and over-the-order units, is rounded to the nearest cent with a half rounded up, and would leave no gap. There's none just when the invoice isn't held, or that credit would be refused for its figures or be negative. That the page is given the right one is only tested.

For entering or restoring an invoice, and recording a delivery:
- A possible repeat, of a paper on any order, is saved only with the reason that was given, in the name of whoever entered it. Their request has to list every paper that it may repeat, so one that came after their warning stops it.
- A paper that isn't a possible repeat is never marked as one.
- Both hold for restoring an invoice too, which may repeat those that were entered or restored since its voiding.

For what the server sends to the desks:
- Clerks get every open invoice, with its match, marked as ready or with what holds it up. Buyers get every open one that has an unaccepted gap or is over its order.
- Each of those comes with its own supplier, net figures and gap, its reason if it was entered as a possible repeat, and its order's price. An invoice that's opened comes with just the deliveries that it has units from, and how many.
- The warehouse gets every order with missing units, and how many. An invoice is never short of more than its order is missing.
- A desk is refused only to those who lack its job.

For someone who is neither a buyer nor a clerk (src/privacy.stet):
- No reply or refusal from today's queries and mutations about orders, deliveries, invoices and credits depends on a price. Nor does one depend on an invoice or a credit, beyond how many units of each delivery have been paid for and how many an order's invoices are short.

## Where the proofs stop
- They cover calls that end in a reply or a refusal. That no call panics, as by an overflow, is only tested. They take Stet's store at its word, including its indexes.
- A new mutation is held to the rules without being listed. The proof about prices covers only the calls that src/privacy.stet names. A new mutation can't be handed a whole order until it's listed in src/main.stet, but any query can search the indexes of invoices' and credits' numbers. The proof also leaves out the routes for people and signing in, the notice that something has changed, a save that the store itself refuses, and how long a reply takes.
- Rules about how an order changes aren't rechecked on orders that were saved earlier. Those are checked at a new release's start only for their number, and that they paid for ordered and received units, once, at an agreed price. So two look-alike invoices or notes that an earlier release took both still count, and aren't marked. An invoice that one person accepted and released then stays released.
- What has happened since a voiding goes by the times that were saved. If the server's clock is set back by over a minute, an order's edit or an alike invoice can seem to be from before the voiding, and then doesn't stop a restoring.

## What's only tested
- That a supplier's invoice or credit can't count twice, by being entered or restored. This is also checked on every save.
- That a new mutation can't save a possible repeat without a reason. This is also checked on every save.
- That a restored repeat's reason reaches the page, which papers a warning shows, which invoices are marked as credited, an invoice's list of credits, and how a credit's form says that it would match.
- That each new supplier, item, number and reason has something visible in it. This is also checked on every save.
- That a fair request other than a release or a desk is accepted, and that an order is saved as it was typed.
- That the checks on every save refuse a bad change, and which spellings of a name or a number count as the same, or as alike.
- That no other route tells the warehouse a price, and that someone with no job sees no order. These tests find new routes by themselves, but try each on only a few orders.
- The order of a desk's rows, that the buyers' has nothing extra, the counts in the navigation, and the lists and searches.
- What closing and amending an order save, accounts, races, lost replies, crashes and starting on an earlier release's data.
- Everything on the page, the histories, and the spreadsheet, including that restoring changes none of its rows.

## Reading the code
Start with src/records.stet for what's saved, and src/matching.stet for how units are shared out. src/order_changes.stet has each change to an order, src/order_rules.stet the rules that src/state.stet holds them to, src/credits.stet credit notes, src/repeats.stet what a new paper may repeat, and src/access.stet who may see what. The files that end in _spec.stet define what the claims say, and aren't run. The screens are in site/src/, and share/ has what both sides use.

The page uses Stet's look, data tables, dialogs, menus, comboboxes, toasts, tooltips, avatars and icons. It leaves out these parts:
- Tabs, since a clerk wants to see what's ready and what's held up together.
- MultiSelect, since three jobs are quicker as three checkboxes.
- Shortcuts, since each desk has one main action, and Enter sends its form.
- Uploads, since invoices and credit notes are typed in and no scan is kept.
- Zoomable, since the tables under an order's picture list all its deliveries and invoices.
- A data table for the buyers' desk, where each gap is a card that's decided by itself.

## Putting it online
Stet's pages are experimental, and `stet doc KNOWN.pages` lists their known bugs.

For a hosting service, run `stet release --verify --target x86_64-linux-gnu` and then `stet deploy docker`, which adds a Dockerfile and out/backup. Ship everything in out/, and give it these settings. `stet doc DEPLOY BACKUPS` has the rest.
- HOST=0.0.0.0 serves other machines, and PORT is 8080 by default. HOSTS lists the names that people call it by, separated by commas, such as notes.example.com or a router's nas.lan or nas.fritz.box. The server refuses any other, apart from an address or a local name such as localhost.
- STET_BEHIND_PROXY=https says that a proxy in front of it handles TLS. With no proxy, as on a local network, set it to `none`. Passwords and cookies then travel unencrypted.
- DATA is the folder that it saves in, which has to be on a disk that lasts. After the first start, set DATA_THERE=1, so that it won't start empty if that disk is missing. Back it up with `out/backup --from FOLDER --to NEW_FOLDER`, and never with cp.
- ADMIN_EMAIL and ADMIN_PASSWORD add an admin. Use an address that's yours, since its mail can reset the password. If no admin can sign in, a new address adds another.
- SMTP is the mail relay's HOST:PORT, and SMTP_LOGIN is user:password@HOST if it needs a login. MAIL_FROM is the sender's address, and SITE_URL is where a mail's links lead.
