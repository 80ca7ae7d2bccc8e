# Tally

Tally helps a company pay only for goods that it ordered and received. It's a web app for three kinds of people: *buyers* place orders, the *warehouse* records deliveries, and *clerks* enter suppliers' invoices. Each of them types what's on their own paperwork, in whatever pack size it uses, and Tally compares the three in single units.

A clerk *releases* an invoice that matches, which adds it to a spreadsheet for whoever makes the payments. Tally doesn't move money itself. An invoice at the wrong price goes to the buyers, and one for goods that haven't come waits for the warehouse.

## Paying your first invoice
You need `stet` and a browser. The example has one account for each job. One person may have several jobs, but whoever records a delivery can't release the invoice for it.

1. **Start it.** Run this in the project's folder, and wait until it prints `ready 8080`. It keeps its data in the folder data/, and the example assumes that there's none yet.

       ADMIN_EMAIL=you@example.com ADMIN_PASSWORD=a-long-password stet run

   Open http://127.0.0.1:8080, and sign in with that email and password. You'll see "Welcome, Admin".

2. **Invite people.** Press **Set up your team**, and use **Invite someone** once for each of these.

   | Their name | Their email | Their jobs |
   |-|-|-|
   | Bea | bea@example.com | Buyer |
   | Wes | wes@example.com | Warehouse |
   | Cal | cal@example.com | Clerk |

   No mail is sent until you set that up, so the terminal prints each invitation, with a link of its own:

       mail: not sent, to "bea@example.com": "You're invited"
       mail:   "http://127.0.0.1:8080/reset#151535b9ea2f8bc1fc5c67f3090d269n"

   To become one of them, open their link, type `a-long-password`, and press **Set password**. Then press **Sign in with it**, and sign in with their email.

3. **Place an order, as Bea.** Press **New order**. Type `Acme` as the supplier and `Gloves` as the item, and order `10` packs of `24` units at `48.00` a pack, due on any day. The form shows "240 units at $2.00 each". Press **Place order**, and you'll see "PO-1001 from Acme".

4. **Record the delivery, as Wes.** Press **Record** beside PO-1001. Type `DN-1` as the delivery note's number, and `4` packs of `60` units. The form shows "This completes the order". Press **Save delivery**.

5. **Enter the invoice, as Cal.** Press **Enter invoice**, and pick PO-1001. Type `INV-1` as its number, March 31, 2027 as the day that payment is due, and `20` packs of `12` units at `24.00` a pack. Press **Save invoice**. Its page says "Ready to release", since that's 240 units at $2.00 too, and lists DN-1 as the delivery behind it.

6. **Release it.** Press **Release**, and you're asked "Release $480.00 to Acme?" Press **Release for payment**. The invoice now says "Released".

7. **Download its row.** Go to **Invoices**, and press **Download released**. The file released-invoices.csv has these lines, with your own time. The apostrophe keeps a spreadsheet from changing the invoice's number.

       Released at,Released by,Supplier,Invoice,Order,Item,Units,Total (USD),Due,Deliveries,Credit notes
       "2027-01-08T16:31:20.859Z","Cal","Acme","'INV-1","PO-1001","Gloves","240","480.00","2027-03-31","240 from DN-1",""

## When an invoice doesn't match
An invoice is *open* until it's released, rejected or voided. NOTES.md has the full rules for each of these.
- If its price differs from the order's, it has a *gap*, and a buyer accepts that or rejects the invoice.
- If it bills more than has arrived, it's *short*, and the warehouse is shown what's missing.
- If the supplier sends a *credit* note, a clerk enters that on the invoice's page. The invoice then goes by its *net* figures, which are what it bills less its credits.
- If it was mistyped, a clerk *voids* it, and can *restore* it if that was a mistake.
- If its number is like an earlier one's, as INV 7 is like INV-7, it's a *possible repeat*, and is saved only with a reason. The same goes for a delivery note.

## What's proved, and what's only tested
A promise that's *proved* holds for every request that the server can get. One that's *only tested* has held in the cases that the tests try. The proofs are about the server, so everything on the page is only tested.

These five matter most. They're proved of every request that changes something, including any that's added later, and they're checked again on every save.
1. **You pay only for what you ordered and received.** Every unit on a released invoice comes from a delivery, and an order's released invoices never add up to more units than were ordered.
2. **No unit pays for two invoices,** whatever is credited, voided or restored.
3. **You pay the order's price,** unless a buyer has accepted exactly that invoice's net figures. While an invoice has a credit, less than a cent isn't a gap.
4. **It takes two accounts to pay.** Whoever recorded a delivery can't release an invoice that has units from it, and whoever ever accepted a gap on an invoice can't release that.
5. **People do only their own jobs, in their own names, and nothing is erased.** What an invoice bills never changes, and a released or rejected one stays so.

One important promise isn't proved: that a supplier's invoice or credit number can't be in use twice. That's tested, and checked on every save.

### The rest of what's proved
- **Matching.** Delivered units go to open invoices in the order those were entered, from the deliveries that were recorded first. An invoice is ready just when its price is agreed, and enough was ordered and delivered for it and the open invoices ahead of it. Its gap is right to within a cent.
- **Releasing.** Any clerk whose screen is up to date can release a ready invoice, unless the fourth promise bars them. A release is saved only if it was sent with the invoice's present net figures, deliveries and number of possible-repeat reasons. That the page sends just what its confirmation gave is only tested.
- **Deciding.** Accepting, rejecting, voiding, restoring and releasing each change just the invoice that was asked for. An acceptance or a rejection has to be sent with its present net figures.
- **Orders and deliveries.** An order keeps its supplier, item, pack size and price while it has delivered units or an invoice that isn't voided. A delivery note counts once on an order, its count never goes up, and a closed order takes no deliveries. A delivery, a correction, an invoice or a credit is saved just as it was sent.
- **Credits.** A credit takes something off, leaves a unit and a total of zero or more, and after release is for money alone. Entering or voiding one on an open invoice ends any acceptance of its gap. The credit that Tally suggests would leave no gap, but that each invoice's page is given the right one is only tested.
- **Possible repeats.** Entering, recording or restoring one takes a reason, and the request has to list every paper that it may repeat. No other paper is marked as one. Which spellings count as the same or as alike is only tested, and every promise about a number or a name rests on that.
- **Restoring.** An invoice comes back with the credits and the acceptance that it had. It's restored only if its order's history shows the same supplier, item and unit price at the voiding as now, and no buyer has since rejected an alike invoice from that supplier. "Since" goes by the order of saving, whatever the clock says. That each edit is put in the order's history is only tested.
- **The desks.** Clerks are sent every open invoice, with what holds it up. Buyers are sent every one that waits for them, and the warehouse every order with missing units. An invoice's page is sent just the deliveries that it has units from.
- **Privacy.** Nothing that someone who is neither a buyer nor a clerk is told about orders, deliveries, invoices or credits depends on a price, even in a refusal. All that they learn of invoices is how many of each delivery's units have been paid for, and how many units an order's invoices are short.

### The rest of what's only tested
- The download is only tested, including its totals, that its rows never change, and that a new one comes last.
- So are the histories, lists, searches, previews and counts, the order of a desk's rows, and that a desk has nothing extra or twice. So are the papers that a warning shows, and the credits and restorings' reasons that an invoice's page is sent.
- So are what placing, amending and closing an order save, and that a fair request goes through, other than a release or a request for a desk.
- So are accounts, races, lost replies, crashes, starting on an earlier version's data, and that someone with no job sees no order.
- Every save is checked for a blank name, number or reason, a possible repeat with no reason, and a restoring over a later rejection. That the checks on a save refuse a bad change is only tested.

### Where the proofs stop
- They cover requests that end in a reply or a refusal. That none panics, as by an overflow, is only tested. They take Stet's store at its word, including its indexes.
- Where a request is proved to go through, one of the checks on saving that's only tested could still refuse it.
- Apart from the five promises, don't count on them for a route that's added later. The proof of privacy covers only the calls that src/privacy.stet names. It leaves out the routes for people and signing in, the notice that something has changed, a save that the store itself refuses, and how long a reply takes. Tests try every route for a leak, but on only a few orders, and any query can search the indexes of invoices' and credits' numbers.
- What an earlier version saved is checked only for each order's number and the first three promises, when a new version starts. So two look-alike invoices or notes that it took both still count, unmarked, and an invoice that one person accepted and released stays released.
- Among records from before the server kept the order of saving, their times decide what came first. If the clock was set back then, a restoring can still miss an edit, a rejection or an alike invoice from those days.

## What Tally doesn't catch
Each of these can cost you or a supplier money, so someone has to watch for it.
- Numbers are compared by their letters and digits, so INV-007 brings no warning beside INV-7, and nor does a Cyrillic A for a Latin one.
- "Acme Inc" and "Acme, Inc." are two suppliers, so one delivery note or credit can count under each with no warning.
- Credits whose numbers are only alike, such as CN 1 and CN-1, both come off an invoice with no warning.
- Credits stay on the invoice that they were entered on, so a copy that's entered again, or an original that's restored, is paid without the other's.
- Restoring warns only of invoices that came since the voiding, so one that was voided as a duplicate of an older invoice comes back with no new warning.
- The clerk who releases an invoice isn't told if one of its deliveries was a possible repeat, since only the order's page says so.
- An invoice that's credited in full after its release keeps its units, so no delivery is left to pay the supplier's replacement for it.
- Someone who is both a buyer and a clerk can pay more with nobody else's agreement, by raising the order's packs, or its price while it has no delivery and any invoices on it are voided.
- A clerk can void the invoice ahead of another, or correct their own delivery to 0 if they're in the warehouse too, and then release what has moved to other people's deliveries. They can restore the voided invoice or enter it again afterwards, and only the history shows what they did.
- The rules go by accounts, and an admin can invite anyone, so admins have to be trusted not to hold two. Any admin can demote or disable another.

## Reading the code
The server is in src/, the screens are in site/src/, and share/ has what both sides use. Read the server in this order:
1. src/records.stet has what's saved about an order, and src/matching.stet shares out its units.
2. src/orders.stet, src/deliveries.stet, src/payables.stet, src/gaps.stet and src/credits.stet have the requests that change an order. Each gets it from src/access.stet, which says who may see and do what, and changes it by a function in src/order_changes.stet.
3. src/repeats.stet finds what a paper may repeat, and site/src/repeat_warning.stet shows that in all three forms. src/restoring.stet has what stops a restoring, and why in that order.
4. src/state.stet has the store, and src/indexes.stet finds orders in it.
5. src/store_rules.stet lists the rules that every save of an order is checked against, with the proved apart from the tested. They're written in src/order_rules.stet, or in src/cross_order_rules.stet if they look at other orders too.

The files that end in _spec.stet define what the claims say, and aren't run. They, the store's rules and the tests' models repeat the code that they check on purpose, so that one slip can't change both.

`stet test` runs the tests, and `stet prove` the proofs. `stet run --watch` serves the app at http://127.0.0.1:8081, and follows your edits. The tests and `--watch` need Node 22.15 or later, and the tests of a long confirmation need Chromium. `stet test --scripts` also needs Python 3, and tries the built server on large data and on what four earlier versions saved. After changing a saved type, run `stet accept`.

The page uses Stet's look, data tables, dialogs, menus, comboboxes, toasts, tooltips, avatars and icons. It leaves out these parts:
- Tabs, since a clerk wants to see what's ready and what's held up together.
- MultiSelect, since three jobs are quicker as three checkboxes.
- Shortcuts, since each desk has one main action, and Enter sends its form.
- Uploads, since invoices and credit notes are typed in and no scan is kept.
- Zoomable, since the tables under an order's picture list all its deliveries and invoices.
- A data table for the buyers' desk, where each gap is a card that's decided by itself.

## Putting it online
Stet's pages are experimental, and `stet doc KNOWN.pages` lists their known bugs.

For a hosting service, run `stet release --verify --target x86_64-linux-gnu` and then `stet deploy docker`, which adds a Dockerfile and out/backup. Ship everything in out/, and give it these settings. `stet doc DEPLOY BACKUPS` has the rest.
- HOST=0.0.0.0 serves other machines, and PORT is 8080 by default. HOSTS lists the names that people call it by, separated by commas, such as notes.example.com or a router's nas.lan or nas.fritz.box. The server refuses any other, apart from an address or a local name such as localhost.
- STET_BEHIND_PROXY=https says that a proxy in front of it handles TLS. With no proxy, as on a local network, set it to `none`. Passwords and cookies then travel unencrypted.
- DATA is the folder that it saves in, which has to be on a disk that lasts. After the first start, set DATA_THERE=1, so that it won't start empty if that disk is missing. Back it up with `out/backup --from FOLDER --to NEW_FOLDER`, and never with cp.
- ADMIN_EMAIL and ADMIN_PASSWORD add an admin. Use an address that's yours, since its mail can reset the password. If no admin can sign in, a new address adds another.
- SMTP is the mail relay's HOST:PORT, and SMTP_LOGIN is user:password@HOST if it needs a login. MAIL_FROM is the sender's address, and SITE_URL is where a mail's links lead.
