# Reviews

## 2027-01-08, at 024d3a6
Two bugs, both in the step that confirms a release. Nothing that's claimed was found to be false.

### What I tried
- **On the built server:** a stranger, restarts, data from an old release, 100 races of six callers (two releases, a restoring, a retyping, a correction and a credit), the limits of each figure and date, ids and pages out of range, 28 pairs of look-alike numbers, and formulas, quotes and line breaks in the download.
- **For size:** with 20,000 orders, the lists, the clerks' desk and the download each took 0.12 s or less. With 2,250 deliveries and invoices on one order, a save took under 0.2 s.
- **On the page, in scenes:** another person's change while a form or a confirmation is open, hidden and offline tabs, lost and repeated requests, two buyers editing one order, a job taken away, Back with a form open, oddly typed amounts and dates, a power loss, and a clock set back.

### Bugs
**1. An invoice that was restored as a possible repeat can be released without that being shown.**

Acme's order is for 10 packs of 24 at $48, and it has all arrived. INV-7 bills 5 packs, and is ready.
1. Di ticks INV-7 on Payables, and switches to another browser tab.
2. Cal voids INV-7, enters INV 7 for 5 packs, and releases that. He then restores INV-7, is warned of INV 7, and gives the reason "Two trucks".
3. Di comes back, waits 30 seconds, presses "Release selected" and confirms.

*Right:* she's shown that INV-7 was a possible repeat, with Cal's name and reason, or else the release is refused. NOTES.md says that the step that confirms a release shows each such reason, "alone or in a selection". A release can't be undone.

*Seen:* the step says only "Release 1 invoice for $240.00? This can't be undone." Both invoices end up released, for $480.00. The row's own Release button does give the reason at that point.

The reason is also missed, and the release saved, in these two cases:
- The confirmation of "Release selected" is already open, in a visible tab, during the voiding and the restoring, while another invoice is ready too.
- Di's tab is offline during them. She presses the row's own Release, and confirms a minute after she's back online.

**2. The confirmation of a long selection opens with its total and its possible repeats out of sight.**

INV-7 is released, and INV 7 is entered with a reason. Twenty more invoices are entered, each with one credit, and all 21 are ready. In a window of 1280 by 800, a clerk ticks them all and presses "Release selected".

*Right:* she sees "Release 21 invoices for $128.00?" and the warning about INV 7, which the same rule in NOTES.md has this step show.

*Seen, in Chromium:* it opens scrolled to its end, and shows 16 lines about credits, "This can't be undone." and the two buttons. The question, the total and the warning are above the top, and the desk's row for INV 7 has no mark either. She sees them only if she thinks to scroll up.

### For the owner to decide
Each of these was seen. They come from gaps that README.md or NOTES.md names, so I haven't called them bugs.
1. **Should restoring get round a buyer's later rejection?** An invoice bills $540 against $480, and a buyer accepts the gap. It's voided and entered again under the same number, and a buyer rejects that. A clerk then restores the first, which is ready with its old acceptance, and releases $540 with no warning. The ticket says that a rejection stands.
2. **Should a duplicate be restored with no warning?** INV-7 is paid, and INV 7 is voided as "Duplicate". Restoring it doesn't mention INV-7, which is older than the voiding. If INV 7 is from before there were warnings, as in test/old_data.zip, it has no reason either, and is released unmarked.
3. **Should one clerk be able to pay out of turn, and undo the voiding afterwards?** They void A, release B with A's units, and restore A, which is now short or over the order. That also let a clerk release B after being refused for having recorded its delivery. Only the history shows it.
4. **Should credits with alike numbers bring a warning?** CN 1 and CN-1, each for $40, both came off one invoice, so the supplier is $40 short. So did credits whose numbers differ only in a rare dash or apostrophe (U+207B, U+2043, U+201B, U+FF40), though NOTES.md says that the kind doesn't matter.
5. **Should more invoice numbers count as alike?** INV-7 and INV-007, with one supplier and one total, were both paid with no warning. Nor is there a warning for N° 7 and Nº 7, A-7 and Aー7 (Japanese's long vowel mark), or O'7 and Oʻ7.
6. **Is it enough to trust the server's clock?** An invoice with an accepted gap of $60 was voided, and the clock set back ten minutes. A buyer then halved the order's price and changed its supplier. The invoice was restored and released, to the new supplier, with a gap of $300 that nobody accepted. In the same way a look-alike invoice was missed, and a new release went above an older one in the download, where someone who pays the last rows would miss it.
7. **Should a voided invoice keep its supplier and item?** Once a buyer changes its order to Birch's nails, it's shown as Birch's invoice for nails, though Birch never sent it.
8. **Should a credit follow an invoice to its restored original?** A is voided and entered again, and the copy gets a credit. The copy is voided and A restored, at its full total, with no word of that credit.

## 2027-01-08, a second look, at c81fc53
Two more bugs, both small, and neither pays a wrong amount. The code hasn't changed since the review above, so its bugs and questions still stand.

### What I tried
All of it was on the built server, and the page was in Chromium.
- **Accounts:** inviting someone twice or under another's address, old links after a disabling or a new invitation, 100 races of two admins demoting each other, a new ADMIN_EMAIL, a changed password, and the warehouse signing in on a clerk's browser while her form was open.
- **Saved data:** a second server on the same folder waits. With the journal cut short, altered or missing, the server says so and doesn't start.
- **The page:** phones' widths, five locales, two American time zones, right-to-left names, HTML in names, sorting, odd addresses, the downloaded file, double presses on a slow network, and a reload with a form open.
- **Releasing a selection:** with a credit entered or voided meanwhile, with another clerk releasing the same invoices, and going offline, leaving the screen or closing the tab partway.
- **For size, on the page:** an order with 1,000 deliveries and 1,000 invoices opened in 3.4 s, and a buyers' desk of 1,100 gaps in 2.1 s. Question 5 has the one slow case.

I didn't try a real mail relay, a proxy or a backup.

### Bugs
**1. A delivery can be dated tomorrow.**

It's 6:38 in the morning of January 8 in Los Angeles, which is 14:38 on January 8 in UTC. Wes opens "Record a delivery", which offers January 8. He changes "Arrived on" to January 9, and saves 10 packs of 24.

*Right:* it's refused with "That day hasn't come yet", as January 10 is. NOTES.md says that a delivery can't be dated in the future, and gives no exception.

*Seen:* it's saved with no warning, and an invoice for those 240 units is released at once. That invoice's page then says that it was released on January 8, for goods that arrived on January 9. Tomorrow was taken at 9:27 in New York too.

**2. The confirmation of "Release selected" can give a total that the desk no longer shows, and cite a voided credit.**

S-1 bills 10 packs of 24 at $48, and it has all arrived. It has the credit CN-S, for 40 units and $80, and is ready at $400.
1. Di ticks S-1 on Payables, and stays on that screen.
2. Cal voids CN-S. Di's row for S-1 changes to $480.00, and loses its mark as credited.
3. Thirty seconds later, Di presses "Release selected".

*Right:* "Release 1 invoice for $480.00?", with no credit, or else she's told at that point that S-1 has changed. NOTES.md says that the release step uses net figures, and that a voided credit counts for nothing.

*Seen:* "Release 1 invoice for $400.00? Invoice S-1 billed $480.00, and is $400.00 after credit note CN-S." Canceling and pressing again gives the same. When she confirms, it's refused because it "has changed since you saw it", though her desk was up to date.

A new credit does the same. Two ticked invoices that the desk showed at $400 and $480 were confirmed as "2 invoices for $960.00", and only the second was released.

### For the owner to decide
Each of these was seen, and none breaks a rule in NOTES.md.
1. **How should an invoice be paid that a supplier credits in full and then bills again?** A is released for 240 units and $480, and then credited $480. Its replacement, A2, is over the order, since A keeps its units. Once a buyer doubles the order, A2 is 240 short, and the warehouse is asked for goods that it already has. So the download comes to $0 for goods that were received, and A2 can be paid only by recording a delivery that never came.
2. **Should "Acme Inc" and "Acme, Inc." count as alike?** With an order under each name, the note DN-5 was recorded on both with no warning, and each copy paid for an invoice of $480. One credit number also counted under both names. Only an invoice with the same number and total brought a warning.
3. **Should a clerk be told when an invoice relies on a delivery that was a possible repeat?** DN-7 and DN 7 were each recorded for 120 units, the second with the reason "Not sure". An invoice for all 240 was released, and neither its page nor the confirmation mentioned that. Only the order's page does.
4. **Should someone who's both buyer and clerk be able to pay more by editing the order?** README.md says that it takes two accounts to pay a gap. An invoice billed $540 against $480, before any delivery. Bo voided it, raised the order's price, entered it again, and released it once the goods came. He also raised the order's packs to cover an invoice that was over the order, and released that. No other buyer or clerk had to agree.
5. **Will anyone release a thousand invoices at once?** "Release selected" took 56 s for 1,001 invoices and 124 s for 2,000, on the server's own machine. Sent straight to the server, 2,000 releases took 3 s.
6. **Should the order picker say when it leaves orders out?** With twelve unbilled orders for Acme's gloves, a search for "acme gloves" lists the newest ten as if those were all. The oldest two, which may well be the next to be billed, have to be asked for by number.
