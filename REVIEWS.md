# Reviews

## 2027-01-08, after Undo (f4afad3)

### Bugs, worst first
**1. A member can take another's name by adding a character that draws nothing.**
- Input: Eve is a member. Under Your account, Gus saves the name "Eve" followed by U+FFFC. U+FFF9 and U+2800 work too.
- Right answer: "Someone already has that name", as for "Eve" followed by U+200B. Rule 15 forbids taking another's name, and NOTES.md says that names are the same if they differ only in invisible characters. These aren't lookalike letters, which README.md excepts.
- What it did: "Name saved". With Fay's name copied in the same way, a seller's Handovers in Chromium had three proposals that all read "To Fay · $3.50", from three accounts. A card shows nothing else about who someone is. U+2800 only leaves a wider space.

**2. A member's name can reverse the price on the other person's card.**
- Input: Gus saves the name "Gus" followed by U+202E (right-to-left override), and posts a bike at $91. Fay proposes, Gus confirms, and Fay opens Handovers in Chromium.
- Right answer: "From Gus · $91", or a refusal of that name. By rule 9, both see the price that was proposed.
- What it did: her card reads "From Gus19$ ·". A buyer can do the same to a seller. The name U+202E followed by "yaF" was accepted beside Fay's, and made a $3.50 proposal read "To 05.3$ · Fay", which also gets around rule 15. The saved price is right in both cases.

**3. A handover that's agreed afresh has a calendar file with a new time, but the same version.**
- Input: Ann confirms Bo's proposal for March 2 at 8:30, and he presses Add to calendar. He calls it off and proposes March 4 at 8:30. She confirms, and he presses Add to calendar again.
- Right answer: a higher SEQUENCE, as after an accepted suggestion, or else a new event. RFC 5545 has that number go up when an event's start changes, and a calendar that goes by it keeps March 2.
- What it did: both files have the same UID and `SEQUENCE:0`, with `DTSTART:20270302T083000Z` and `DTSTART:20270304T083000Z`. I had no calendar app to import them into.

### For the owner to decide
README.md or NOTES.md names each of these gaps. I tried them, and each could hurt someone.
- **A buyer's Undo overrides the seller's edit.** Bo calls off a confirmed $3 kite, and Ann changes it to "Kite and reel" at $30. Bo undoes, and it's confirmed at $3. Ann's card has no notice that the item was edited, and she has to call off to get it back.
- **Some slips can't be undone,** though the ticket names no such exception. The card says why in each case:
  - "It didn't happen", which is beside "Mark as handed over". Neither person can then write, or mark it as handed over.
  - Take back on a lapsed proposal, just under "Accept new time". The seller's good suggestion goes with it.
  - Calling off a confirmed handover that no longer fits a week, although it stood until then.
  - Declining a proposal that's on hold.
- **Any member can read a seller's whole week.** Pretending to be at each of ten spots all day took a script 0.2 seconds, and the seller isn't told.
- **A forgotten proposal keeps a buyer's week open to the seller.** Nineteen days after Bo's lapsed, Ann was shown an overlap with a visit that he had only just added.
- **Lookalike letters make a new name.** "Ann" with a Cyrillic A was accepted beside Ann.
- **Setting the server's clock back reopens Undo.** Half an hour after a decline, I set it back 25 minutes, and the undo worked.

### What else I tried, and found nothing wrong with
- **Undo, on the built server:** an admin's request for someone else's handover, a repeat with the same key and with a new one, and an undo after `kill -9`. In 40 races between two undos, another buyer's confirmation and a withdrawal, exactly one succeeded each time.
- **Mail:** a relay that deferred one person, refused another and accepted a third, with a kill while mail was waiting. The held-up mails came later, as "An earlier step". A title with dots, line breaks and a NUL didn't break the mail.
- **Edges:** nine minutes, a minute past an overlap, the 14th and 15th days, the years 0 and 9999, and searches with other alphabets, spaces and apostrophes.
- **Accounts:** an organizer's attempts on an admin and on an admin's invitation, inviting an address that's in use, and disabling someone who is invited.
- **The page, in Chromium:** twelve browser languages in a far-off zone, prices with commas, the longest texts at 320 pixels, bad addresses, huge, thin and broken photos, and Undo on a phone from far down a list. In a scene, a half-written message was quoted back after Decline.
- **Size:** with 100 members who each had 70 visits and 50 items, the board took 56 ms, and the longest search with no limit on results 200 ms.
- **A journal cut short:** the server refused to start, and said why.

### What's called proved
In a scratch copy I planted three slips, and `stet prove` still passed: every week is read as empty, disabling someone isn't recorded for the handover rules, and a seller's undo resets the buyer's count of undos. The program has none of them, and README.md now says that those jobs are only tested.

## 2027-01-08, a second look (da24828)
The code is as it was for the review above, so its bugs are still open, and the numbers go on from there. The people and their weeks are those of the village in src/helpers.tests.

### Bugs, worst first
**4. The time that someone has picked jumps to another day, with no notice.**
- Input: on the kite's page in Chromium, Bo picks Thursday and 8:40, and the button reads "Propose Jan 14, 8:40–8:50 AM". Ann then adds Thursdays from 8:50 to 9:00 at the Gate to her week. A few seconds later, Bo presses the button.
- Right answer: a proposal for Thursday at 8:40. That's what he chose, and it's still in both weeks, since their overlap only grew.
- What it did: the selection moved to Tuesday at 8:30, which he never picked. That was proposed, with "Sent. Now it's up to Ann to confirm." The highlight, the menu and the button's label had changed, but nothing told him so. A press a tenth of a second after the jump was stopped. "Suggest another time" does the same: when Bo changed the end of his Thursday visit, Ann's Jan 21 at 8:40 became Jan 12 at 8:35.

**5. Once an edited item is promised, both people are shown a deal that neither made.**
- Input: Bo proposes for Ann's "Kite" at $3. She edits it to "Bike" at $90, described as "A red bike", and then confirms his proposal.
- Right answer: the kite at $3. By rule 9, what both see afterward is what the buyer proposed, and NOTES.md says that it keeps the title as well as the price.
- What it did: for both, the item's page is headed "Bike", "$3", "Promised" and "A red bike", and her card under My items reads "$3 Bike Promised". The bike was never offered at $3. Only the handover's card says Kite, and its notice that the item was edited goes once it's confirmed. The saved terms are right.

**6. Two spots can have the same name on every screen.**
- Input: under Spots, an organizer adds "School gate", and then adds it again with two spaces between the words.
- Right answer: "There's already a spot with that name", as for another case, or a space at either end. NOTES.md says that no two spots have the same name.
- What it did: it added both. The list of spots and the menu on My week each show "School gate" twice, and overlaps are only found within one spot. "Gate" followed by U+200B was also accepted beside "Gate".

### More ways to the earlier bugs
- **Bug 1:** a name can be wholly invisible. With U+3164 as the buyer's whole name, the seller's card has a gap between "To" and the price.
- **Bug 2:** an item's title does it too. With "Bike" followed by U+202E, "Suggest another time" shows $91 as "19$", and the time backward.
- **Bug 3:** so does a change of the board's zone. From UTC to New York, a handover's file went from `T083000Z` to `T133000Z`, with the same UID and `SEQUENCE:0`.

### For the owner to decide
I tried each of these, and each could hurt someone. README.md or NOTES.md names the gap behind the first four.
- **One member's photo can use up everyone else's memory,** since the server keeps whatever picture it's sent. A script sent a PNG of 59 KB that's 22,000 pixels square. Another member's board then took 2.5 GB in Chromium, in place of 0.2 GB, and 9.4 GB with four of them.
- **A buyer can accept a time for an item that has changed, and not be told.** Bo's proposal lapsed, and Ann suggested another time and changed the description to "Now torn". His card had no notice of an edit, before or after he accepted.
- **A buyer who never turns up can end the sale.** A minute into the handover, Bo marked it as handed over. Ann couldn't call it off or put the kite back, and Cy's proposal lapsed, so she has to post it afresh.
- **Nobody is mailed when a confirmed handover can no longer happen.** I closed its spot and disabled its seller, and the buyer got no mail. Renaming the Gate to "Station" changed his card with no notice at all.
- **An invitation can fail unseen.** The one to jörg@example.com was accepted, but the relay had no SMTPUTF8, so it was never sent. Only the server's log said so.

### What else I tried, and found nothing wrong with
- **The proved rules, on the built server:** 250 rounds in which five members took random steps at once, among changes of week, zone, currency and open spots, and five kills. The board and the overlaps matched a minute-by-minute model of my own. No item was promised twice, and both people always saw the same terms.
- **The page, in Chromium:** double clicks on Confirm and Decline, a half-written message across a reload and a slow send, two edits of one item, ten tabs through a restart, and Back and a second member after signing out. In a scene, a question that was open as its handover became overdue was closed with a notice.
- **Accounts:** joining with an invited, a disabled or a recapitalized address, and ADMIN_EMAIL set to a member's.
- **Photos:** 130 replacements and 130 refused uploads of 1.9 MB left no waste on the disk. One that raced a confirmation was refused.
- **Size:** a seller with 400 proposals, each with 30 of the longest messages, got the list in 0.3 seconds. It's 8 MB, and Handovers took 12 seconds to draw.

I didn't try backups or a release build.
