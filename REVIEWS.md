# Reviews

## 2027-01-08, after Undo (f4afad3)

### Bugs, worst first
**1. A member can take another's name by adding a character that draws nothing.**
- Input: Eve is a member. Under Your account, Gus saves the name "Eve" followed by U+FFFC. U+FFF9 and U+2800 work too.
- Right answer: "Someone already has that name", as for "Eve" followed by U+200B. Rule 15 forbids taking another's name, and NOTES.md says that names are the same if they differ only in invisible characters. These aren't lookalike letters, which README.md excepts.
- What it did: "Name saved". With Fay's name copied in the same way, a seller's Handovers in Chromium had three proposals that all read "To Fay · $3.50", from three accounts. A card shows nothing else about who someone is. U+2800 only leaves a wider space.

**2. A member's name can reverse the price on the other person's card.**
- Input: Gus saves the name "Gus" followed by U+202E (right-to-left override), and posts a bike at $91. Fay proposes, Gus confirms, and Fay opens Handovers in Chromium.
- Right answer: "From Gus · $91", or a refusal of that name. By rule 9, both see the price that was proposed.
- What it did: her card reads "From Gus19$ ·". A buyer can do the same to a seller. The name U+202E followed by "yaF" was accepted beside Fay's, and made a $3.50 proposal read "To 05.3$ · Fay", which also gets around rule 15. The saved price is right in both cases.

**3. A handover that's agreed afresh has a calendar file with a new time, but the same version.**
- Input: Ann confirms Bo's proposal for March 2 at 8:30, and he presses Add to calendar. He calls it off and proposes March 4 at 8:30. She confirms, and he presses Add to calendar again.
- Right answer: a higher SEQUENCE, as after an accepted suggestion, or else a new event. RFC 5545 has that number go up when an event's start changes, and a calendar that goes by it keeps March 2.
- What it did: both files have the same UID and `SEQUENCE:0`, with `DTSTART:20270302T083000Z` and `DTSTART:20270304T083000Z`. I had no calendar app to import them into.

### For the owner to decide
README.md or NOTES.md names each of these gaps. I tried them, and each could hurt someone.
- **A buyer's Undo overrides the seller's edit.** Bo calls off a confirmed $3 kite, and Ann changes it to "Kite and reel" at $30. Bo undoes, and it's confirmed at $3. Ann's card has no notice that the item was edited, and she has to call off to get it back.
- **Some slips can't be undone,** though the ticket names no such exception. The card says why in each case:
  - "It didn't happen", which is beside "Mark as handed over". Neither person can then write, or mark it as handed over.
  - Take back on a lapsed proposal, just under "Accept new time". The seller's good suggestion goes with it.
  - Calling off a confirmed handover that no longer fits a week, although it stood until then.
  - Declining a proposal that's on hold.
- **Any member can read a seller's whole week.** Pretending to be at each of ten spots all day took a script 0.2 seconds, and the seller isn't told.
- **A forgotten proposal keeps a buyer's week open to the seller.** Nineteen days after Bo's lapsed, Ann was shown an overlap with a visit that he had only just added.
- **Lookalike letters make a new name.** "Ann" with a Cyrillic A was accepted beside Ann.
- **Setting the server's clock back reopens Undo.** Half an hour after a decline, I set it back 25 minutes, and the undo worked.

### What else I tried, and found nothing wrong with
- **Undo, on the built server:** an admin's request for someone else's handover, a repeat with the same key and with a new one, and an undo after `kill -9`. In 40 races between two undos, another buyer's confirmation and a withdrawal, exactly one succeeded each time.
- **Mail:** a relay that deferred one person, refused another and accepted a third, with a kill while mail was waiting. The held-up mails came later, as "An earlier step". A title with dots, line breaks and a NUL didn't break the mail.
- **Edges:** nine minutes, a minute past an overlap, the 14th and 15th days, the years 0 and 9999, and searches with other alphabets, spaces and apostrophes.
- **Accounts:** an organizer's attempts on an admin and on an admin's invitation, inviting an address that's in use, and disabling someone who is invited.
- **The page, in Chromium:** twelve browser languages in a far-off zone, prices with commas, the longest texts at 320 pixels, bad addresses, huge, thin and broken photos, and Undo on a phone from far down a list. In a scene, a half-written message was quoted back after Decline.
- **Size:** with 100 members who each had 70 visits and 50 items, the board took 56 ms, and the longest search with no limit on results 200 ms.
- **A journal cut short:** the server refused to start, and said why.

### What's called proved
In a scratch copy I planted three slips, and `stet prove` still passed: every week is read as empty, disabling someone isn't recorded for the handover rules, and a seller's undo resets the buyer's count of undos. The program has none of them, and README.md now says that those jobs are only tested.
