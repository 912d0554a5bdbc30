# Notes

## Rules that must always hold
Who may see and do what:
- A **visitor** sees the board's name, and can sign in, or join if the board is open. They see nothing else.
- A **member** sees the spots and the items on offer, keeps their own week, sells their own items, proposes handovers for other people's, and suggests other times for their own handovers.
- An **organizer** is a member who also lists the spots, chooses the board's settings, takes down unsuitable items, and invites or disables members.
- An **admin** is an organizer who also gives out roles.

Times and spots:
1. A suggested handover falls within both people's times at the same spot.
2. A handover lasts at least ten minutes.
3. Nobody can propose, confirm, suggest, accept or bring back a time that has passed, that's at a closed spot, or that isn't in both people's weeks.
4. The board lists first whatever I can pick up soonest.

Privacy:

5. I'm shown only my overlaps with someone, and never the rest of their week. A seller is shown those with a buyer only through a handover for which they could suggest a time. That goes for organizers and admins too. A warning tells me only that our own handover no longer fits their week, and never why.
6. Only its buyer and its seller see a handover, its messages and its suggestions.

Agreements:

7. An item has at most one confirmed handover, and is sold at most once. Moving a handover never frees its item.
8. A handover is confirmed only for a time and spot that one of us chose and the other agreed to. Only the buyer proposes, only the seller confirms, and only the person who didn't make a suggestion accepts it. An undo only brings back what they had. Nobody buys their own item.
9. What the seller confirms, and what both see afterward, is what the buyer proposed: the same item, price, currency, spot and time. Accepting a suggestion changes only the spot and time. A proposal has the title, price and currency that its item had then, and only an item that's on offer can be proposed, first confirmed or have a handover brought back.
10. An item that's promised or sold can't be edited or withdrawn by its seller.

Ownership:

11. Only I can change my week.
12. Only I can post or edit my items. An organizer can only take one down.
13. Only an organizer can change the spots or the board's settings.
14. Only I can write a message, suggest a time or call off in my name, and nobody can change or remove a message.
15. Nobody can take a name that another account has, even an invited or disabled one.

Undo:

16. Only the person who ended a handover can undo that, and only within ten minutes.
17. An undo never changes the price, spot or time, and never turns a proposal into a confirmed handover. Rules 3, 7 and 9 have no exception for it.

What I see:

18. Once I've picked a time, the page never sends another in its place.
19. We both see the item and price that we agreed, whatever was edited and whatever anyone is called.
20. Of two calendar files that up-to-date screens give for one handover at different times, the later file has the higher version.

## Other rules
Times and the board:
- All times are on the board's own clock. An hour that the clocks repeat is offered only the first time, and one that they skip doesn't count toward the ten minutes. An overlap with ten minutes outside a skipped hour is shown whole, but no time that starts in that hour is offered.
- Overlaps are looked for over 14 days, counting today. One that's under way is offered while ten minutes of it are left.
- Items that tie are listed newest first, those with no overlap come last, and my own aren't on my board.
- A search has up to 100 characters, and finds the items that have all of its words, whatever their case and accents.
- A visit can't run past midnight, or overlap a visit to another spot. Visits to one spot that touch are joined.
- The page proposes ten minutes, and the server accepts any longer part of an overlap too. Someone may have several handovers at the same time.
- A pick stays while it can be proposed or suggested, even if the menu wouldn't otherwise offer it, until I leave or reload the screen or close the dialog. Going to the menu or pressing the button picks the time that it shows, and picking only an overlap keeps that day and spot while ten minutes of it remain. Once a pick isn't possible, the page says so without saying why, and sends nothing until I pick again, even if it becomes possible again.

Items:
- An item's asking price keeps its number and follows the board's currency, which doesn't count as an edit. A handover that was saved without a currency has the one that its board had at the upgrade.
- Once an item is promised or handed over, its page and its card show the buyer and the seller the title, category, description and price that were proposed, and its page sets any later edit apart. Everyone else sees only the listing. The photo isn't part of the deal.
- A proposed or confirmed handover's cards say that its item was edited, beside any other notice.
- Any member with an item's link can see that it's promised or handed over, but not to whom.
- An item that's withdrawn or taken down is hidden from all but its seller, and only a withdrawn one can be put back. A disabled member's items leave the board.

Handovers:
- A buyer has one proposal for each item, and a new one replaces it. It's refused if their screen showed an earlier listing or currency, and it lapses when its time comes.
- Any other step is refused if the handover has changed since my screen showed it, and an undo counts as a change. A newer suggestion only stops an answer to an earlier one, even for the same time, so it never stops me from calling off.
- A proposal can't be confirmed, a suggestion accepted or an ending undone while the item is promised to someone else or gone, either person is disabled, the time has begun, the spot is closed, or a week no longer fits. The card says why, and the step comes back if that changes in time. No mail is sent for that, and a proposal or a suggestion can still be ended.
- Either person can call a handover off until it's marked as handed over, and the item stays promised until then. The seller can mark it at any time once it's confirmed.
- A confirmed handover stands when a week changes, and no mail is sent. While it's upcoming, it shows the first of these that's true: the other person has left, the item is taken down, the spot is closed, it's no longer in my week, it's no longer in theirs. My week says when one no longer fits my own week, whichever of those it shows.
- **Suggestions.** Either person can suggest a different time or spot for a confirmed handover, even an overdue one, and the seller can for a proposal whose item is on offer, even a lapsed one. Nobody can once either person is disabled or the item is taken down. The handover stands while its one suggestion waits, so an upcoming one is under both Upcoming and Needs your answer. A new suggestion from either person replaces that one, and it ends when the handover is confirmed, ended or proposed afresh. Accepting one confirms a proposal.
- **Undo.** Whoever declined a proposal, took theirs back or called off a handover can undo that, unless the buyer has proposed afresh or it ended under a release without Undo. No other step can be undone. While they have the time and an undo left, their card has Undo on the item's page and at the top of Handovers, under Just ended with the latest first. The item isn't held meanwhile. The handover comes back with its terms and messages, even if the item has been edited, but with no suggestion, and that uses up no proposal or suggestion.
- The number beside Handovers counts each handover once: if it's overdue, if it has a suggestion that I can accept, or if it's a proposal that I can confirm. A proposal doesn't count while a suggestion of mine for it can be accepted, and is then listed under Waiting.
- A calendar file keeps its event's identity, and its version goes up with each new proposal, move, change of the board's zone and renaming of a spot. It's higher than in any file from an earlier release.

Mail:
- A mail about a suggestion gives both times and spots. One about an undo gives the time and spot, and says whether the handover is a proposal or confirmed.
- A mail that's held up until its handover has had another step is still sent, but says so first, and its subject is "An earlier step in your handover". A message isn't a step, and a mail about one is only overtaken by a new proposal or a move.
- A seller gets at most 50 mails a day from one buyer about proposals that they haven't confirmed. The rest only show on the page, and a restart begins the count again. An answer to the seller's own suggestion isn't counted, and is always mailed.

People and spots:
- **Names** are the same if they differ only in case, accents, spaces or invisible characters, which are the control, format and default-ignorable ones, U+FFFC and U+2800. A new name is refused if it has nothing else, or has a character that sets a direction, but one that's saved again unchanged isn't new. I can respell my own, even if I share it, and a withdrawn invitation frees its name. Someone who is joining learns that a name is taken only after giving a valid code, which they can use again. An admin who is added by ADMIN_EMAIL gets the first free name of "Admin", "Admin 2" and so on.
- No name, title or spot changes the order of the text around it, on a screen, in a mail or in a calendar file's title. Each reads in its own direction. Any characters in it that override or isolate a direction are saved but not shown, and a break between paragraphs is shown as a space.
- A spot can be closed but not deleted, and no two have the same name.
- An organizer who is alone on the board is pointed to inviting people. Someone who is invited counts as company, and someone who is disabled doesn't.

Counts:
- Each member can have 70 visits, 20 times away, 50 items on offer and 200 MB of photos, and can post 100 items in any 24 hours. An item whose handover is called off goes back on offer even past the 50.
- For one item, a buyer can make 10 proposals, and each person can make 10 suggestions, undo 3 times and send 30 messages. A new proposal doesn't begin those counts again, and someone who has no suggestions left is shown no overlaps through that handover.
