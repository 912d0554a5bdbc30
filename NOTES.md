# Notes

## Rules that must always hold
Who may see and do what:
- A **visitor** sees the board's name, and can sign in, or join if the board is open. They see nothing else.
- A **member** sees the spots and the items on offer, keeps their own week, sells their own items, proposes handovers for other people's, and suggests other times for their own handovers.
- An **organizer** is a member who also lists the spots, chooses the board's settings, takes down unsuitable items, and invites or disables members.
- An **admin** is an organizer who also gives out roles.

Times and spots:
1. A suggested handover falls within both people's times at the same spot.
2. A handover lasts at least ten minutes.
3. Nobody can propose, confirm, suggest, accept or bring back a time that has passed, that's at a closed spot, or that isn't in both people's weeks.
4. The board lists first whatever I can pick up soonest.

Privacy:

5. I'm shown only my overlaps with someone, and never the rest of their week. A seller is shown those with a buyer only through a handover for which they could suggest a time. That goes for organizers and admins too. A warning tells me only that our own handover no longer fits their week, and never why.
6. Only its buyer and its seller see a handover, its messages and its suggestions.

Agreements:

7. An item has at most one confirmed handover, and is sold at most once. Moving a handover never frees its item.
8. A handover is confirmed only for a time and spot that one of us chose and the other agreed to. Only the buyer proposes, only the seller confirms, and only the person who didn't make a suggestion accepts it. An undo only brings back what they had. Nobody buys their own item.
9. What the seller confirms, and what both see afterward, is what the buyer proposed: the same item, price, currency, spot and time. Accepting a suggestion changes only the spot and time. A proposal has the title, price and currency that its item had then, and only an item that's on offer can be proposed, first confirmed or have a handover brought back.
10. An item that's promised or sold can't be edited or withdrawn by its seller.

Ownership:

11. Only I can change my week.
12. Only I can post or edit my items. An organizer can only take one down.
13. Only an organizer can change the spots or the board's settings.
14. Only I can write a message, suggest a time or call off in my name, and nobody can change or remove a message.
15. Nobody can take a name that another account has, even an invited or disabled one.

Undo:

16. Only the person who ended a handover can undo that, and only within ten minutes.
17. An undo never changes the price, spot or time, and never turns a proposal into a confirmed handover. Rules 3, 7 and 9 have no exception for it.

What I see:

18. Once I've picked a time, the page never sends another in its place.
19. We both see the item and price that we agreed, whatever was edited and whatever anyone is called.
20. Of two calendar files that up-to-date screens give for one handover at different times, the later file has the higher version.

## Other rules
- All times are on the board's own clock, in the zone that an organizer chooses. An hour that the clocks skip doesn't count toward the ten minutes. An overlap that has ten minutes outside that hour is shown whole, but no handover is suggested that starts in that hour, and a proposal without ten real minutes is refused. An hour that they repeat is offered only the first time.
- After a change of zone, times keep their numbers, since 8:30 at the gate is still 8:30.
- Overlaps are looked for over 14 days, counting today. One that's under way is offered while ten minutes of it are left.
- Items that tie are listed newest first, those with no overlap come last, and my own aren't on my board.
- A search has up to 100 characters, and finds the items that have all of its words, whatever their case and accents.
- A visit can't run past midnight, or overlap a visit to another spot. Visits to one spot that touch are joined.
- The page proposes ten minutes. The server accepts any longer part of an overlap too.
- A picked time stays picked while it can be proposed or suggested, even if the menu wouldn't otherwise offer it. Going to the menu or pressing the button picks the time that it shows. Someone who picked only an overlap keeps that day and spot while ten minutes of it remain. A pick lasts until they leave or reload the screen, or close the dialog.
- Once a pick isn't possible, the page says so without saying why, and sends nothing until they pick again, even if it becomes possible again.
- A buyer has one proposal for each item, and a new one replaces it. It keeps the title, price and currency that they saw, whatever changes later, and is refused if their screen showed earlier ones. A handover that was saved before handovers had currencies keeps the one that its board had at the upgrade.
- An item's asking price keeps its number and follows the board's currency. Once it's promised or handed over, its page and its card show the buyer and the seller the title, category, description and price that were proposed instead. If it has been edited since, its page also shows those two the edited listing, set apart. Everyone else sees only the listing.
- A handover's cards say that its item was edited, beside any other notice, until it's declined, taken back, called off or handed over. A change of the board's currency isn't an edit.
- The photo isn't part of the deal, since the buyer sees the item before paying.
- A proposal lapses when its time comes. While the item is promised to someone else or withdrawn, the spot is closed, or a week no longer fits, it can't be confirmed, and it comes back if that changes in time. No mail is sent for any of these, and it can still be taken back or declined.
- Either person can suggest another time or spot for a confirmed handover, even an overdue one. The seller can for a proposal whose item is on offer, even a lapsed one. Nobody can suggest or accept once either person is disabled or the item is taken down.
- A handover stands as it was while its one suggestion waits. A new suggestion from either person replaces that one, and it ends when the handover is confirmed, declined, called off, handed over or proposed afresh.
- Accepting a suggestion confirms a proposal, at the proposal's title and price even if the item has been edited since. One that can't be accepted says why and comes back as a proposal does, and it can always be turned down or taken back.
- The handover's own ten minutes aren't offered again. An upcoming handover stays under Upcoming while its suggestion is under Needs your answer.
- An answer to a suggestion is refused if the screen showed an earlier suggestion or handover, even one for the same time. Any other step is refused only if the handover itself has changed, so a new suggestion never stops me from calling off.
- The number beside Handovers counts each handover once: if it's overdue, if it has a suggestion that I can accept, or if it's a proposal that I can confirm. A proposal doesn't count while a suggestion of mine for it can be accepted, and is then listed under Waiting.
- Whoever declined a proposal, took theirs back or called off a handover can undo that, until the buyer proposes afresh. There's no Undo for marking as handed over, for a step with a suggestion, or for a handover that ended under a release without Undo.
- An undo brings back the same title, price, currency, spot, time and messages, even if the item has been edited since, but no suggestion. It uses up no proposal or suggestion. The other person is mailed its time and spot, and whether it's a proposal or confirmed.
- An item isn't held during those ten minutes. An undo is refused while the item is promised to someone else or no longer on offer, the buyer is disabled, the time has begun, the spot is closed, or a week no longer fits. The card then says why in place of Undo, which returns if that changes in time.
- For those ten minutes, the card is at the top of Handovers, under Just ended, with the latest first. It's only there for the person who ended it, and only if they have an undo left.
- An undo counts as a change to the handover, so a step from a screen that showed it before that undo is refused.
- A calendar file keeps its event's identity, and its version goes up with each new proposal, move, change of the board's zone and renaming of a spot. It's higher than in any file from an earlier release.
- The other person is mailed both times and spots when a time is suggested, accepted, turned down or taken back.
- A mail that's held up until its handover has changed again is still sent, but says so first, and its subject is "An earlier step in your handover". An undo or any step with a suggestion counts as a change, but a mail about a message is only overtaken by a new proposal or a move.
- A seller gets at most 50 mails a day from one buyer about proposals that they haven't confirmed. The rest only show on the page, and a restart begins the count again. An answer to the seller's own suggestion isn't counted, and is always mailed.
- Someone may have several handovers at the same time.
- Either person can call a handover off until it's marked as handed over, which is final. The seller can mark it at any time once it's confirmed, and the buyer once it has begun. Until then the item stays promised.
- A confirmed handover stands when a week changes, and no mail is sent. While it's upcoming, it shows the first of these that's true: the other person has left, the item is taken down, the spot is closed, it's no longer in my week, it's no longer in theirs. My week says when one no longer fits my own week, whichever of those it shows.
- Any member with an item's link can see that it's promised or handed over, but not to whom.
- An item that's withdrawn or taken down is hidden from all but its seller, and only a withdrawn one can be put back. A disabled member's items leave the board.
- A spot can be closed but not deleted, and no two have the same name.
- A board that has no accounts is invitation-only, and stays so until an organizer opens it. One that had members under an earlier release keeps its setting.
- An organizer who is alone on the board is pointed to inviting people. Someone who is invited counts as company, and someone who is disabled doesn't.
- Nothing limits a week's hours or how often it changes.
- Names are the same if they differ only in case, accents, spaces or invisible characters. Those are the control, format and default-ignorable characters, U+FFFC and U+2800. I can respell my own, even if I already share it with someone. A withdrawn invitation frees its name.
- A member's new name is refused if it has an invisible character that sets a direction, or has nothing left once it's compared in that way. Members keep the names that they have, and one that's saved again unchanged isn't new.
- No name, title or spot changes the order of the text around it, on a screen, in a mail or in a calendar file's title. Each reads in its own direction. Any characters in it that override or isolate a direction are saved but not shown, and a break between paragraphs is shown as a space.
- Someone who is joining learns that a name is taken only after giving a valid code, which they can use again with another name.
- An admin who is added by ADMIN_EMAIL gets the first free name of "Admin", "Admin 2" and so on.
- Each member can have 70 visits, 20 times away, 50 items on offer and 200 MB of photos, and can post 100 items in any 24 hours. An item whose handover is called off goes back on offer even past the 50. For one item, a buyer can make 10 proposals, and each person can make 10 suggestions, undo 3 times and send 30 messages. A new proposal doesn't begin those counts again, and someone who has no suggestions left is shown no overlaps through that handover.
