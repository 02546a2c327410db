# Notes

## Open questions
- Should a reservation be refused if its room has moved, since the guest read the offer, to a listing with the very same name and address? Its promise reads the same, so it's accepted, and belongs to the new listing's hotel.

## Rules that must always hold
1. Rooms with conflicting beds or accessibility features are never merged automatically. Nor are rooms that differ in capacity or view.
2. A missing detail never counts as agreement, even when both sides leave it out.
3. Every supplier code leads to exactly one room type, which is on show in its hotel.
4. My reservation keeps the description that I was promised.
5. A merge loses no supplier code, offer or guest review, and is never left half done.
6. A hotel manager is shown every detail on which a room's suppliers disagree.
7. Only an editor merges, only a supplier rewrites its descriptions, and only I and my supplier see my reservation. Nobody else can tell that it exists, unless I review it.
8. Whether I leave out what I don't know or send it as null, my room is treated the same.
9. A null never counts as a "no", or as agreement.
10. A room code is unique for its supplier, across all of that supplier's hotels.
11. An editor may merge rooms whose beds or accessibility conflict, but only by naming each conflict.
12. Names and free text aren't compared when rooms are merged automatically, or found doubtful. Only a suggestion looks at names, and it's only a hint.
13. A code whose changed detail contradicts another description of its room type moves to a room type of its own. So does one that replaces its stated beds or an accessibility feature, if the room type has other codes and none of them states that detail.
14. An editor's decision to keep rooms apart holds until it's overruled, and never passes to a room that has none of the codes they decided on. No supplier's feed or move undoes it.
15. An account has one token at a time, so once mine is replaced, the old one is refused.
16. A hotel is merged away only if the editor named it by its own id.
17. Once I have a review of a hotel I can't add another, and no review is ever lost.
18. My answer to a review sheet takes effect whole or not at all, and only on rooms that are as my sheet showed them, even when a feed or another editor arrives at that moment.
19. An answer does nothing that single merges and keep-aparts would have refused.
20. A suggestion never joins rooms that conflict, are sold separately or were kept apart.
21. I can move only my own rooms, and only to my own listings.
22. A move takes effect whole or not at all, and never takes a listing or a hotel over its limit, even when other requests arrive at that moment.
23. My reservation and my review stay with the hotel that I was promised, or the one that it was merged into, whatever a supplier does.
24. My answer for one hotel neither stalls work on other hotels nor fails because of it.

## Other rules
- A merged hotel keeps the name and address of its surviving listing. The duplicate's id, names and managers all lead to it. A merge of hotels can't be undone.
- A hotel merge that names an id which has been merged away gets 409 `already_merged`, and the message names its survivor. An unknown id gets 404 first. Every other route follows an old hotel id to its survivor.
- A room type is named by its code in the surviving listing, or else by its oldest code. Guests see only the details that all of its suppliers state alike, and each offer in its own supplier's words.
- Rooms are merged automatically only when their hotels are. A room that arrives, changes or is moved later can at most become part of a doubtful pair.
- A merged room type's id still filters offers and reviews, but an editor's decision that names it gets 409. In an answer to a sheet it gets 400, since it isn't on the sheet.
- `accept` names a detail, whatever its values are by the time of the merge. `accept` and `overrule` may be left out, but null gets 400.
- A decision to keep two rooms apart is about the codes that they had then, and follows those through merges. An editor's split counts as one. A code that leaves because its description changed stays apart from all that it was decided against, and so do the codes that stay. A code that joined later takes nothing with it. An overrule ends a decision only between the codes that it brings together.
- A code that an editor splits off keeps a decision, unless a code that stays behind holds the same decision against the same room. Then the code that left can come up for review again.
- A code that's moved to another hotel leaves the rest of its room type behind, and gets a new one. If it was the only code, its room type goes with it. A move between two listings of one hotel changes no room type, even if that listing then has two codes in one.
- A code that's moved stays apart from all that it was decided against, and so do the codes that stay. That shows if they're ever in one hotel again, by a move or a merge of hotels, which doesn't merge them automatically. They still count as matches in a tie.
- A sheet's hash is of what the hotel's rooms are now, so a change that's undone gives the old hash again. Which listing each code is under is part of it. A listing's name or address isn't, and keeping a pair apart a second time doesn't change it.
- Two names match if they have the same words, each as many times, so "King King" isn't "King". Letters, numbers, marks and case are Unicode's, and a mark that isn't in a word is ignored. So "King ❤️" is "King", and "é" isn't "e", whether it's typed as one character or two. Names that have no words match each other.
- An answer's groups are checked one at a time, so an earlier group's `unaccepted_conflict` comes before a later one's `known_to_differ`. A malformed answer gets 400 before an unknown hotel gets 404.
- An answer keeps each pair apart by a decision of its own, so each can be overruled alone.
- While an answer is being saved, any other change to that hotel's rooms waits for it, including a move or a merge of hotels. An answer can have 1 MiB and take three minutes, after which it gets 503.
- Offers go with their room code, in a split or a move too. A reservation and its review give their code's `room_type_id` while the code is in their hotel. Otherwise they leave it out, and no `?room_type_id=` finds the review.
- A room code can't be retired or deleted, so it counts toward its listing's limit until it's moved. Codes are case-sensitive, and can't contain a slash.
- Sending a room replaces its whole description. A null `listing` or `name` gets 400. So does an unknown view, and an unknown field, kind of bed or feature, even if it's null.
- A room with no description is shown with `""`, and one with no known features with `"accessibility": {}`.
- A price is in the currency's smallest unit. An offer can't be edited, only withdrawn.
- If the description has changed since the guest read the offer, the reservation gets 409.
- The catalog doesn't count vacant rooms, take payment or cancel reservations.
- A night is past once its date has ended everywhere, which is noon UTC on the next day.
- A new reservation's id is a random number of 15 digits. Reservations are listed oldest first.
- A reservation has one review, which its guest may write or replace from the day of check-in, in UTC. Reviews don't name their authors. A review's `text` may be left out, but null gets 400.
- A guest who has reviewed a stay that was promised in any of a hotel's merged listings gets 409 `already_reviewed` for a first review of another reservation there, or `too_early` if that stay hasn't begun. If they have several, from an earlier release or a merge of hotels, all stay and each can be replaced.
- A supplier sees the reservations of its own offers, without who made them.
- A listing has at most 200 room codes, and a hotel 2,000. A room sleeps at most 200, with at most 100 beds of a kind. A code has at most 100 characters, a name 200, an address 500, and a description or a review 4,000.
