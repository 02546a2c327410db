# Notes

There are no open questions about the spec.

## Rules that must always hold
1. Rooms that conflict on beds, accessibility, capacity or view are never merged automatically. An editor may merge them, but only by naming each conflict.
2. A missing detail never counts as agreement or as a "no", even when both sides omit it. It makes no difference whether it's left out or sent as null.
3. Names and free text aren't compared when rooms are merged automatically, or found doubtful. Only a suggestion looks at names. It's only a hint, and never joins rooms that conflict, are sold separately or were kept apart.
4. A room code is unique across all of its supplier's hotels, and leads to exactly one room type, which is on show in its hotel.
5. A code whose changed detail contradicts another description of its room type gets a room type of its own. So does one that replaces its stated beds or an accessibility feature, if the room type has other codes and none of them states that detail.
6. An editor's decision to keep rooms apart holds until it's overruled, and never passes to a room that has none of the codes they decided on. No supplier's feed or move undoes it.
7. A hotel is merged away only if the editor named it by its own id, and no merge loses a supplier code, an offer or a review.
8. A merge, a move or an answer to a review sheet takes effect whole or not at all. None takes a listing or a hotel over its limit, even when other requests arrive at that moment.
9. An answer only takes effect on rooms that are as its sheet showed them, even when a feed or another editor arrives at that moment. It does nothing that single merges and keep-aparts would have refused.
10. An answer for one hotel neither stalls work on other hotels nor fails because of it.
11. A hotel manager is shown every detail on which a room's suppliers disagree.
12. A reservation keeps the description that its guest was promised. Whatever a supplier does, it and its review stay with the promised hotel, or the one that it was merged into.
13. Only its guest and its supplier see a reservation. Nobody else can tell that it exists, unless the guest reviews it.
14. A guest who has a review of a hotel can't add another, and no review is ever lost.
15. Only an editor merges. Only its own supplier rewrites or moves a room, and only to one of its own listings.
16. An account has one token at a time, so once a token is replaced, it's refused.

## Other rules

### Hotels and room types
- A merged duplicate's id, names and managers all lead to its survivor. The exception is a merge of hotels, where that id gets 409 `already_merged`, with a message that names the survivor. An unknown id gets 404 first.
- A room type is named by its code in the surviving listing, or else by its oldest code. Guests see only the details that all of its suppliers state alike, and each offer in its own supplier's words.
- A merged room type's id still filters offers and reviews, but an editor's merge, keep-apart or split that names it gets 409.
- `accept` names a detail, whatever its values are by the time of the merge. `accept` and `overrule` may be left out, but null gets 400.

### Suppliers' rooms
- A room code can't be retired or deleted, so it counts toward its listing's limit until it's moved. Codes are case-sensitive, and can't contain a slash.
- A null `listing` or `name` gets 400. So does an unknown view, and an unknown field, kind of bed or feature, even if it's null.
- A room with no description is shown with `""`, and one with no known features with `"accessibility": {}`.
- A new description is only compared with the code's previous one. So a code that drops its beds in one request, and states different ones in the next, doesn't leave its room type for the others' silence.
- A code that's moved to another hotel takes its room type along if it's the only code there, and otherwise gets a new one. A move between two listings of one hotel changes no room type, even if that listing then has two codes in one.

### Decisions to keep rooms apart
- A decision is about the codes that the two rooms had when it was made, and a code that joins later has no part in it. It follows those codes through merges, new descriptions and moves, and applies whenever they're in one hotel. A merge of hotels doesn't join such rooms, though they still count as matches in a tie.
- Each keep-apart, each editor's split and each pair that an answer keeps apart is a decision of its own. Only an editor ends any of it, in one of two ways:
  - An overrule ends it between the codes that the merge brings together, and no others.
  - A split lets the code that leaves off it, against each room that the same decision keeps from a code which stays behind. Those rooms and that code can then come up for review again.

### Review sheets
- A sheet's hash is of the hotel's codes, their wording, details, listings and grouping, and which rooms are kept apart. A listing's name or address isn't part of it. A change that's undone gives the old hash again, and keeping a pair apart a second time doesn't change it.
- Room types are alike if they have the same agreed beds, capacity and view, and the same features that some code says they have. A whole set of alike rooms is suggested if every two are a doubtful pair. Otherwise it's divided by name, and each part is tried in the same way.
- Two names match if they have the same words, each as many times, so "King King" isn't "King". A word is a run of Unicode's letters and numbers, with the marks that follow them, and any other mark is ignored. So "King ❤️" is "King", and "é" isn't "e", whether it's typed as one character or two. Names that have no words match each other.
- An answer's groups are checked one at a time, so an earlier group's `unaccepted_conflict` comes before a later one's `known_to_differ`. A malformed answer gets 400 before an unknown hotel gets 404.
- While an answer is being saved, any other change to that hotel's rooms waits for it, including a move or a merge of hotels. An answer can have 1 MiB and take three minutes, after which it gets 503.

### Offers, reservations and reviews
- An offer goes wherever its room code does. It can't be edited, only withdrawn.
- If an offer's promise has changed since the guest read it, the reservation gets 409 `promise_changed`. If the room has moved to a listing with the very same name and address, the promise reads the same, so the reservation is accepted and belongs to the new listing's hotel.
- A night is past once its date has ended everywhere, which is noon UTC on the next day.
- A new reservation's id is a random number of 15 digits. Reservations are listed oldest first, and a supplier isn't shown who made them.
- A reservation and its review give their code's `room_type_id` while the code is in their hotel. Otherwise they leave it out, and no `?room_type_id=` finds the review.
- A reservation has one review, which its guest may write or replace from the day of check-in, in UTC. Reviews don't name their authors. A review's `text` may be left out, but null gets 400.
- A guest who has reviewed a stay that was promised in any of a hotel's merged listings gets 409 `already_reviewed` for a first review of another reservation there, or `too_early` if that stay hasn't begun. If they have several, from an earlier release or a merge of hotels, all stay and each can be replaced.

### Sizes
- A room sleeps at most 200, with at most 100 beds of a kind. A code has at most 100 characters, a name 200, an address 500, and a description or a review 4,000.
