# Notes

## Open questions
- **Is a room code unique for its supplier, or only within one hotel?** Taken as unique for its supplier, so that the code alone leads to one room type. A supplier that calls a room `DBL` everywhere has to add a prefix.
- **May an editor merge rooms whose beds or accessibility conflict?** The spec only forbids doing so automatically. An editor may, by naming each conflict that they accept.
- **Should names keep rooms apart?** The spec pairs by beds, capacity, view and accessibility, so names and free text aren't compared. A "Standard King" and a "Deluxe King" that agree on all four, and have no rival, are merged. An editor can split them again.
- **What if a supplier changes a room after it was merged?** If a changed detail contradicts another description of that room type, the code moves to a room type of its own.

## Rules that must always hold
1. Rooms with conflicting beds or accessibility features are never merged automatically. Nor are rooms that differ in capacity or view.
2. A missing detail never counts as agreement, even when both sides leave it out.
3. Every supplier code leads to exactly one room type, which is on show in its hotel.
4. My reservation keeps the description that I was promised.
5. A merge loses no supplier code, offer or guest review, and is never left half done.
6. A hotel manager is shown every detail on which a room's suppliers disagree.
7. Only an editor merges. Nobody else changes a supplier's listings, or sees my reservations.
