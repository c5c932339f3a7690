# Notes

## Rules that must always hold
1. A parcel is in exactly one open case from each petition until its case ends, and otherwise in none.
   No petition brings it onto the docket a second time under another spelling.
2. A party's support or opposition stays tied to its parcel, wherever that parcel goes, until its case
   ends. It never passes to a later petition.
3. A commissioner with a declared interest in a case is never counted among those who can decide it,
   or toward its quorum, however the parcel was spelled.
4. A consolidation is refused, and changes nothing, if too few eligible commissioners would remain.
5. No two exhibits in a case share a label, and an exhibit is in every case that has one of its
   parcels under the petition that it was filed under, and in no other.
6. A former case number always shows where each parcel went, and a former label always finds its
   exhibit.
7. Only clerks and the admin change the docket. Once the admin is told that a token has been revoked
   or replaced, nothing that was sent with it is saved. It never works again, even after a restore by
   README.md's steps.
8. Every case, parcel, party and exhibit on a docket from an earlier version is still found as it was.
9. No motion is recorded without a quorum present, or with anyone who wasn't eligible as the case ended,
   even when clerks act at once.
10. Nothing done later changes an ended case's votes, outcomes, parcels, parties, positions, exhibits or
    panel. That includes each party's name, even a mistyped one, or one that another party now has.
11. A renamed party is the same party. It keeps its id and its positions, and every interest in it still
    counts.
12. No party gets a name that another party has, in any of the spellings that README.md counts as the
    same, even when clerks act at once. The same goes for commissioners.
13. A search for a party's name finds it, with or without its accents and apostrophes.

## Other rules

### Cases
- Whether petitions are neighbors is for the clerk to judge.
- A consolidation closes its cases and opens one with a new number. A severance opens a case for the
  parcels that are named, and the rest keep their number. Case numbers rise, but may have gaps.
- A consolidation with no title is named for its cases' numbers, or for their count if those don't fit.
- A petitioner always supports each parcel of their own petition. Only a party's latest position on a
  parcel is kept.

### The commission
- The quorum is a fixed number that the admin sets, and it starts at 5.
- An interest in one of a case's parcels, or in any party with a position on one of them, on either
  side, disqualifies without waiver, and from all of that case's motions.
- An interest may be declared in a parcel that isn't on the docket yet.
- An open case's panel is worked out as things stand now. A withdrawn interest or position no longer
  disqualifies anyone, and a commissioner who isn't sitting is neither eligible nor recused.
- Only a consolidation or a decision is refused for want of a quorum. A petition, a severance, a
  position, a declaration or a withdrawal is accepted, and the case then shows that it has none.

### Ending a case
- A case ends as a whole. To end only some parcels, sever them first.
- A decision puts each of the case's parcels in exactly one motion to approve.
- A decision gets the first of these that applies to any of its motions: 400, 404 or `case_closed`,
  `not_in_case`, `parcels_left`, `not_eligible`, `no_quorum`.
- A motion shows its parcels and votes in the order that they were sent, with the docket's spellings.
- Once a case is consolidated or has ended, ending it, filing in it, severing it, consolidating it or
  previewing that gets `case_closed`. So does setting or deleting any party's position on a parcel whose
  last case has ended.
- Once a parcel's case has ended, anyone may petition for it again. It comes without the earlier
  petitioner, positions and exhibits. Interests in the land still count, but one in an earlier party
  counts only if that party has a position in the new case.

### Exhibits
- An exhibit is in both halves of a severed case if it concerns both, and appears once if they're joined
  again. A severance changes no label.
- Only current labels meet in a consolidation. One that an exhibit left behind when it was severed
  from a case doesn't come back and clashes with nothing, but still finds it under that case's number.
- A case never gives a label out twice, even after its exhibit has left. A new case may use any
  label that it doesn't have, including the plain `A` beside `A@12`.
- An ended case's exhibits keep their labels as current there.

### Numbers, labels and names
- Parcel numbers and labels are 1 to 40 ASCII letters, digits, hyphens, periods or colons, starting with
  a letter or a digit, and are kept in upper case. Labels are otherwise compared exactly, so `A1` and
  `A01` are two labels.
- In a parcel's number, a run of zeros is `0`. A list can't name a parcel twice, in any spelling.
- A parcel is shown as its first petition spelled it, an interest as it was declared, and a name as it
  was typed.
- Text that has a direction mark or a control character is refused for that, even if it's also too long.
- A dot above an I makes another name only if it's on top of another accent.
- An apostrophe or an accent that a search leaves out leaves no space behind, and the spaces on either
  side of it count as one. A search for just an accent doesn't find one that Unicode joins to its letter.

### Renaming a party
- A renamed party has its new name in the list of parties, in open cases and in previews. The search goes
  by that name alone, and the old one is free for any party.
- A renaming gets the first of these that applies: 400, 404, `name_taken`. A party may take another
  spelling of its own name, unless another party has that name too. Exactly the name that it has is
  always accepted, and changes nothing.

### Clerks
- Two clerks may have the same name.
- One clerk's writes take turns, and revoking their token waits for those that are under way.
