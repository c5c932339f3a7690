# Notes

## Open questions for the owner
- **How many commissioners are enough?** The spec doesn't say. The quorum is a fixed number that
  the admin sets, and it starts at 5. It doesn't shrink when commissioners step aside or leave.
- **What happens when a case is decided or withdrawn?** The spec says that each parcel belongs to
  exactly one open case, and names no way off the docket. So there is none: a case closes only by
  being consolidated, and a parcel can't be petitioned for twice.
- **What counts as an interest?** Here it's an interest in one of a case's parcels, or in any party
  who has a position on one of them, on either side. It always disqualifies, with no waiver.
- **Must consolidated petitions be neighbors?** The service has no map, so that's left to the clerk.
- **Is the whole docket public?** It's taken to be, including parties' names and declared interests.

## Rules that must always hold
1. Each parcel belongs to exactly one open case.
2. A party's support or opposition stays tied to its parcel, wherever that parcel goes.
3. A commissioner with a declared interest in a case is never counted among those who can decide it.
4. A consolidation is refused, and changes nothing, if too few eligible commissioners would remain.
5. No two exhibits in a case share a label, and an exhibit is in every case that has one of its
   parcels.
6. A former case number always shows where each parcel went, and a former label always finds its
   exhibit.
7. Only clerks and the admin change the docket.
