# Reviews

## 2027-01-09, at e2064f5 (a second look at the same code)
No new bug was found. The one below, with Turkish capitals, is still there.

### For the owner to decide
Each of these was seen. None is counted as a bug, since it's deliberate or an owner could fairly want it.
- **Restoring a backup revives a revoked token, and reuses case numbers.** After a `pg_dump`, a clerk's token
  was revoked and case 767 was opened. On the restored docket that token entered a party, and a petition for
  other land became case 767. README.md says nothing about backups.
- **A renaming leaves no record of the old name,** unless an ended case has it. If a clerk renames the wrong
  party, neither the docket nor the log says what it was called. An interest shows only its party's id, so
  it then reads as an interest in the new name.
- **An interest that's declared after a decision changes nothing, and isn't flagged.** A clerk withdrew a
  commissioner's interest in a parcel, recorded their aye, and declared the interest again. The case shows
  them as eligible. Only the times in their list of interests give it away.
- **A search without the macron finds nobody.** Neither `Kaneohe` nor `Kane'ohe` finds `Kāneʻohe Ranch`, and
  `Kane'ohe Ranch` is then entered as a second party. That's an easy way into the near spellings below.
- **A pasted name with an invisible direction mark is refused for the wrong reason.** A name or a search that
  ends in U+200E gets 400, "must be one line of 1 to 200 characters", though it looks like just that.
- **A case with no exhibits can be too full for one.** Once its 2,000 exhibits had left with a severed
  parcel, filing another got `case_too_large`, since former exhibits count.

### What was tried, on the built server
- A docket of 400 cases from the first finished build (33575a3). Its upgrade was killed partway again and
  again, with three copies starting at once. Every case, parcel and exhibit then read the same, the old
  idempotency keys still worked, and the old build wouldn't start. It also read the same after a dump and a
  restore into a new database.
- A server frozen in mid-decision, while another repeated that decision or revoked its token. Callers who
  hung up in mid-severance and repeated it. Nothing was done twice or by half. A new ADMIN_TOKEN.
- 400 races between a declaration and a decision, and declarations held up behind a clerk's long write.
  No vote was recorded with a time after its voter's declaration.
- Paging through the cases and the search by label, odd paths, queries and numbers, names in German, Greek
  and Georgian, and README.md's example as it's written.
- 20,000 positions on 500 parcels and on two, with the widest names (a 20 MB reply), and 40 readers at once.
  A large case under 18 mixes of old and new statistics, table by table. 2,000 exhibits filed through the
  API, and a docket of 15,000 cases and 3,900 interests. No call took more than about 2 s, or 5 s among
  the 40 readers.
- slow/moves.py passes, and its slowest call took 5.6 s.

The gate wasn't run.

## 2027-01-09, at e51d41c (after renaming parties)
One small bug was found. No data was lost, nothing panicked, and nobody could change what they shouldn't.

### Bug: a Turkish name in capitals is taken for another name
Input, on a new docket with a quorum of 2, and with Ana (1) and Ben (2) sitting:

    POST /parties {"name": "Kılıç Farms"}                  # party 1. The ı is U+0131
    POST /commissioners/1/interests {"party": 1, "nature": "Owns shares"}
    GET /parties?name=KILI%C3%87                           # KILIÇ
    POST /parties {"name": "KILIÇ FARMS"}
    POST /petitions {"title": "t", "petitioner": 2, "parcels": ["4-1"]}
    POST /cases/1/decision {"motions": [{"aye": [1, 2]}]}

**Right:** the search finds party 1, and the second name gets 409 `name_taken`. It's just the first in
capitals, and README.md and NOTES.md say that names and the search ignore case, with no exception.

**Seen:** the search finds nobody, and the second name is entered as party 2. Ana is then eligible in its
case, and her aye approves it. A party can also be renamed to `KILIÇ FARMS` beside party 1, against
rule 12. `İpek` and `ipek` are two parties too, and `Yıldız` and `YILDIZ` are two commissioners.

### For the owner to decide
Each of these was seen. None is counted as a bug, since it's deliberate or the server library's way.
- **A near spelling hides an interest, with no warning.** A commissioner with an interest in `4-1-0`, and one
  with an interest in `Mauka Farms, LLC`, both voted on `4-1`, which `Mauka Farms LLC` supported. Parties
  can't be merged, and the decision can't be corrected.
- **An older docket may hold one commissioner twice.** With `O'Hara` recused, `O’Hara` was still eligible,
  and counted toward the quorum. README.md warns of this only for parties.
- **An ended case keeps a mistyped name** (NOTES.md's open question). Once `Mauka Frams` was corrected and a
  new party took that name, the ended case still showed it, and a search for it found only the new party.
  Only the ids tell the two apart.
- **Deleting a position ends a recusal,** and the open case then shows no trace of either.
- **Issuing a clerk's token ignores `Idempotency-Key`,** though README.md says that no write is done twice.
  A repeat of `POST /clerks/1/token` gave a second token, and the first then got 401. README.md also
  doesn't say that other keys last only a day (`stet doc IDEMPOTENCY`, not tried).
- **The largest consolidation can be crowded out.** With 500 parcels, 2,000 exhibits on all of them and
  20,000 positions, and another clerk writing to unrelated cases three times a second, it got 503 after
  about 21 s in all four tries of one run. Its cases stayed open. In that run it took 4 s alone. In later
  runs, where it took 2 to 3 s alone, it always went through within 8 s.
- **Writes by hand get as far as README.md says.** One changed an ended case's title. Another renamed the
  first of two older twins, after which the API gave a new party the name that the second still had.

### What was tried, on the built server
- Odd names and searches (wildcards, accents, invisible characters, the longest keys), odd parcel numbers
  and labels, and misspelled, repeated and null fields. Strangers, a clerk on the admin's routes, and
  repeated keys.
- Six and then sixteen clerks making random changes at once through two servers, one of which was killed
  every 3 s in the second run. The 895 cases agreed with the replies, and with a separate check of trails,
  exhibits, labels, panels, names and ended cases. The database's connections were also cut.
- A docket written by the builds at e47addc and e30d87c, with twin parcels, parties and commissioners. It
  read the same after the upgrade, and its three twin parties were renamed as the ticket says.
- The largest cases, with four ages of statistics, and 500 cases previewed and joined at once.

The gate and slow/moves.py weren't run.
