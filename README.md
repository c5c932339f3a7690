# Land use docket

A commission's docket service, as an HTTP API on Postgres. Clerks consolidate petitions to reclassify
land, or sever parcels for a hearing of their own. The service rebuilds each case's parties,
positions and exhibits, and works out which commissioners must step aside. A case ends when it's
decided or withdrawn, and its land may then be petitioned for again. Anyone can look up a former case
number or exhibit label. NOTES.md has the rules that SPEC.md leaves open.

## Running it
Postgres 14 or later has to be installed. This builds the server and runs it on a development database:

    export ADMIN_TOKEN=$(openssl rand -hex 16)
    stet build
    kit/bin/with-database tmp/main &

For production, build with `stet release` and set DATABASE_URL, ADMIN_TOKEN and HOSTS (the names that
it answers to). It listens on HOST and PORT, which are 127.0.0.1 and 8080 by default.

To upgrade, stop every copy of the older build first, since the table of parties is rewritten. That build
won't start again on the upgraded database, whose rules it wouldn't keep.

Once it's ready, join two petitions, sever a parcel and decide the rest:

    send() { curl -s -X "$1" "127.0.0.1:8080$2" --json "$3" -H "Authorization: Bearer $ADMIN_TOKEN"; echo; }
    send PUT /quorum '{"quorum": 2}'
    for name in Ana Ben Cy; do send POST /commissioners "{\"name\": \"$name\"}"; done
    send POST /parties '{"name": "Mauka Farms"}'
    send POST /parties '{"name": "Makai Homes"}'
    send POST /petitions '{"title": "Upper fields", "petitioner": 1, "parcels": ["4-1", "4-2"]}'
    send POST /petitions '{"title": "Shore lots", "petitioner": 2, "parcels": ["4-3"]}'
    send PUT /parcels/4-2/positions/2 '{"stance": "oppose"}'
    send POST /cases/1/exhibits '{"label": "A", "title": "Soil survey"}'
    send POST /cases/2/exhibits '{"label": "A", "title": "Traffic study"}'
    send POST /commissioners/1/interests '{"parcel": "4-3", "nature": "Holds a lease"}'
    send POST /consolidations '{"cases": [1, 2]}'         # case 3: exhibits A@1 and A@2, and Ana steps aside
    send POST /cases/3/severances '{"parcels": ["4-2"]}'  # case 4
    curl 127.0.0.1:8080/cases/1                           # 4-1 is now in case 3, and 4-2 in case 4
    curl 127.0.0.1:8080/cases/2/exhibits/A                # the traffic study, now A@2 in case 3
    send POST /cases/3/decision '{"motions": [{"aye": [2], "no": [3]}]}'  # a tie, so it's denied
    send POST /petitions '{"title": "Second try", "petitioner": 2, "parcels": ["4-1"]}'  # case 5
    curl 127.0.0.1:8080/parcels/4-1                       # denied in case 3, and now in case 5

## Backing up and restoring
This backs up the docket, even while the server is running:

    pg_dump --format=custom --file=docket.dump "$DATABASE_URL"

**Restore only by these steps,** which also work on an earlier version's backup, and on one that's plain SQL.
Any other way revives the tokens that were revoked since the backup, and hands out case numbers again.

1. Stop every copy of the server.
2. Find the highest case number that was handed out, including by a consolidation or a severance. If the old
   database can still be read, `select last_value from docket_case_number_seq` gives a safe one. If in
   doubt, go higher, since gaps do no harm.
3. Create an empty database that the server's role owns, as in
   `createdb --owner=ROLE --encoding=UTF8 --template=template0 restored`, and set DATABASE_URL to it.
4. Restore the backup, with that number in place of 3. If this fails, nothing was restored.

       ops/restore docket.dump 3

5. Start the server on that database. It upgrades an earlier version's docket as usual.
6. Every clerk is now without a token. The admin issues a new one, by `POST /clerks/:id/token`, to each who
   should still have one. ADMIN_TOKEN isn't in a backup, so keep the current one.

New cases come after both that number and the backup's own, and a case that was opened since the backup gets
404. All other changes since then are lost too, so enter them again, starting with interests and seats. The
ids of lost parties, exhibits, commissioners, interests and clerks may be given to new ones. An ordinary
restart or upgrade keeps every token.

When you back up or restore, leave any option that psql doesn't know out of DATABASE_URL.
In place of `schema=NAME`, set `PGOPTIONS='-c search_path=NAME'`.

## Routes
| Anyone | |
|-|-|
| `GET /cases?status=` | The cases, or just those that are `open`, `consolidated`, `decided` or `withdrawn` |
| `GET /cases/:number` | Its `parcels`, `parties`, `exhibits` and `panel` of commissioners. Each of its `former_parcels` has the case that it `went_to`, and the one that the same petition is `now_in`, or ended in. An ended case has `ended_at`, and its `motions` or its `reason` |
| `GET /parcels/:parcel` | The `trail` of every case that a parcel has been in, the open one that it's `now_in` or null, and its `outcomes` |
| `GET /cases/:number/exhibits/:label`, `GET /exhibits/:id` | An exhibit, with its parcels and every label that it has had |
| `GET /exhibits?label=&case=` | The exhibits that ever had a label. `case` keeps those that are or were in that case |
| `GET /parties?name=` | The parties, or those with that in their name, with or without its accents and apostrophes |
| `GET /quorum`, `GET /commissioners`, `GET /commissioners/:id/interests` | The commission |

| A clerk, or the admin | Body |
|-|-|
| `POST /parties` | `name` |
| `PATCH /parties/:id` | `name`. A case that has already ended keeps the name that the party then had |
| `POST /petitions` | `title`, `petitioner` (a party's id), `parcels` |
| `PUT` or `DELETE /parcels/:parcel/positions/:party` | `stance`: `support`, `oppose` or `neutral` |
| `POST /cases/:number/exhibits` | `label`, `title`, and `parcels` unless it concerns them all |
| `POST /commissioners/:id/interests` | `nature`, and either `parcel` or `party` |
| `DELETE /commissioners/:id/interests/:id` | |
| `GET /consolidations/preview?cases=1&cases=2` | None. It shows the parties, labels and panel that would result |
| `POST /consolidations` | `cases`, and an optional `title` |
| `POST /cases/:number/severances` | `parcels`, and an optional `title` |
| `POST /cases/:number/decision` | `motions`, each with `parcels`, and commissioners' ids in `aye`, `no` and `abstain`. A lone motion may omit `parcels` |
| `POST /cases/:number/withdrawal` | `reason` |

| The admin | Body |
|-|-|
| `PUT /quorum` | `quorum` |
| `POST /commissioners` | `name` |
| `PATCH /commissioners/:id` | `is_sitting` |
| `GET` or `POST /clerks` | `name` |
| `POST` or `DELETE /clerks/:id/token` | None. It issues or revokes the clerk's bearer token |

A list has `items`, and a `next` to pass as `after` if there are more. An error has an `error` sentence,
and a `code` if the docket refused: `no_quorum`, `case_closed`, `case_too_large`, `parcel_taken`,
`not_in_case`, `nothing_left`, `parcels_left`, `not_eligible`, `label_taken`, `name_taken` or
`is_petitioner` (409), or `unknown_party` (422). A request's body may be up to 64 KiB, and a decision's up
to 1 MiB.

A write that the same caller sends again with the same `Idempotency-Key` header isn't done twice. A key
lasts for 24 hours from its first use, and after that a repeat is a new request. **The exception is
`POST /clerks/:id/token`,** which ignores the key, since a token that was lost on the way has to be
replaced. Each repeat issues a new token, and the one before it stops working.

A name, a search, a title, a nature or a reason is one line of 1 to 200 characters. Direction marks, such
as U+200E, and control characters, such as a tab, aren't allowed, and get a 400 that says so. They can't be
seen, and often come with pasted text, so type it again.

## Spellings
Every route takes any spelling of a parcel. Two numbers are the same parcel if they differ only in case,
in leading zeros in any run of digits, or in which of hyphen, period and colon stands in a place, as
`4-8-003:034` and `04.8.3.34` do. **Any other difference makes another parcel,** and nothing warns of it:
`4-1` isn't `41`, `4-10` or `4-1-0`, and an interest in one doesn't cover the others.

A party is known by its name, so the clerk tells two John Smiths apart by adding to it, as in
`John Smith (Hilo)`. Parties' and commissioners' names are compared without regard to case, the amount of
space, invisible characters, how an accent was typed, or which of U+0027, U+0060, U+2018, U+2019, U+02BB
and U+02BC is the apostrophe. A name doesn't say what language it's in, so `I`, `i`, `İ` (U+0130, however it
was typed) and `ı` (U+0131) are one letter, and `KILIÇ` is `Kılıç`. **Any other difference makes another
party** or commissioner: `ONeil`, `O Neil` and `O´Neil` (U+00B4) aren't `O'Neil`, and `Ípek` isn't `İpek`.

The search for parties ignores the same differences. It also finds each name that matches once accents and
those six apostrophes are left out of both, so `Kaneohe` finds `Kāneʻohe Ranch`. A search that has nothing
else in it, such as `'`, is matched with them left in. `Kaneohe Ranch` is still another name, and may be
entered, so search first.

An accent is any of Unicode's combining marks from U+0300 to U+036F, whether it's typed separately or is
part of a letter that Unicode splits, as in `ā`, `é`, `ñ`, `ç`, `ệ` and `й`. The exception is the Greek iota
subscript (U+0345), which counts as the letter `ι`. Letters such as `ø`, `ł` and `đ` don't split, so they
have to match, as do the marks of other scripts, such as Arabic, Hindi and Japanese.

Two spellings that an older docket already holds stay separate. Each such parcel is named by its exact
spelling, and an interest in any spelling covers both. An interest in one such party doesn't cover the
other, so declare it in each. Either party may be renamed, and the name that they shared stays taken while
the other has it.

**An older docket may hold one commissioner twice,** as `Yıldız` and `YILDIZ`, or `O'Hara` and `O’Hara`.
Both then count toward the quorum, and an interest of one doesn't recuse the other. Look through
`GET /commissioners` after an upgrade, and unseat one, by `PATCH /commissioners/:id` with
`{"is_sitting": false}`. Declare that one's interests again for the one who stays.

## What it doesn't do
- Apart from a party's name, correcting a mistake isn't offered yet, even in a decision. Two parties
  can't be merged.
- It has no rate limits. They belong in front of the service.
- `/healthz` says only that the server is running, and not that the database is.

## How the rules are checked
**Proved**

A proof doesn't see what a SQL statement does. So each of these is about the rows that the server has
read. Finding those rows, and saving and showing the answers, aren't proved.
- A sitting commissioner steps aside exactly when they have an interest in one of a case's parcels or
  parties. The case has a quorum exactly when enough remain (src/recusal.stet and src/commission.stet).
  Telling which spellings are the same parcel is only tested.
- Of the parcels that a number could mean, it names the one that's spelled exactly that way. Failing
  that, it names one only if there's no other (src/docket.stet).
- Cases are only consolidated if enough eligible commissioners remain for all of their parcels together
  (src/regrouping.stet).
- A motion's votes count as an approval exactly when more than half of those present say aye. Those who
  abstain are present (src/voting.stet). That the motions which are recorded have the parcels and votes
  that the clerk sent, and the outcome of that count, isn't proved.
- A decision is only recorded if every parcel of its case is in a motion, and each motion lists at least
  a quorum of commissioners, all eligible for the whole case. Motions that meet those terms always pass
  that check (src/voting.stet and src/endings.stet). The separate checks for a parcel or a commissioner
  that's named twice, and for a parcel from another case, are only tested. So is the order of the refusals.
- Each exhibit gets a label in a new case. It's the plain one, such as `A`, if the exhibit comes with that
  and no other does. Otherwise it has the number of the case where it was filed, as in `A@12`. No two
  exhibits share a label, and none gets a label that another came with (src/labels.stet).
- Every route that writes is closed to callers who aren't signed in (src/main.stet). Checking a token,
  and whether its holder may use that route, is only tested.

**Checked on every consolidation, severance and preview**
- The exhibits' stored labels make sense. Each exhibit was filed under one label in one case, and no other
  was filed there under that label. Any number after an `@` is that case's. If not, the request fails with
  500 and changes nothing. The check is proved to pass all such labels, and no others (src/labels.stet).

**Checked by the database at every commit** (src/database.stet)

A rule that was added to a database in use covers its writes from then on.
- A parcel is in exactly one open case until its case ends, and is never in two. Its stay in a case is
  never changed or erased once it has left or has an outcome. A write by hand could still add a stay
  that never happened.
- A new parcel, party or commissioner isn't another spelling of one that's there, and nor is a party's new
  name. A write by hand could still add one, by setting the `twin` column that keeps an older docket's
  spellings apart, or by renaming the first of two such parties.
- A case only gets parcels as it opens, and only a consolidation gets them from several cases.
- A consolidation has a quorum, which is worked out a second time, in SQL, for any spelling of its
  parcels. This is also what stops one that loses its quorum while it's under way.
- Each motion has a quorum of different commissioners, who are all eligible, and the outcome that its
  votes give. That's worked out a second time, in SQL, which also stops a decision that loses a voter
  or its quorum while it's under way.
- A case ends once, and whole, with a name kept for each of its parties. After that its motions, outcomes,
  panel, positions and those names can't be changed, and no exhibit can be filed in it. A write by hand
  could still change a title that it shows.
- A position can't be moved to another parcel, petition or party. Each petition for a parcel has at most
  one petitioner, whose support can't be changed or deleted.
- A declared interest can be withdrawn, but not deleted, changed or revived.
- An exhibit's parcels are fixed when it's filed, and it has a label in each case that has one of them
  under the same petition.
- Labels are unique in a case, and are never changed or deleted. Each is the label that its exhibit
  was filed as, plain or qualified.

**Only tested**
- All of the queries, including those that find what the proved functions are given. So are the
  public's lookups, the lists of parties and the interests that a recusal cites.
- Those are compared with a plain model (src/model.tests), over generated histories of petitions,
  exhibits, positions, interests, seats, quorums, consolidations, severances, decisions,
  withdrawals and renamings. That covers each preview, case, parcel's trail and exhibit, and the searches
  by label and by name, but not times or cases' titles. Each step spells its parcels a new way.
  src/histories.tests lists the rare situations that the histories have to reach.
- That a new petition starts afresh, and that the panel and the names which are kept are those that
  their case had.
- That a renamed party keeps its positions and the interests in it, the order of a renaming's refusals,
  and that a name which an older docket's parties share stays taken until all of them have given it up.
- Which spellings are the same: parcels' keys, in the server and in SQL, on every number of up to five
  characters from a small alphabet, every pair of apostrophes, and every letter in either case, under
  the usual rules and the Turkish ones.
- That a search finds just the names that match it, with or without accents and apostrophes, on drawn
  names and on every accent.
- That an older docket's cases, parcels, parties and exhibits are still found, and that a new
  petition names just one of its two spellings of a parcel, on examples.
- That a petition records its petitioner, how labels are written and read, cases' titles, which role
  may use which route, and the limits on a case's size.
- That a clerk's write isn't done again under its key, how long a key lasts, and the exception for tokens.
- That nothing is saved with a clerk's token once the admin is told that it's revoked or replaced.
- Clerks who act at once, including two who enter different spellings, a consolidation or a decision
  that races a declaration, a position, an unseating or a higher quorum, and one that's retried after a
  crash or a lost reply. So is each kind of change that races the end of its case, and a renaming that
  races another, a new party or the end of a case.
- That no earlier token works after a restore, and no case number is handed out again, over drawn histories
  and on a backup from an earlier version (test/restore.py, which needs pg_dump and pg_restore).
- The largest case, which test/largest.py takes through the built server (it needs Python and psql).
- That the largest moves and endings take under 10 s, however old Postgres's statistics are.
  slow/moves.py takes about ten minutes, so the gate leaves it out. Run it after changing a query or
  a database rule.
