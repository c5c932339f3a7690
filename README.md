# Land use docket

This service keeps the docket of a commission that hears petitions to reclassify land. It's an HTTP API,
and its data is in Postgres. A clerk can consolidate several petitions so that they're heard together, or
sever parcels for a hearing of their own. The service then rebuilds each case's parties, positions and
exhibits, and works out which commissioners must step aside. A case ends when it's decided or withdrawn,
and its land may then be petitioned for again. Anyone can look up a former case number or exhibit label.

These words have a fixed meaning here:
- A **case** has a number and some parcels of land. A petition, a consolidation or a severance opens one.
- A **party** is a person or a firm. Its **position** on a parcel is support, opposition or neutrality.
- An **exhibit** is a record of a document about some of a case's parcels. It has a **label**, such as `A`.
- A case's **panel** lists the sitting commissioners who are **eligible** to decide it, and those who are
  **recused**, which means that they step aside because they have declared an interest in it.
- The **quorum** is the number of eligible commissioners that it takes to decide a case.
- A **stay** is the time that one parcel spends in one case.
- An **older docket** is a database that an earlier version of this service wrote. See [Upgrading](#upgrading).

SPEC.md is the owner's brief. NOTES.md has the rules that must always hold, and the finer ones that this
page leaves out.

## A first run
You need Stet, Postgres 14 or later, curl 7.82 or later and openssl. **The example needs an empty docket,**
because it counts on ids and case numbers that start at 1. So leave DATABASE_URL unset, and run these
commands in the project's folder. They build the server, start it on a new database and wait until it's ready.

```sh
stet build
export ADMIN_TOKEN=$(openssl rand -hex 16)
DATA=$(mktemp -d) kit/bin/with-database tmp/main > tmp/server.log 2>&1 &
curl -s --retry 60 --retry-delay 1 --retry-connrefused 127.0.0.1:8080/healthz
```

In the same shell, seat three commissioners and file two petitions. Each case gets an exhibit `A`, and Ana
declares an interest in the second case's land.

```sh
send() { curl -s -X "$1" "127.0.0.1:8080$2" --json "$3" -H "Authorization: Bearer $ADMIN_TOKEN"; echo; }
look_up() { curl -s "127.0.0.1:8080$1"; echo; }
send PUT /quorum '{"quorum": 2}'
for name in Ana Ben Cy; do send POST /commissioners "{\"name\": \"$name\"}"; done
send POST /parties '{"name": "Mauka Farms"}'
send POST /parties '{"name": "Makai Homes"}'
send POST /petitions '{"title": "Upper fields", "petitioner": 1, "parcels": ["4-1", "4-2"]}'
send POST /petitions '{"title": "Shore lots", "petitioner": 2, "parcels": ["4-3"]}'
send PUT /parcels/4-2/positions/2 '{"stance": "oppose"}'
send POST /cases/1/exhibits '{"label": "A", "title": "Soil survey"}'
send POST /cases/2/exhibits '{"label": "A", "title": "Traffic study"}'
send POST /commissioners/1/interests '{"parcel": "4-3", "nature": "Holds a lease"}'
```

Now consolidate the two cases.

```sh
send POST /consolidations '{"cases": [1, 2]}'
```

The answer is the new case, which is laid out here for reading. Each position has stayed with its parcel, the
two exhibits have new labels, and Ana steps aside. With a quorum of 3, the answer would have been a 409 with
the code `no_quorum`.

```json
{
  "number": 3, "title": "Consolidation of cases 1, 2", "origin": "consolidation",
  "opened_at": "2027-01-09T14:30:00.123456Z", "status": "open",
  "formed_from": [1, 2], "consolidated_into": null,
  "parcels": ["4-1", "4-2", "4-3"], "former_parcels": [],
  "parties": [
    {"id": 1, "name": "Mauka Farms", "positions": [
      {"parcel": "4-1", "stance": "support", "is_petitioner": true},
      {"parcel": "4-2", "stance": "support", "is_petitioner": true}]},
    {"id": 2, "name": "Makai Homes", "positions": [
      {"parcel": "4-2", "stance": "oppose", "is_petitioner": false},
      {"parcel": "4-3", "stance": "support", "is_petitioner": true}]}],
  "exhibits": [
    {"id": 1, "label": "A@1", "title": "Soil survey"},
    {"id": 2, "label": "A@2", "title": "Traffic study"}],
  "former_exhibits": [],
  "panel": {
    "quorum": 2, "has_quorum": true,
    "eligible": [{"id": 2, "name": "Ben"}, {"id": 3, "name": "Cy"}],
    "recused": [{
      "commissioner": {"id": 1, "name": "Ana"},
      "interests": [{"id": 1, "commissioner": 1, "parcel": "4-3"}]}]},
  "ended_at": null, "motions": null, "reason": null
}
```

Next, sever `4-2` into case 4. Anyone can still look up case 1, which shows that `4-1` is now in case 3 and
`4-2` in case 4. Case 2's former label `A` still finds the traffic study.

```sh
send POST /cases/3/severances '{"parcels": ["4-2"]}'
look_up /cases/1
look_up /cases/2/exhibits/A
```

Finally, decide case 3. The vote is a tie, so its parcels are denied. A new petition then brings `4-1` back
as case 5, and the parcel's record shows both. The last command stops the server.

```sh
send POST /cases/3/decision '{"motions": [{"aye": [2], "no": [3]}]}'
send POST /petitions '{"title": "Second try", "petitioner": 2, "parcels": ["4-1"]}'
look_up /parcels/4-1
kill $!
```

## Routes
The whole docket is public, including parties' names and declared interests. A clerk or the admin signs in by
sending a bearer token, as in the example.

| Anyone | |
|-|-|
| `GET /cases?status=` | The cases, or just those that are `open`, `consolidated`, `decided` or `withdrawn` |
| `GET /cases/:number` | Its `parcels`, `parties`, `exhibits` and `panel` of commissioners. Each of its `former_parcels` has the case that it `went_to`, and the one that the same petition is `now_in`, or ended in. An ended case has `ended_at`, and its `motions` or its `reason` |
| `GET /parcels/:parcel` | The `trail` of every case that a parcel has been in, the open one that it's `now_in` or null, and its `outcomes` |
| `GET /cases/:number/exhibits/:label`, `GET /exhibits/:id` | An exhibit, with its parcels and every label that it has had |
| `GET /exhibits?label=&case=` | The exhibits that ever had a label. `case` keeps those that are or were in that case |
| `GET /parties?name=` | The parties, or those with that in their name, with or without its accents and apostrophes |
| `GET /quorum`, `GET /commissioners`, `GET /commissioners/:id/interests` | The commission |

| A clerk, or the admin | Body |
|-|-|
| `POST /parties` | `name` |
| `PATCH /parties/:id` | `name`. A case that has already ended keeps the name that the party then had |
| `POST /petitions` | `title`, `petitioner` (a party's id), `parcels` |
| `PUT` or `DELETE /parcels/:parcel/positions/:party` | `stance`: `support`, `oppose` or `neutral` |
| `POST /cases/:number/exhibits` | `label`, `title`, and `parcels` unless it concerns them all |
| `POST /commissioners/:id/interests` | `nature`, and either `parcel` or `party` |
| `DELETE /commissioners/:id/interests/:id` | |
| `GET /consolidations/preview?cases=1&cases=2` | None. It shows the parties, labels and panel that would result |
| `POST /consolidations` | `cases`, and an optional `title` |
| `POST /cases/:number/severances` | `parcels`, and an optional `title` |
| `POST /cases/:number/decision` | `motions`, each with `parcels`, and commissioners' ids in `aye`, `no` and `abstain`. A lone motion may omit `parcels` |
| `POST /cases/:number/withdrawal` | `reason` |

| The admin | Body |
|-|-|
| `PUT /quorum` | `quorum` |
| `POST /commissioners` | `name` |
| `PATCH /commissioners/:id` | `is_sitting` |
| `GET` or `POST /clerks` | `name` |
| `POST` or `DELETE /clerks/:id/token` | None. It issues or revokes the clerk's bearer token |

### Errors
An error has a sentence in `error`. If the docket refused the request, it also has one of these in `code`.
The status is 422 for `unknown_party`, and 409 for the others.

| Code | What it means |
|-|-|
| `no_quorum` | Too few eligible commissioners would remain after a consolidation, or were present for a motion |
| `not_eligible` | A motion lists someone who isn't eligible to decide the case |
| `parcels_left` | One of the case's parcels is in no motion |
| `case_closed` | The case has been consolidated, decided or withdrawn |
| `case_too_large` | The case would pass one of the limits below |
| `parcel_taken` | A petition names a parcel that's already in an open case |
| `not_in_case` | The request names a parcel that isn't in the case |
| `nothing_left` | A severance would take all of the case's parcels |
| `label_taken` | The case has already given out that label |
| `name_taken` | Another party, or another commissioner, has that name |
| `is_petitioner` | A petitioner tried to give up their support for their own petition |
| `unknown_party` | The body has an id that isn't a party's |
| `key_reused` | The caller has already used that `Idempotency-Key` for a different request |
| `already_done` | The write was saved, but its answer can't be shown, as when the clerk's token has just been revoked. Don't send it again |

### Limits
- A case holds at most 500 parcels, 2,000 exhibits and 20,000 positions. The exhibits that have left it with a
  severed parcel still count.
- A list comes in pages of 100 `items`, or 20 for `GET /exhibits`. Pass `limit` for a smaller page. If there
  are more, the page has a `next`, which you pass as `after`.
- A request's body may be up to 64 KiB, and a decision's up to 1 MiB. A larger one gets 413.
- A name, a search, a title, a nature or a reason is one line of 1 to 200 characters. Direction marks, such
  as U+200E, and control characters, such as a tab, aren't allowed, and get a 400 that says so. They can't be
  seen, and often come with pasted text, so type it again.

### Sending a write again
A write that the same caller sends again with the same `Idempotency-Key` header isn't done twice. A key
lasts for 24 hours from its first use, and after that a repeat is a new request. **The exception is
`POST /clerks/:id/token`,** which ignores the key, since a token that was lost on the way has to be
replaced. Each repeat issues a new token, and the one before it stops working.

## Spellings
Every route takes any spelling of a parcel. Two numbers are the same parcel if they differ only in case,
in leading zeros in any run of digits, or in which of hyphen, period and colon stands in a place, as
`4-8-003:034` and `04.8.3.34` do. **Any other difference makes another parcel,** and nothing warns of it:
`4-1` isn't `41`, `4-10` or `4-1-0`, and an interest in one doesn't cover the others.

A party is known by its name, so the clerk tells two John Smiths apart by adding to it, as in
`John Smith (Hilo)`. Parties' and commissioners' names are compared without regard to case, the amount of
space, invisible characters, how an accent was typed, or which of U+0027, U+0060, U+2018, U+2019, U+02BB
and U+02BC is the apostrophe. A name doesn't say what language it's in, so `I`, `i`, `İ` (U+0130, however it
was typed) and `ı` (U+0131) are one letter, and `KILIÇ` is `Kılıç`. **Any other difference makes another
party** or commissioner: `ONeil`, `O Neil` and `O´Neil` (U+00B4) aren't `O'Neil`, and `Ípek` isn't `İpek`.

The search for parties ignores the same differences. It also finds each name that matches once accents and
those six apostrophes are left out of both, so `Kaneohe` finds `Kāneʻohe Ranch`. A search that has nothing
else in it, such as `'`, is matched with them left in. `Kaneohe Ranch` is still another name, and may be
entered, so search first.

An accent is any of Unicode's combining marks from U+0300 to U+036F, whether it's typed separately or is
part of a letter that Unicode splits, as in `ā`, `é`, `ñ`, `ç`, `ệ` and `й`. The exception is the Greek iota
subscript (U+0345), which counts as the letter `ι`. Letters such as `ø`, `ł` and `đ` don't split, so they
have to match, as do the marks of other scripts, such as Arabic, Hindi and Japanese.

## What it doesn't do
- Apart from a party's name, correcting a mistake isn't offered yet, even in a decision. Two parties
  can't be merged.
- It has no rate limits. They belong in front of the service.
- `/healthz` says only that the server is running, and not that the database is.

## Running it in production
Build the server with `stet release`, and give it these settings. It listens on HOST and PORT, which are
127.0.0.1 and 8080 by default.
- DATABASE_URL is the address of its database. The server creates its own tables.
- ADMIN_TOKEN is the admin's bearer token. The server won't start unless it has at least 16 bytes.
- HOSTS lists the names that the server answers to.

### Upgrading
1. Stop every copy of the older build, since an upgrade may rewrite the table of parties.
2. Start the new build, which upgrades the database before it serves. Every token still works. The older
   build won't start again on a database whose rules it wouldn't keep.
3. Look through `GET /commissioners` for anyone who is listed twice, as described below.

Earlier versions compared spellings less carefully, so an older docket may hold two spellings that now count
as the same. An upgrade leaves them separate.
- **Two such parcels** are each named by their exact spelling, so a list may name both. A third spelling
  finds neither and can't be petitioned for. A new petition may name just one of the two, once neither is in
  an open case. An interest in any spelling covers both.
- **Two such parties** are both found by a search, but an interest in one doesn't cover the other, so declare
  it in each. Either party may take a free name, and the one that they shared stays taken while the other
  has it.
- **One commissioner may be there twice,** as `Yıldız` and `YILDIZ`, or `O'Hara` and `O’Hara`. Both then
  count toward the quorum, and an interest of one doesn't recuse the other. Unseat one, by
  `PATCH /commissioners/:id` with `{"is_sitting": false}`, and declare that one's interests again for the
  one who remains.

An interest that was declared under another spelling of a parcel counts from the upgrade on. A consolidation
that was made before then still stands, even if that leaves it without a quorum.

### Backing up and restoring
This backs up the docket, even while the server is running:

    pg_dump --format=custom --file=docket.dump "$DATABASE_URL"

**Restore only by these steps,** which also work on an earlier version's backup, and on one that's plain SQL.
Any other way revives the tokens that were revoked since the backup, and hands out case numbers again.

1. Stop every copy of the server.
2. Find the highest case number that was handed out, including by a consolidation or a severance. If the old
   database can still be read, `select last_value from docket_case_number_seq` gives a safe one. If in
   doubt, go higher, since gaps do no harm.
3. Create an empty database that the server's role owns, as in
   `createdb --owner=ROLE --encoding=UTF8 --template=template0 restored`, and set DATABASE_URL to it.
4. Restore the backup, with that number in place of 3. If this fails, nothing was restored.

       ops/restore docket.dump 3

5. Start the server on that database. It upgrades an earlier version's docket as usual.
6. Every clerk is now without a token. The admin issues a new one, by `POST /clerks/:id/token`, to each who
   should still have one. ADMIN_TOKEN isn't in a backup, so keep the current one.

New cases come after both that number and the backup's own, and a case that was opened since the backup gets
404. All other changes since then are lost too, so enter them again, starting with interests and seats. The
ids of lost parties, exhibits, commissioners, interests and clerks may be given to new ones. An ordinary
restart keeps every token.

When you back up or restore, leave any option that psql doesn't know out of DATABASE_URL.
In place of `schema=NAME`, set `PGOPTIONS='-c search_path=NAME'`.

## How the rules are checked
`stet prove --thorough` checks the proofs, and `stet test --thorough --scripts` runs the tests. A change has
to pass both. The scripts need Python, psql, pg_dump and pg_restore.

### Proved
A proof doesn't see what a SQL statement does. So each of these is about the rows that the server has
read. Finding those rows, and saving and showing the answers, aren't proved.
- A sitting commissioner steps aside exactly when they have an interest in one of a case's parcels or
  parties. The case has a quorum exactly when enough remain (src/recusal.stet and src/commission.stet).
  Telling which spellings are the same parcel is only tested.
- Of the parcels that a number could mean, it names the one that's spelled exactly that way. Failing
  that, it names one only if there's no other (src/docket.stet).
- Cases are only consolidated if enough eligible commissioners remain for all of their parcels together
  (src/regrouping.stet).
- A motion's votes count as an approval exactly when more than half of those present say aye. Those who
  abstain are present (src/voting.stet). That the motions which are recorded have the parcels and votes
  that the clerk sent, and the outcome of that count, isn't proved.
- A decision is only recorded if every parcel of its case is in a motion, and each motion lists at least
  a quorum of commissioners, all eligible for the whole case. Motions that meet those terms always pass
  that check (src/voting.stet and src/decisions.stet). The separate checks for a parcel or a commissioner
  that's named twice, and for a parcel from another case, are only tested. So is the order of the refusals.
- Each exhibit gets a label in a new case. It's the plain one, such as `A`, if the exhibit comes with that
  and no other does. Otherwise it has the number of the case where it was filed, as in `A@12`. No two
  exhibits share a label, and none gets a label that another came with (src/labels.stet).
- Every route that writes is closed to callers who aren't signed in (src/main.stet). Checking a token,
  and whether its holder may use that route, is only tested.

### Checked on every consolidation, severance and preview
- The exhibits' stored labels make sense. Each exhibit was filed under one label in one case, and no other
  was filed there under that label. Any number after an `@` is that case's. If not, the request fails with
  500 and changes nothing. The check is proved to pass all such labels, and no others (src/labels.stet).

### Checked by the database at every commit
The tables and their constraints are in src/database/tables.sql, and the other rules are in
src/database/rules.stet. A rule that was added to a database in use covers its writes from then on.
- A parcel is in exactly one open case until its case ends, and is never in two. Its stay in a case is
  never changed or erased once it has left or has an outcome. A write by hand could still add a stay
  that never happened.
- A new parcel, party or commissioner isn't another spelling of one that's there, and nor is a party's new
  name. A write by hand could still add one, by setting the `twin` column that keeps an older docket's
  spellings apart, or by renaming the first of two such parties.
- A case only gets parcels as it opens, and only a consolidation gets them from several cases.
- A consolidation has a quorum, which is worked out a second time, in SQL, for any spelling of its
  parcels. This is also what stops one that loses its quorum while it's under way.
- Each motion has a quorum of different commissioners, who are all eligible, and the outcome that its
  votes give. That's worked out a second time, in SQL, which also stops a decision that loses a voter
  or its quorum while it's under way.
- A case ends once, and whole, with a name kept for each of its parties. After that its motions, outcomes,
  panel, positions and those names can't be changed, and no exhibit can be filed in it. A write by hand
  could still change a title that it shows.
- A position can't be moved to another parcel, petition or party. Each petition for a parcel has at most
  one petitioner, whose support can't be changed or deleted.
- A declared interest can be withdrawn, but not deleted, changed or revived.
- An exhibit's parcels are fixed when it's filed, and it has a label in each case that has one of them
  under the same petition.
- Labels are unique in a case, and are never changed or deleted. Each is the label that its exhibit
  was filed as, plain or qualified.

### Only tested
All of the queries are only tested, including those that find what the proved functions are given. So is
everything else below. Each subject's tests are in a file of src/scenes/, unless another is named.

- **The docket as a whole.** The server is compared with a plain model (src/model.tests), over generated
  histories of petitions, exhibits, positions, interests, seats, quorums, consolidations, severances,
  decisions, withdrawals and renamings. Each step spells its parcels a new way, and src/histories.tests lists
  the rare situations that the histories have to reach. That covers each preview, case, parcel's trail and
  exhibit, the lists of parties, the interests that a recusal cites, and the searches by label and by name.
  It doesn't cover times or cases' titles.
- **Cases.** Tests show that a petition records its petitioner, that a new petition starts afresh, and that an
  ended case keeps the panel and the names that it had. They also cover cases' titles, and how labels are
  written and read.
- **Spellings.** Parcels' keys are tried, in the server and in SQL, on every number of up to five characters
  from a small alphabet. Names are tried with every pair of apostrophes, and with every letter in either
  case, under the usual rules and the Turkish ones. The search is tried on drawn names and on every accent.
- **Renaming.** Tests show that a renamed party keeps its positions and the interests in it, and that a
  renaming's refusals come in the right order.
- **Access.** Tests show which role may use which route, and that nothing is saved with a clerk's token once
  the admin is told that it's revoked or replaced.
- **Repeats.** Tests show that a clerk's write isn't done again under its key, how long a key lasts, and the
  exception for tokens. A consolidation and a decision are also retried after a crash or a lost reply.
- **Clerks who act at once.** Two clerks enter different spellings. A consolidation or a decision races a
  declaration, a position, an unseating or a higher quorum. Each kind of change races the end of its case, and
  a renaming races another, a new party or the end of a case. test/races.py runs four races on the built server.
- **Upgrades.** A few examples show that an older docket's cases, parcels, parties and exhibits are still
  found, that a new petition names just one of its two spellings of a parcel, and that a name which its
  parties share stays taken until all of them have given it up.
- **Restores.** test/restore.py shows that no earlier token works after a restore, and that no case number is
  handed out again. It tries drawn histories, and a backup from an earlier version.
- **Limits and speed.** Tests cover the limits on a body and on a case, and test/largest.py takes the largest
  case through the built server. slow/moves.py checks that the largest moves and endings take under 10 s,
  however old Postgres's statistics are. It takes about ten minutes, so `stet test` leaves it out. Run it
  after changing a query or a database rule.
