#!/usr/bin/env python3
"""Has clerks race each other on the built server.

The docket is large, since Postgres only reads by an index, and notices fewer conflicts, once there are many rows.
"""
from concurrent.futures import ThreadPoolExecutor

from harness import call, file_petition, petition, psql, send, serving


def fill_docket():
    """Commissioners 2 to 6 are eligible for every case, and are a quorum."""
    call(201, "POST", "/parties", {"name": "Petitioner"})
    for seat in range(6):
        call(201, "POST", "/commissioners", {"name": f"Commissioner {seat}"})
    number = file_petition([f"FIRST-{n}" for n in range(500)])
    for n in range(20):
        call(201, "POST", f"/cases/{number}/exhibits", {"label": f"E{n}", "title": "Survey"})
    psql("""
        insert into party (name, name_key) select 'party ' || n, 'party ' || n from generate_series(1, 19500) n;
        insert into party_position (parcel, party_id, stance)
          select number, 1 + row_number() over (), 'oppose' from parcel, generate_series(1, 39);
        insert into interest (commissioner, party, nature) select 1, id, 'Knows them' from party limit 5000;
        analyze party, party_position, parcel, placement, exhibit, exhibit_label, exhibit_parcel;
        """)
    for n in range(500):
        file_petition([f"M-{n}"])


def clerks_race():
    """Each clerk tries to join a case with the next, around a ring."""
    ring = [file_petition([f"R-{n}"]) for n in range(16)]
    pairs = [[ring[n - 1], ring[n]] for n in range(len(ring))]
    with ThreadPoolExecutor(len(pairs)) as clerks:
        replies = list(clerks.map(lambda pair: send("POST", "/consolidations", {"cases": pair}), pairs))

    assert all(status == 201 or reply.get("code") == "case_closed" for status, reply in replies), replies
    joined = [number for status, reply in replies if status == 201 for number in reply["formed_from"]]
    assert len(joined) == len(set(joined)) and all(a in joined or b in joined for a, b in pairs)


def petitioners_race():
    """Clerks petition for one parcel at once, when there are enough for Postgres to use its indexes."""
    for batch in range(10):
        file_petition([f"BULK-{batch}-{n}" for n in range(500)])
    for n in range(40):
        spellings = [f"S-{n}", f"s.0{n}" if n % 2 else f"S-{n}"] * 2
        with ThreadPoolExecutor(len(spellings)) as clerks:
            replies = list(clerks.map(lambda one: send("POST", "/petitions", petition([one])), spellings))
        assert sorted(reply.get("code", str(status)) for status, reply in replies) == ["201"] + ["parcel_taken"] * 3, replies


def endings_race():
    """Clerks end one case at once, and then petition for its land at once."""
    decision = {"motions": [{"aye": [2, 3, 4, 5, 6]}]}
    for n in range(20):
        number = file_petition([f"E-{n}"])
        endings = [(f"/cases/{number}/decision", decision), (f"/cases/{number}/withdrawal", {"reason": "Sold"})] * 2
        petitions = [("/petitions", petition([spelling])) for spelling in [f"E-{n}", f"e.0{n}"] * 2]
        for requests, code in [(endings, "case_closed"), (petitions, "parcel_taken")]:
            with ThreadPoolExecutor(len(requests)) as clerks:
                replies = list(clerks.map(lambda request: send("POST", *request), requests))
            assert sorted(reply.get("code", str(status)) for status, reply in replies) == ["201"] + [code] * 3, replies


def names_race():
    """Clerks give one name to two parties and to two new ones at once, among many others."""
    for n in range(40):
        paths = [("PATCH", f"/parties/{2 * n + 2}"), ("PATCH", f"/parties/{2 * n + 3}")] + [("POST", "/parties")] * 2
        spellings = [f"Pali's {n}", f"PALİ’S {n}", f"palı's  {n}", f"Paliʻs {n}"]
        with ThreadPoolExecutor(len(paths)) as clerks:
            replies = list(clerks.map(lambda path, name: send(*path, {"name": name}), paths, spellings))
        assert [reply.get("code") for status, reply in replies if status >= 300] == ["name_taken"] * 3, replies


with serving():
    fill_docket()
    clerks_race()
    petitioners_race()
    endings_race()
    names_race()
