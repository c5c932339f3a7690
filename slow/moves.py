#!/usr/bin/env python3
"""Splits, rejoins and ends a case in which each of the most exhibits concerns each of the most parcels.

    stet build && kit/bin/with-database slow/moves.py

Postgres plans a statement from statistics that are older than the rows that a move has just written,
and a plan that compares every row with every other can take minutes. So each call has a time limit,
and it's all done again for each moment at which the statistics could have been gathered.
"""
import os
import sys
from pathlib import Path

sys.path.append(str(Path(__file__).resolve().parent.parent / "test"))
from harness import DATABASE, PROJECT, call, file_petition, look_up, psql, serving, timings

SCHEMA = f"moves_{os.getpid()}"
PARCELS, EXHIBITS = 500, 2_000
TABLES = ["docket_case", "parcel", "placement", "party_position", "exhibit", "exhibit_parcel", "exhibit_label"]
MOMENTS = ["never", "before the large case", "before it's moved", "after it's split"]
TIME_LIMIT = 10  # seconds, which is a third of what the server allows


def sever(number, parcels):
    return call(201, "POST", f"/cases/{number}/severances", {"parcels": parcels})["number"]


def consolidate(numbers):
    preview = call(200, "GET", "/consolidations/preview?" + "&".join(f"cases={number}" for number in numbers))
    joined = call(201, "POST", "/consolidations", {"cases": numbers})
    assert len(joined["parcels"]) == PARCELS
    for shown in (preview, joined):
        assert [exhibit["label"] for exhibit in shown["exhibits"]] == [f"E{n + 1}" for n in range(EXHIBITS)]
    return joined["number"]


def add_small_cases():
    call(201, "POST", "/parties", {"name": "Petitioner"})
    for seat in range(5):
        call(201, "POST", "/commissioners", {"name": f"Commissioner {seat}"})
    for n in range(300):
        number = file_petition([f"KEPT-{n}", f"SEVERED-{n}"])
        call(201, "POST", f"/cases/{number}/exhibits", {"label": "A", "title": "Deed"})
        sever(number, [f"SEVERED-{n}"])


def add_largest_case(parcels):
    number = file_petition(parcels)
    psql(f"""
        begin;
        insert into exhibit (title, filed_in, filed_as)
          select 'Survey', {number}, 'E' || n from generate_series(1, {EXHIBITS}) n;
        insert into exhibit_label select filed_in, id, filed_as from exhibit where filed_in = {number};
        insert into exhibit_parcel
          select id, parcel, round from exhibit join placement on case_number = filed_in
          where filed_in = {number};
        commit;
        """)
    return number


def read_case(number, parcel):
    for path in ["", "/exhibits/E1"]:
        look_up(f"/cases/{number}{path}")
    for path in [f"/exhibits?label=E1&case={number}", f"/parcels/{parcel}", "/cases?status=open"]:
        look_up(path)


def split_and_rejoin(analyzed_at):
    def reach(moment):
        if moment == analyzed_at:
            psql(f"analyze {', '.join(TABLES)}")

    psql("".join(f"alter table {table} set (autovacuum_enabled = false);" for table in TABLES))
    add_small_cases()
    reach("before the large case")
    parcels = [f"{n:040}" for n in range(PARCELS)]
    number = add_largest_case(parcels)
    reach("before it's moved")

    number = consolidate([number, sever(number, parcels[1:])])
    parts = [sever(number, [parcel]) for parcel in parcels[1:]]
    reach("after it's split")
    joined = consolidate([number] + parts)
    for case in (number, joined):
        read_case(case, parcels[0])
    end_and_petition_again(joined, parcels)


def end_and_petition_again(number, parcels):
    motions = [{"parcels": [parcel], "aye": [1, 2, 3, 4, 5]} for parcel in parcels]
    assert len(call(201, "POST", f"/cases/{number}/decision", {"motions": motions})["exhibits"]) == EXHIBITS
    again = add_largest_case(parcels)
    again = consolidate([again, sever(again, parcels[1:])])
    call(201, "POST", f"/cases/{again}/withdrawal", {"reason": "Sold"})
    file_petition(parcels)
    for case in (number, again):
        read_case(case, parcels[0])


def on_new_docket(steps):
    """Runs the server in a schema of its own, so the rest of the database is left as it was."""
    address = f"{DATABASE}{'&' if '?' in DATABASE else '?'}schema={SCHEMA}"
    os.environ["PGOPTIONS"] = f"-c search_path={SCHEMA} -c client_min_messages=warning"  # for psql
    psql(f"create schema {SCHEMA}")
    try:
        with open(PROJECT / "tmp/moves.log", "w") as log, serving(address, log):
            steps()
    finally:
        psql(f"drop schema {SCHEMA} cascade")


for when in MOMENTS:
    print(f"Statistics gathered {when}:", flush=True)
    on_new_docket(lambda: split_and_rejoin(when))
too_slow = [request for request, seconds in timings if seconds > TIME_LIMIT]
assert not too_slow, too_slow
