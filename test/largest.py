#!/usr/bin/env python3
"""Takes the largest case that the quotas allow through the built server."""
import urllib.parse

from harness import call, file_petition, look_up, petition, psql, serving, timings

PARCELS, EXHIBITS, POSITIONS = 500, 2_000, 20_000
TITLE = "T" * 200


def is_too_large(method, path, body):
    return call(409, method, path, body)["code"] == "case_too_large"


def fill_cases():
    """Fills cases 1 and 2 to half of each quota. Through the API that would take minutes."""
    others = POSITIONS // PARCELS - 1
    psql(f"""
        insert into party (name, name_key)
          select rpad('party ' || n, 200, '.'), 'party ' || n from generate_series(1, {PARCELS * others}) n;
        insert into party_position (parcel, party_id, stance)
          select number, 1 + row_number() over (), 'oppose' from parcel, generate_series(1, {others});
        begin;
        insert into exhibit (title, filed_in, filed_as)
          select repeat('t', 200), filed_in, lpad(n::text, 40, '0')
          from generate_series(1, 2) filed_in, generate_series(1, {EXHIBITS // 2}) n;
        insert into exhibit_label select filed_in, id, filed_as from exhibit;
        insert into exhibit_parcel select id, number from exhibit join parcel on petition = filed_in;
        commit;
        insert into interest (commissioner, party, nature) select 1, id, 'Knows them' from party limit 5000;
        analyze party, party_position, parcel, placement, exhibit, exhibit_label, exhibit_parcel;
        """)


def largest_case():
    parcels = [f"{n:040}" for n in range(PARCELS)]
    assert is_too_large("POST", "/petitions", petition(parcels + ["EXTRA"], TITLE))
    halves = [parcels[:PARCELS // 2], parcels[PARCELS // 2:]]
    assert [file_petition(half, TITLE) for half in halves] == [1, 2]
    fill_cases()

    call(200, "GET", "/consolidations/preview?cases=1&cases=2")
    joined = call(201, "POST", "/consolidations", {"cases": [1, 2]})
    number = joined["number"]
    assert joined["parcels"] == parcels and look_up(f"/cases/{number}") == joined
    assert len({exhibit["label"] for exhibit in joined["exhibits"]}) == EXHIBITS
    assert sum(len(party["positions"]) for party in joined["parties"]) == POSITIONS
    assert len(joined["panel"]["eligible"]) == 5
    assert {gone["now_in"] for gone in look_up("/cases/1")["former_parcels"]} == {number}
    assert len(look_up(f"/exhibits?label={1:040}&case={number}")["items"]) == 2

    assert is_too_large("POST", f"/cases/{number}/exhibits", {"label": "A", "title": "One more"})
    extra_party = call(201, "POST", "/parties", {"name": "One more"})["id"]
    assert is_too_large("PUT", f"/parcels/{parcels[0]}/positions/{extra_party}", {"stance": "oppose"})
    extra = file_petition(["EXTRA"])
    assert is_too_large("POST", "/consolidations", {"cases": [number, extra]})

    severed = call(201, "POST", f"/cases/{number}/severances", {"parcels": parcels[1:]})
    assert severed["exhibits"] == joined["exhibits"]

    # These have room for another parcel, but not for its exhibit.
    call(201, "POST", f"/cases/{extra}/exhibits", {"label": "A", "title": "One more"})
    assert is_too_large("POST", "/consolidations", {"cases": [severed["number"], extra]})
    return call(201, "POST", "/consolidations", {"cases": [number, severed["number"]]})


def within_ten_seconds(path, body):
    reply = call(201, "POST", path, body)
    request, seconds = timings[-1]
    assert seconds < 10, request
    return reply


def end_and_petition_again(case):
    """Decides each parcel by a motion of its own, with a commission so large that this passes 64 KiB."""
    for seat in range(50):
        call(201, "POST", "/commissioners", {"name": f"Alternate {seat}"})
    number, parcels = case["number"], case["parcels"]
    call(200, "PATCH", "/parties/1", {"name": "P" * 200})
    case = look_up(f"/cases/{number}")
    assert case["parties"][0]["name"] == "P" * 200
    voters = [member["id"] for member in case["panel"]["eligible"]]
    motions = [{"parcels": [parcel], "no" if n % 2 else "aye": voters} for n, parcel in enumerate(parcels)]
    decided = within_ten_seconds(f"/cases/{number}/decision", {"motions": motions})
    assert [motion["outcome"] for motion in decided["motions"]] == ["approved", "denied"] * (PARCELS // 2)
    assert all(decided[field] == case[field] for field in ["parcels", "parties", "exhibits", "panel"])

    # The earlier positions and exhibits don't count toward the new case's quotas.
    again = within_ten_seconds("/petitions", petition(parcels[1:], TITLE))
    assert len(again["parties"]) == 1 and again["exhibits"] == []
    call(204, "PUT", f"/parcels/{parcels[1]}/positions/2", {"stance": "oppose"})
    call(201, "POST", f"/cases/{again['number']}/exhibits", {"label": "A", "title": "One more"})
    joined = call(201, "POST", "/consolidations", {"cases": [again["number"], file_petition(parcels[:1])]})
    within_ten_seconds(f"/cases/{joined['number']}/withdrawal", {"reason": "R" * 200})
    assert within_ten_seconds("/petitions", petition(parcels, TITLE))["parcels"] == parcels
    call(200, "PATCH", "/parties/1", {"name": "Petitioner"})
    assert look_up(f"/cases/{number}") == decided


def most_cases_at_once():
    numbers = [file_petition([f"M-{n}"], TITLE) for n in range(PARCELS)]
    assert call(201, "POST", "/consolidations", {"cases": numbers})["formed_from"] == numbers


def longest_names():
    """These take the most room once their accents are split off. Each is found among all the others."""
    for name, part in [("ᾂ" * 200, "αι" * 100), ("\U0001d160" * 200, "\U0001d160" * 200), ("İ̄ʻ" * 66, "i" * 66)]:
        call(201, "POST", "/commissioners", {"name": name})
        party = call(201, "POST", "/parties", {"name": name})
        assert look_up(f"/parties?name={urllib.parse.quote(part)}")["items"] == [party]


with serving():
    call(201, "POST", "/parties", {"name": "Petitioner"})
    for seat in range(6):
        call(201, "POST", "/commissioners", {"name": f"Commissioner {seat}"})
    end_and_petition_again(largest_case())
    most_cases_at_once()
    longest_names()
