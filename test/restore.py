#!/usr/bin/env python3
"""Backs up a docket, goes on using it and restores the backup by README.md's steps."""
import gzip
import random
import subprocess
from pathlib import Path

from harness import DATABASE, PROJECT, call, file_petition, psql, serving


def empty_database():
    """A script may not create a database, so this one stands in for a new one."""
    psql("drop owned by current_user")


def back_up(backup):
    kind = "plain" if backup.endswith(".sql") else "custom"
    subprocess.run(["pg_dump", f"--format={kind}", f"--file={backup}", DATABASE], check=True)


def is_restored(*arguments):
    return subprocess.run([PROJECT / "ops/restore", *arguments]).returncode == 0


def restore(backup, highest):
    empty_database()
    assert is_restored(backup, str(highest))


def issue_token(clerk):
    return call(201, "POST", f"/clerks/{clerk}/token")["token"]


def add_clerk(name):
    return issue_token(call(201, "POST", "/clerks", {"name": name})["id"])


def expect_lee_and_pua_restored(tokens, first_case):
    """The backup had those two clerks and case 1, and the highest number since then was 3."""
    with serving():
        for token in tokens:
            call(401, "POST", "/parties", {"name": "Pali Ranch"}, token)
        clerks = call(200, "GET", "/clerks")["items"]
        assert [(clerk["name"], clerk["has_token"]) for clerk in clerks] == [("Lee", False), ("Pua", False)]
        assert call(200, "GET", "/cases/1") == first_case
        pua = issue_token(2)
        call(201, "POST", "/parties", {"name": "Pali Ranch"}, pua)
    with serving():
        assert file_petition(["5-1"], token=pua) > 3
        call(404, "GET", "/cases/2")


def revoked_token_stays_revoked():
    with serving():
        call(201, "POST", "/parties", {"name": "Mauka Farms"})
        tokens = [add_clerk("Lee"), add_clerk("Pua")]
        first_case = call(200, "GET", f"/cases/{file_petition(['4-1'])}")
        back_up("docket.dump")
        call(204, "DELETE", "/clerks/1/token")
        assert [file_petition(["4-2"]), file_petition(["4-3"])] == [2, 3]
    restore("docket.dump", 3)
    expect_lee_and_pua_restored(tokens, first_case)


def earlier_version_is_restored():
    """The backup is pg_dump's, of the build at 1636554, with the hashes of tokens that are easier to read."""
    Path("earlier.sql").write_bytes(gzip.decompress((PROJECT / "test/earlier_backup.sql.gz").read_bytes()))
    restore("earlier.sql", 3)
    support = {"parcel": "4-1", "stance": "support", "is_petitioner": True}
    expect_lee_and_pua_restored(["token-of-Lee", "token-of-Pua"], {
        "number": 1, "title": "To urban", "origin": "petition", "opened_at": "2027-01-09T12:59:19.451848Z",
        "status": "open", "formed_from": [], "consolidated_into": None, "parcels": ["4-1"], "former_parcels": [],
        "parties": [{"id": 1, "name": "Işık", "positions": [support]}], "exhibits": [], "former_exhibits": [],
        "panel": {"quorum": 5, "has_quorum": False, "eligible": [], "recused": []},
        "ended_at": None, "motions": None, "reason": None,
    })


def read_docket():
    cases = [call(200, "GET", f"/cases/{case['number']}") for case in call(200, "GET", "/cases?limit=100")["items"]]
    return cases, call(200, "GET", "/parties"), call(200, "GET", "/commissioners")


def open_cases(rng):
    """Opens a case in each of the three ways, and returns their numbers."""
    parcels = [f"P{rng.getrandbits(60)}" for _ in range(2)]
    filed = file_petition(parcels)
    severed = call(201, "POST", f"/cases/{filed}/severances", {"parcels": parcels[:1]})["number"]
    return [filed, severed, call(201, "POST", "/consolidations", {"cases": [filed, severed]})["number"]]


def nothing_comes_back(seed):
    """However often the docket goes back, and to whichever backup, no token returns and no number does."""
    rng, tokens, numbers, backups = random.Random(seed), [], [0], {}

    def note_backup():
        backup = f"{seed}-{len(backups)}.{rng.choice(['sql', 'dump'])}"
        back_up(backup)
        backups[backup] = read_docket()

    def work():
        for _ in range(8):
            clerk = rng.choice(call(200, "GET", "/clerks")["items"])["id"]
            rng.choice([
                lambda: tokens.append(add_clerk("Another")),
                lambda: tokens.append(issue_token(clerk)),
                lambda: call(204, "DELETE", f"/clerks/{clerk}/token"),
                lambda: numbers.extend(open_cases(rng)),
                note_backup,
            ])()
        numbers.extend(open_cases(rng))
        assert numbers == sorted(set(numbers)), (seed, numbers)

    empty_database()
    with serving():
        call(201, "POST", "/parties", {"name": "Mauka Farms"})
        call(201, "POST", "/commissioners", {"name": "Ana"})
        call(204, "PUT", "/quorum", {"quorum": 1})
        tokens.append(add_clerk("Lee"))
        note_backup()
        work()
    for _ in range(4):
        backup = rng.choice(list(backups))
        restore(backup, numbers[-1])
        with serving():
            assert read_docket() == backups[backup], seed
            assert not any(clerk["has_token"] for clerk in call(200, "GET", "/clerks")["items"]), seed
            for token in tokens:
                call(401, "POST", "/parties", {"name": "Pali Ranch"}, token)
            work()

    # If the number that's given is too low, new cases still come after the backup's own.
    back_up("last.dump")
    restore("last.dump", 0)
    with serving():
        assert file_petition(["5-1"]) > numbers[-1], seed


def mistakes_change_nothing():
    empty_database()
    with serving():
        lee = add_clerk("Lee")
        for backup in ["whole.sql", "whole.dump"]:
            back_up(backup)
            whole = Path(backup).read_bytes()
            Path(backup.replace("whole", "cut")).write_bytes(whole[:whole.rindex(b"CREATE TRIGGER")])
            assert not is_restored(backup, "3")  # This database isn't empty.
        call(201, "POST", "/parties", {"name": "Pali Ranch"}, lee)

    empty_database()
    Path("failing.sql").write_bytes(Path("whole.sql").read_bytes() + b"select 1 / 0;\n")
    bad_backups = [[backup, "3"] for backup in ["cut.sql", "cut.dump", "failing.sql", "missing.dump"]]
    bad_numbers = [["whole.dump", number] for number in ["", "-1", "three", "9" * 20]]
    for arguments in [["whole.dump"]] + bad_backups + bad_numbers:
        assert not is_restored(*arguments), arguments
        assert psql("select to_regclass('clerk') is null") == "t", arguments


revoked_token_stays_revoked()
earlier_version_is_restored()
mistakes_change_nothing()
for seed in range(3):
    nothing_comes_back(seed)
