#!/usr/bin/env python3
"""Starts the built server on data from the last build in which ties went by points alone.

That build wrote old_rounds.tar.xz. It has two rounds of "From scratch" at 3 cases a day, and only
the first is closed. In each, the testers sent the cases of `tied_round` in src/report.tests.
The admin opened both, and here hands the second over.
"""
import pathlib, tarfile, tempfile
from server import hand_over, invited, serving, signed_in

# As name, place, points and cases needed. That build gave the same places and points.
STANDINGS = [
    ("Ann", 1, 65, 2), ("Bo", 1, 65, 2), ("Cy", 1, 65, 3),
    ("Di", 4, 40, 1), ("Eve", 5, 0, 0), ("Flo", 5, 0, 0),
]


def pick(rows, *fields):
    return [tuple(row[field] for field in fields) for row in rows]


def check_report(reader, number):
    assert reader.call("rounds/one", number=number)["ties"] == "shared"
    report = reader.call("report/of_round", number=number)
    assert pick(report["standings"], "name", "place", "points", "cases_needed") == STANDINGS
    assert [row["name"] for row in report["standings"] if row["is_winner"]] == ["Ann", "Bo", "Cy"]
    suite = pick(report["par_suite"], "values", "answer", "exposed")
    assert suite == [([9], "Fail", [1, 3]), ([10], "Pass", [2])]
    return report


def check_closed(numbers):
    cy = signed_in("cy")
    for number in numbers:
        mine = check_report(cy, number)["mine"]
        assert mine["rest"] == []
        assert [case["remark"] for case in mine["cases"]] == [
            {"wrong_answer": ["Fail", 2]},
            {"new_faults": [1, 3]},
            {"new_faults": [2]},
        ], mine

    past = pick(cy.call("history/past_rounds"), "winners", "my_place")
    assert past == [(["Ann", "Bo", "Cy"], 1)] * len(numbers)
    leaders = pick(cy.call("history/leaderboard"), "place", "wins")
    assert leaders == [(1, len(numbers))] * 3 + [(4, 0), (5, 0), (5, 0)]


with tempfile.TemporaryDirectory() as folder:
    with tarfile.open(pathlib.Path(__file__).with_name("old_rounds.tar.xz")) as saved:
        saved.extractall(folder)

    with serving(folder) as log:
        check_closed([1])
        admin = signed_in("admin")
        check_report(admin, 2)
        host = invited(admin, log, 1, "Hue", "host")
        hand_over(admin, 2, "Hue")
        check_report(host, 2)
        host.call("rounds/close", number=2)
        check_closed([1, 2])

    with serving(folder):
        check_closed([1, 2])
        rounds = [host.call("rounds/one", number=number) for number in (1, 2)]
        hosts = [(it["host"], it.get("opened_by")) for it in rounds]
        assert hosts == [("Admin", None), ("Hue", "Admin")]
