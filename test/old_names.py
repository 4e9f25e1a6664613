#!/usr/bin/env python3
"""Starts the built server on data from the last build in which U+FFFC made a different name.

That build wrote old_names.tar.xz. The admin has a draft and two rounds of "From scratch". Round 1
is closed, and its only case is Bo's 12 "Pass". Round 2 is open, and like the draft it has TWIN_PASS
as its last line. In it, Hue sent 9 TWIN_PASS, her twin 5 TWIN_PASS, and Bo 5 "Pass" and 10 "Pass".
Its days are up by now, so src/cases.tests has the test that such a round still takes cases.
"""
import pathlib, tarfile, tempfile, urllib.error
from server import serving, signed_in

TWIN_HUE, TWIN_PASS, BO = "Hue\ufffc", "Pass\ufffc", "Bo\u202e"


def rename(person, name):
    """Returns whether the name was accepted."""
    try:
        person.call("account/rename", name={"was": person.call("account/me")["name"], "now": name})
    except urllib.error.HTTPError as refusal:
        assert "That name is taken." in refusal.read().decode()
        return False
    return True


with tempfile.TemporaryDirectory() as folder:
    with tarfile.open(pathlib.Path(__file__).with_name("old_names.tar.xz")) as saved:
        saved.extractall(folder)

    with serving(folder):
        admin, hue, twin, bo = map(signed_in, ["admin", "invited1", "invited2", "invited3"])
        assert [it.call("account/me")["name"] for it in (hue, twin, bo)] == ["Hue", TWIN_HUE, BO]
        assert rename(hue, "Hue") and rename(twin, TWIN_HUE)
        assert not rename(twin, "Hue\u2800") and not rename(bo, "Hue\ufff9")

        [draft] = admin.call("drafts/mine")
        assert draft["plan"]["rulebook"]["otherwise"] == TWIN_PASS
        [problem] = admin.call("drafts/review", id=draft["id"])["problems"]
        assert problem.startswith("The answer “Pass” is written in two ways.")

        [case] = hue.call("report/of_round", number=1)["cases"]
        assert (case["tester"], case["values"]) == ("Bo", [12])

        # That build gave the same places and points.
        admin.call("rounds/close", number=2)
        standings = hue.call("report/of_round", number=2)["standings"]
        scores = [(row["name"], row["place"], row["points"]) for row in standings]
        assert scores == [("Hue", 1, 35), ("Bo", 2, 20), (TWIN_HUE, 3, 15)], scores
