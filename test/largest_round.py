#!/usr/bin/env python3
"""Plays the largest allowed rulebook on the built server, and checks each figure independently."""
import copy, itertools, random, tempfile
from server import hand_over, invited, serving, signed_in

RANGES = [range(1, 51), range(1, 11), range(1, 11)]  # These have 5,000 combinations.
COMBINATIONS = list(itertools.product(*RANGES))
RULEBOOK = {
    "inputs": [{"name": name, "low": 1, "high": r[-1]} for name, r in zip("xyz", RANGES)],
    "rules": [
        {
            "id": i,
            "conditions": [{"low": 4 * i + 2, "high": 4 * i + 4}] + [{"low": 2, "high": 9}] * 2,
            "answer": f"Band {i}",
        }
        for i in range(12)
    ],
    "otherwise": "None",
}
PLAN = dict(title="Largest", story="", rulebook=RULEBOOK, fault_count=30, cases_per_day=10, days=14)


def answer(rulebook, values):
    for rule in rulebook["rules"]:
        pairs = zip(rule["conditions"], values)
        if all(limits.get("low", v) <= v <= limits.get("high", v) for limits, v in pairs):
            return rule["answer"]
    return rulebook["otherwise"]


def matched(rule):
    pairs = zip(rule["conditions"], RANGES)
    ends = [(it.get("low", r[0]), it.get("high", r[-1]), r) for it, r in pairs]
    return itertools.product(*([v for v in r if low <= v <= high] for low, high, r in ends))


def written_out(rulebook):
    answers = dict.fromkeys(COMBINATIONS, rulebook["otherwise"])
    for rule in reversed(rulebook["rules"]):
        answers.update(dict.fromkeys(matched(rule), rule["answer"]))
    return answers


def short_suite(copies):
    """The suite for these copies, which are by number, as NOTES.md describes it."""
    right, tables = written_out(RULEBOOK), {n: written_out(book) for n, book in copies.items()}
    exposed = {v: {n for n, table in tables.items() if table[v] != right[v]} for v in COMBINATIONS}

    def missed_by(cases):
        return set(copies).difference(*(exposed[v] for v in cases))

    suite = []
    while left := missed_by(suite):
        suite.append(min(COMBINATIONS, key=lambda v: (-len(exposed[v] & left), v)))
    for v in list(suite):
        if not missed_by(other for other in suite if other != v):
            suite.remove(v)
    return [
        dict(number=at + 1, values=list(v), answer=right[v], exposed=sorted(exposed[v]))
        for at, v in enumerate(suite)
    ]


def possible_copies():
    """In this rulebook, every slip changes some answer, and no two do so alike."""
    for row, column in itertools.product(range(12), range(3)):
        was = RULEBOOK["rules"][row]["conditions"][column]
        for slip in [{}] + [{**was, end: was[end] + step} for end in was for step in (-1, 1)]:
            altered = copy.deepcopy(RULEBOOK)
            altered["rules"][row]["conditions"][column] = slip
            yield altered


def sheet_of(plan):
    """The plan in the shape that the editor sends."""
    sheet = dict(plan)
    book = sheet.pop("rulebook")
    columns = [dict(column, id=at) for at, column in enumerate(book["inputs"])]
    rows = []
    for rule in book["rules"]:
        conditions = enumerate(rule["conditions"])
        cells = [dict(row_id=rule["id"], column_id=at, condition=it) for at, it in conditions]
        rows.append(dict(id=rule["id"], cells=cells, answer=rule["answer"]))
    return dict(sheet, grid=dict(columns=columns, rows=rows, otherwise=book["otherwise"]))


def open_round(host):
    draft_id = host.call("drafts/create", template="blank")
    blank = host.call("drafts/one", id=draft_id)["plan"]
    host.call("drafts/save", id=draft_id, change={"was": sheet_of(blank), "now": sheet_of(PLAN)})
    review = host.call("drafts/review", id=draft_id)
    assert review["possible_faults"] == 180
    assert review["suite_size"] == len(short_suite(dict(enumerate(possible_copies()))))
    return host.call("rounds/open", seen={"id": draft_id, "plan": PLAN})


def check(report, verdicts_by_name):
    copies = [shown["fault"]["altered"] for shown in report["faults"]]
    tables = {tuple(answer(book, v) for v in COMBINATIONS) for book in [RULEBOOK] + copies}
    assert len(copies) == 30 and len(tables) == 31

    caught = {name: set() for name in verdicts_by_name}
    for name, verdicts in verdicts_by_name.items():
        for verdict in verdicts:
            values, expected = verdict["values"], verdict["expected"]
            exposed = {i for i, book in enumerate(copies) if answer(book, values) != expected}
            assert verdict["exposed"] == len(exposed), verdict
            assert verdict["fresh"] == len(exposed - caught[name]), verdict
            caught[name] |= exposed

    worth = [10 + 5 * sum(i not in mine for mine in caught.values()) for i in range(30)]
    points = {name: sum(worth[i] for i in mine) for name, mine in caught.items()}
    assert {row["name"]: row["points"] for row in report["standings"]} == points

    needed = {
        name: max((verdict["number"] for verdict in verdicts if verdict["fresh"]), default=0)
        for name, verdicts in verdicts_by_name.items()
    }
    assert {row["name"]: row["cases_needed"] for row in report["standings"]} == needed

    numbered = dict(enumerate(copies, 1))
    assert report["par_suite"] == short_suite(numbered)
    me = next(row["name"] for row in report["standings"] if row["is_me"])
    missed = {number: book for number, book in numbered.items() if number - 1 not in caught[me]}
    assert report["mine"]["rest"] == short_suite(missed)


def play(log):
    admin, chance = signed_in("admin"), random.Random(1)
    number = open_round(admin)

    verdicts_by_name = {}
    for i in range(1, 5):
        tester = invited(admin, log, i, f"Tester {i}", "tester")
        verdicts_by_name[f"Tester {i}"] = [
            tester.call("cases/send", number=number, values=v, expected=answer(RULEBOOK, v))
            for v in chance.sample(COMBINATIONS, 10)
        ]

    longest_name = "\U0001F41B" * 100
    host = invited(admin, log, 5, longest_name, "host")
    before = admin.call("report/of_round", number=number)
    hand_over(admin, number, longest_name)
    assert host.call("report/of_round", number=number) == before

    host.call("rounds/close", number=number)
    report = tester.call("report/of_round", number=number)
    check(report, verdicts_by_name)

    leaders = tester.call("history/leaderboard")
    longest_reason = "\U0001F41B" * 200
    admin.call("voiding/void", number=number, reason=longest_reason)
    assert tester.call("rounds/one", number=number)["void_notice"]["reason"] == longest_reason
    assert tester.call("report/of_round", number=number) == report
    assert tester.call("history/leaderboard") == []
    admin.call("voiding/restore", number=number)
    assert len(leaders) == 4 and tester.call("history/leaderboard") == leaders


with tempfile.TemporaryDirectory() as folder, serving(folder) as log:
    play(log)
