#!/usr/bin/env python3
"""Plays the largest allowed rulebook on the built server, and checks each figure independently."""
import itertools, json, os, random, re, subprocess, tempfile, time, urllib.request, uuid

PASSWORD = "a-password-for-this-script"
RANGES = [range(1, 51), range(1, 11), range(1, 11)]  # These have 5,000 combinations.
COMBINATIONS = list(itertools.product(*RANGES))
RULEBOOK = {
    "inputs": [{"name": name, "low": 1, "high": r[-1]} for name, r in zip("xyz", RANGES)],
    "rules": [
        {
            "id": i,
            "conditions": [{"low": 4 * i + 2, "high": 4 * i + 4}] + [{"low": 2, "high": 9}] * 2,
            "answer": f"Band {i}",
        }
        for i in range(12)
    ],
    "otherwise": "None",
}
PLAN = dict(title="Largest", story="", rulebook=RULEBOOK, fault_count=30, cases_per_day=10, days=14)


class Client:
    cookie = ""

    def call(self, path, **arguments):
        headers = {
            "Content-Type": "application/json",
            "Idempotency-Key": str(uuid.uuid4()),
            "Cookie": self.cookie,
        }
        url = f"{os.environ['URL']}/_calls/{path}"
        request = urllib.request.Request(url, json.dumps(arguments).encode(), headers)
        with urllib.request.urlopen(request, timeout=20) as reply:
            self.cookie = reply.headers.get("Set-Cookie", self.cookie).split(";")[0]
            return json.load(reply)


def answer(rulebook, values):
    for rule in rulebook["rules"]:
        pairs = zip(rule["conditions"], values)
        if all(limits.get("low", v) <= v <= limits.get("high", v) for limits, v in pairs):
            return rule["answer"]
    return rulebook["otherwise"]


def wait_for(log, pattern, count=1):
    """Returns the last match, once the server's log has `count` of them."""
    for _ in range(600):
        with open(log) as lines:
            found = re.findall(pattern, lines.read())
        if len(found) >= count:
            return found[-1]
        time.sleep(0.05)
    raise AssertionError(f"the server never logged {pattern}")


def invite(admin, log, number):
    tester, email = Client(), f"tester{number}@example.com"
    admin.call("people/invite", name=f"Tester {number}", email=email, role="tester")
    code = wait_for(log, r"/reset#([\w.-]+)", count=number)
    tester.call("reset/set_password", code=code, password=PASSWORD)
    tester.call("account/sign_in", email=email, password=PASSWORD)
    return tester


def sheet_of(plan):
    """The plan in the shape that the editor sends."""
    sheet = dict(plan)
    book = sheet.pop("rulebook")
    columns = [dict(column, id=at) for at, column in enumerate(book["inputs"])]
    rows = []
    for rule in book["rules"]:
        conditions = enumerate(rule["conditions"])
        cells = [dict(row_id=rule["id"], column_id=at, condition=it) for at, it in conditions]
        rows.append(dict(id=rule["id"], cells=cells, answer=rule["answer"]))
    return dict(sheet, grid=dict(columns=columns, rows=rows, otherwise=book["otherwise"]))


def open_round(host):
    draft_id = host.call("drafts/create", template="blank")
    blank = host.call("drafts/one", id=draft_id)["plan"]
    host.call("drafts/save", id=draft_id, change={"was": sheet_of(blank), "now": sheet_of(PLAN)})
    return host.call("rounds/open", seen={"id": draft_id, "plan": PLAN})


def check(report, verdicts_by_name):
    copies = [shown["fault"]["altered"] for shown in report["faults"]]
    tables = {tuple(answer(book, v) for v in COMBINATIONS) for book in [RULEBOOK] + copies}
    assert len(copies) == 30 and len(tables) == 31

    caught = {name: set() for name in verdicts_by_name}
    for name, verdicts in verdicts_by_name.items():
        for verdict in verdicts:
            values, expected = verdict["values"], verdict["expected"]
            exposed = {i for i, book in enumerate(copies) if answer(book, values) != expected}
            assert verdict["exposed"] == len(exposed), verdict
            assert verdict["fresh"] == len(exposed - caught[name]), verdict
            caught[name] |= exposed

    worth = [10 + 5 * sum(i not in mine for mine in caught.values()) for i in range(30)]
    points = {name: sum(worth[i] for i in mine) for name, mine in caught.items()}
    assert {row["name"]: row["points"] for row in report["standings"]} == points


def play(log):
    wait_for(log, r"ready \d+")
    admin, chance = Client(), random.Random(1)
    admin.call("account/sign_in", email="admin@example.com", password=PASSWORD)
    number = open_round(admin)

    verdicts_by_name = {}
    for i in range(1, 5):
        tester = invite(admin, log, i)
        verdicts_by_name[f"Tester {i}"] = [
            tester.call("cases/send", number=number, values=v, expected=answer(RULEBOOK, v))
            for v in chance.sample(COMBINATIONS, 10)
        ]

    admin.call("rounds/close", number=number)
    report = tester.call("report/of_round", number=number)
    check(report, verdicts_by_name)

    leaders = tester.call("history/leaderboard")
    longest_reason = "\U0001F41B" * 200
    admin.call("voiding/void", number=number, reason=longest_reason)
    assert tester.call("rounds/one", number=number)["void_notice"]["reason"] == longest_reason
    assert tester.call("report/of_round", number=number) == report
    assert tester.call("history/leaderboard") == []
    admin.call("voiding/restore", number=number)
    assert len(leaders) == 4 and tester.call("history/leaderboard") == leaders


with tempfile.TemporaryDirectory() as folder, open(f"{folder}/log", "w") as output:
    settings = dict(os.environ, ADMIN_EMAIL="admin@example.com", ADMIN_PASSWORD=PASSWORD, SMTP="log")
    server = subprocess.Popen(
        [os.environ["PROGRAM"]], cwd=folder, env=settings, stdout=output, stderr=output
    )
    try:
        play(output.name)
    finally:
        server.terminate()
        server.wait()
