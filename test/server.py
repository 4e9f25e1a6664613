"""Starts and calls the built server, for the scripts in this folder."""
import contextlib, json, os, re, subprocess, time, urllib.request, uuid

PASSWORD = "a-password-for-this-script"
SETTINGS = dict(ADMIN_EMAIL="admin@example.com", ADMIN_PASSWORD=PASSWORD, SMTP="log")


class Client:
    cookie = ""

    def call(self, path, **arguments):
        headers = {
            "Content-Type": "application/json",
            "Idempotency-Key": str(uuid.uuid4()),
            "Cookie": self.cookie,
        }
        url = f"{os.environ['URL']}/_calls/{path}"
        request = urllib.request.Request(url, json.dumps(arguments).encode(), headers)
        with urllib.request.urlopen(request, timeout=20) as reply:
            self.cookie = reply.headers.get("Set-Cookie", self.cookie).split(";")[0]
            return json.load(reply)


def signed_in(name):
    client = Client()
    client.call("account/sign_in", email=f"{name}@example.com", password=PASSWORD)
    return client


def wait_for(log, pattern, count=1):
    """Returns the last match, once the server's log has `count` of them."""
    for _ in range(600):
        with open(log) as lines:
            found = re.findall(pattern, lines.read())
        if len(found) >= count:
            return found[-1]
        time.sleep(0.05)
    raise AssertionError(f"the server never logged {pattern}")


def invited(admin, log, count, name, role):
    """Invites someone, who accepts and signs in. `count` says which of the log's links is theirs."""
    email = f"invited{count}@example.com"
    admin.call("people/invite", name=name, email=email, role=role)
    code = wait_for(log, r"/reset#([\w.-]+)", count=count)
    Client().call("reset/set_password", code=code, password=PASSWORD)
    return signed_in(f"invited{count}")


def hand_over(host, number, name):
    """Hands a round to the only person who could take it, who has to have this name."""
    [candidate] = host.call("handover/candidates", number=number)
    assert candidate == {"id": candidate["id"], "name": name}
    host.call("handover/hand_over", number=number, to=candidate["id"])


@contextlib.contextmanager
def serving(folder, settings=SETTINGS):
    """Runs the server in this folder, and gives the path of its log."""
    environment = dict(os.environ, **settings)
    with open(f"{folder}/log", "w") as output:
        server = subprocess.Popen(
            [os.environ["PROGRAM"]], cwd=folder, env=environment, stdout=output, stderr=output
        )
        try:
            wait_for(output.name, r"ready \d+")
            yield output.name
        finally:
            server.terminate()
            server.wait()
