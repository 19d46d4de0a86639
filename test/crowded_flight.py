#!/usr/bin/env python3
"""Runs the built server on the worst flight that we expect: 100 travelers, each of whom lost a
black bag and took one just like it. That's 9,900 possible matches, and the desk still has to find
the one loop that the descriptions spell out, without keeping anyone waiting."""
import datetime, http.cookiejar, json, os, re, subprocess, tempfile, time, urllib.request, uuid

TRAVELERS = 100
MAX_SECONDS = 5
URL, PASSWORD = os.environ["URL"], "a-long-password"
TODAY = datetime.datetime.now(datetime.timezone.utc).date().isoformat()


class Client:
    def __init__(self):
        cookies = urllib.request.HTTPCookieProcessor(http.cookiejar.CookieJar())
        self.opener = urllib.request.build_opener(urllib.request.ProxyHandler({}), cookies)

    def call(self, export, **arguments):
        headers = {"content-type": "application/json", "origin": URL, "idempotency-key": str(uuid.uuid4())}
        request = urllib.request.Request(f"{URL}/_calls/{export}", json.dumps(arguments).encode(), headers)
        try:
            return json.loads(self.opener.open(request, timeout=60).read() or "null")
        except urllib.error.HTTPError as refusal:
            raise SystemExit(f"{export} was refused: {refusal.read().decode()}")

    def timed_call(self, export, **arguments):
        start = time.monotonic()
        result = self.call(export, **arguments)
        seconds = time.monotonic() - start
        print(f"{export}: {seconds:.2f} s")
        assert seconds < MAX_SECONDS, f"{export} is too slow"
        return result


def wait_for(find):
    deadline = time.monotonic() + 60
    while not (found := find()):
        assert time.monotonic() < deadline, "the server didn't answer in time"
        time.sleep(0.02)
    return found


def is_serving():
    try:
        return Client().opener.open(f"{URL}/healthz", timeout=5)
    except OSError:
        return False


def mailed_code(email):
    with open("server.log") as log:
        found = re.search(re.escape(email) + r".*?mail: +(\w{4}-\w{4}-\w{4})", log.read(), re.S)
    return found and found[1]


def join_all():
    accounts = [{"name": f"Traveler {n}", "email": f"t{n}@example.com", "password": PASSWORD} for n in range(TRAVELERS)]
    clients = [Client() for _ in accounts]
    for client, account in zip(clients, accounts):
        client.call("account/join", **account, code=None)
        client.call("account/join", **account, code=wait_for(lambda: mailed_code(account["email"])))
    return clients


def look(sticker):
    padding = " A scuffed corner, a squeaky wheel, and a strap that has been mended with tape." * 5
    return {"color": "black", "size": "medium", "description": f"Sticker number{sticker}x.{padding}"}


def signed_in_agent():
    agent = Client()
    agent.call("account/sign_in", email="admin@example.com", password=PASSWORD)
    return agent


def check_flight():
    travelers = join_all()
    for n, traveler in enumerate(travelers):
        filing = {"flight": "BA117", "landed": TODAY, "lost": look(n), "held": look((n + 1) % TRAVELERS)}
        _, held_id = traveler.call("reports/file", filing=filing)

    agent = signed_in_agent()
    [mix_up] = agent.timed_call("desk/overview")["mix_ups"]
    assert mix_up["is_loop"] and len(mix_up["legs"]) == TRAVELERS
    suggested = agent.timed_call("review/report", id=held_id)["suggested"]
    assert len(suggested) == TRAVELERS - 1 and suggested[0]["lost"]["traveler"] == "Traveler 0"
    assert agent.timed_call("ledger/page", query={})["total"] == 2 * TRAVELERS
    assert len(travelers[0].timed_call("mix_ups/mine")) == 1


def file_bag(traveler, side, color, flight="BA117"):
    filing = {"flight": flight, "landed": TODAY, side: look(0) | {"color": color}}
    return traveler.call("reports/file", filing=filing)[0]


def check_flood():
    """Every account has as many reports as it may, and they all look alike."""
    ann, bo, *crowd = join_all()
    held_id = file_bag(ann, "held", "red", "LH40")
    file_bag(bo, "lost", "red", "LH40")
    for traveler in crowd:
        for side in ["lost", "held"] * 5:
            file_bag(traveler, side, "black")

    agent = signed_in_agent()
    assert agent.timed_call("desk/overview")["to_compare"][0]["id"] == held_id
    assert len(agent.timed_call("review/report", id=held_id)["suggested"]) == 1


def run(check):
    """Gives a check a server of its own, with no data."""
    settings = {"ADMIN_EMAIL": "admin@example.com", "ADMIN_PASSWORD": PASSWORD, "SMTP": "log"}
    settings["DATA"] = tempfile.mkdtemp(dir=".")
    with open("server.log", "w") as log:
        server = subprocess.Popen([os.environ["PROGRAM"]], env=os.environ | settings, stdout=log, stderr=log)
        try:
            wait_for(is_serving)
            check()
        finally:
            server.terminate()
            server.wait()


run(check_flight)
run(check_flood)
