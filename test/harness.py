"""What the scripts beside this one share: a server of their own, and people to call it."""
import datetime, http.cookiejar, json, os, re, subprocess, tempfile, time, urllib.request, uuid

MAX_SECONDS, MAX_BYTES = 5, 5_000_000
URL, PASSWORD = os.environ["URL"], "a-long-password"
TODAY = datetime.datetime.now(datetime.timezone.utc).date().isoformat()


class Client:
    def __init__(self):
        cookies = urllib.request.HTTPCookieProcessor(http.cookiejar.CookieJar())
        self.opener = urllib.request.build_opener(urllib.request.ProxyHandler({}), cookies)

    def fetch(self, export, arguments):
        headers = {"content-type": "application/json", "origin": URL, "idempotency-key": str(uuid.uuid4())}
        request = urllib.request.Request(f"{URL}/_calls/{export}", json.dumps(arguments).encode(), headers)
        try:
            return self.opener.open(request, timeout=60).read()
        except urllib.error.HTTPError as refusal:
            raise SystemExit(f"{export} was refused: {refusal.read().decode()}")

    def call(self, export, **arguments):
        return json.loads(self.fetch(export, arguments) or "null")

    def timed_call(self, export, **arguments):
        start = time.monotonic()
        reply = self.fetch(export, arguments)
        seconds = time.monotonic() - start
        print(f"{export}: {seconds:.2f} s, {len(reply) / 1e6:.2f} MB")
        assert seconds < MAX_SECONDS, f"{export} is too slow"
        assert len(reply) < MAX_BYTES, f"{export} is too large"
        return json.loads(reply or "null")


def wait_for(find):
    deadline = time.monotonic() + 60
    while not (found := find()):
        assert time.monotonic() < deadline, "the server didn't answer in time"
        time.sleep(0.02)
    return found


def is_serving():
    try:
        return Client().opener.open(f"{URL}/healthz", timeout=5)
    except OSError:
        return False


def mailed_code(email):
    with open("server.log") as log:
        found = re.search(re.escape(email) + r".*?mail: +(\w{4}-\w{4}-\w{4})", log.read(), re.S)
    return found and found[1]


def join_all(name="Traveler", count=100):
    accounts = [{"name": f"{name} {n}", "email": f"t{n}@example.com", "password": PASSWORD} for n in range(count)]
    clients = [Client() for _ in accounts]
    for client, account in zip(clients, accounts):
        client.call("account/join", **account, code=None)
        client.call("account/join", **account, code=wait_for(lambda: mailed_code(account["email"])))
    return clients


def look(sticker):
    padding = " A scuffed corner, a squeaky wheel, and a strap that has been mended with tape." * 5
    return {"color": "black", "size": "medium", "description": f"Sticker number{sticker}x.{padding}"}


def signed_in_agent():
    agent = Client()
    agent.call("account/sign_in", email="admin@example.com", password=PASSWORD)
    return agent


def file_bag(traveler, side, color, flight="BA117"):
    filing = {"flight": flight, "landed": TODAY, side: look(0) | {"color": color}}
    return traveler.call("reports/file", filing=filing)[0]


def log_bag(agent, bag, detail="A panda", shelf="A3"):
    return agent.call("desk_bags/log", found={"bag": bag, "detail": detail, "shelf": shelf})


def run(check):
    """Gives a check a server of its own, with no data."""
    settings = {"ADMIN_EMAIL": "admin@example.com", "ADMIN_PASSWORD": PASSWORD, "SMTP": "log"}
    settings["DATA"] = tempfile.mkdtemp(dir=".")
    with open("server.log", "w") as log:
        server = subprocess.Popen([os.environ["PROGRAM"]], env=os.environ | settings, stdout=log, stderr=log)
        try:
            wait_for(is_serving)
            check()
        finally:
            server.terminate()
            server.wait()
