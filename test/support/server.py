"""Starts the built server, and calls it as the page would."""
import contextlib, json, os, re, subprocess, time, urllib.error, urllib.request

URL, PASSWORD = os.environ["URL"], "a long test password"


class Client:
    cookie = ""

    def call(self, export, **arguments):
        headers = {"content-type": "application/json", "origin": URL, "cookie": self.cookie}
        request = urllib.request.Request(f"{URL}/_calls/{export}", json.dumps(arguments).encode(), headers)
        try:
            reply = urllib.request.urlopen(request, timeout=30)
        except urllib.error.HTTPError as refusal:
            raise SystemExit(f"{export} was refused: {refusal.read().decode()}")
        self.cookie = reply.headers.get("set-cookie", self.cookie).split(";")[0]
        return json.load(reply)


def wait_for(attempt):
    for _ in range(600):
        try:
            return attempt()
        except (OSError, IndexError):
            time.sleep(0.05)
    return attempt()


def mailed_codes():
    with open("server.log") as log:
        return re.findall(r"mail: +(\w{4}-\w{4}-\w{4})\n", log.read())


def join(number, name=None):
    person = Client()
    account = dict(name=name or f"P{number}", email=f"p{number}@example.com", password=PASSWORD)
    person.call("account/join", **account)
    code = wait_for(lambda: mailed_codes()[number])
    person.call("account/join", code=code, **account)
    return person


def signed_in(name):
    person = Client()
    person.call("account/sign_in", email=f"{name}@example.com", password=PASSWORD)
    return person


@contextlib.contextmanager
def running():
    settings = dict(os.environ, ADMIN_EMAIL="admin@example.com", ADMIN_PASSWORD=PASSWORD, SMTP="log")
    with open("server.log", "w") as log:
        server = subprocess.Popen([os.environ["PROGRAM"]], env=settings, stdout=log, stderr=log)
        try:
            wait_for(lambda: urllib.request.urlopen(f"{URL}/healthz", timeout=5))
            yield
        finally:
            server.terminate()
            server.wait()
