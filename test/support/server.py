"""Starts the built server in the current folder, and calls it as the page would."""
import contextlib, dataclasses, http.client, json, os, re, subprocess, time, urllib.request

PASSWORD = "a long test password"
LOG = "server.log"


class Client:
    def __init__(self, server, address="127.0.0.1", cookie=""):
        self.server, self.cookie = server, cookie
        self.connection = http.client.HTTPConnection("127.0.0.1", server.port, server.timeout, (address, 0))

    def call(self, export, **arguments):
        headers = {"content-type": "application/json", "origin": self.server.url, "cookie": self.cookie}
        self.connection.request("POST", f"/_calls/{export}", json.dumps(arguments), headers)
        reply = self.connection.getresponse()
        body = reply.read().decode()
        assert reply.status == 200, f"{export} got {reply.status}: {body}"
        self.cookie = reply.getheader("set-cookie", self.cookie).split(";")[0]
        return json.loads(body)


@dataclasses.dataclass
class Server:
    """People are known by number, and person 3 signs in as "p3"."""

    port: int
    timeout: int  # in seconds, for any one call or wait

    @property
    def url(self):
        return f"http://127.0.0.1:{self.port}"

    def wait_for(self, attempt):
        deadline = time.monotonic() + self.timeout
        while time.monotonic() < deadline:
            with contextlib.suppress(OSError):
                if found := attempt():
                    return found
            time.sleep(0.05)
        raise SystemExit("gave up waiting for the server")

    def signed_in(self, name):
        person = Client(self)
        person.call("account/sign_in", email=f"{name}@example.com", password=PASSWORD)
        return person

    def ask_to_join(self, number, code=None, name=None, address="127.0.0.1"):
        """Without a code, this has one mailed to them."""
        person = Client(self, address)
        email = f"p{number}@example.com"
        person.call("account/join", name=name or f"P{number}", email=email, password=PASSWORD, code=code)
        return person

    def mailed_codes(self, numbers):
        """Waits until each of these people has a code, and returns the codes in the same order."""

        def read_log():
            with open(LOG) as log:
                mail = "".join(line for line in log if " mail: " in line)
            codes = {int(number): code for number, code in re.findall(r'to "p(\d+)@.*\n.*mail: +(\S+)\n', mail)}
            return codes.keys() >= set(numbers) and [codes[number] for number in numbers]

        return self.wait_for(read_log)

    def join(self, number, name=None):
        self.ask_to_join(number, name=name)
        [code] = self.mailed_codes([number])
        return self.ask_to_join(number, code, name)


@contextlib.contextmanager
def running(program=None, port=None, timeout=30):
    """By default, it's the program and the port that `stet test --scripts` gives a script."""
    server = Server(port or int(os.environ["PORT"]), timeout)
    settings = dict(os.environ, PORT=str(server.port), DATA="data", SMTP="log")
    settings |= dict(ADMIN_EMAIL="admin@example.com", ADMIN_PASSWORD=PASSWORD)
    with open(LOG, "w") as log:
        process = subprocess.Popen([program or os.environ["PROGRAM"]], env=settings, stdout=log, stderr=log)
        try:
            server.wait_for(lambda: urllib.request.urlopen(f"{server.url}/healthz", timeout=5))
            yield server
        finally:
            process.terminate()
            process.wait()
