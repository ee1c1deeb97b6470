#!/usr/bin/env python3
"""Runs a study with the most cards and the largest hands through the built server.

Everyone sorts card N into the pile "Topic N mod 10", so the right answers are known. The
last people set aside their odd cards instead.
"""
import itertools, json, os, re, subprocess, time, urllib.error, urllib.request

CARDS, HAND, PEOPLE, UNSURE = 150, 40, 8, 2
URL, PASSWORD = os.environ["URL"], "a long test password"


class Client:
    cookie = ""

    def call(self, export, **arguments):
        headers = {"content-type": "application/json", "origin": URL, "cookie": self.cookie}
        request = urllib.request.Request(f"{URL}/_calls/{export}", json.dumps(arguments).encode(), headers)
        try:
            reply = urllib.request.urlopen(request, timeout=30)
        except urllib.error.HTTPError as refusal:
            raise SystemExit(f"{export} was refused: {refusal.read().decode()}")
        self.cookie = reply.headers.get("set-cookie", self.cookie).split(";")[0]
        return json.load(reply)


def wait_for(attempt):
    for _ in range(600):
        try:
            return attempt()
        except (OSError, IndexError):
            time.sleep(0.05)
    return attempt()


def mailed_codes():
    with open("server.log") as log:
        return re.findall(r"mail: +(\w{4}-\w{4}-\w{4})\n", log.read())


def join(number):
    person = Client()
    account = dict(name=f"P{number}", email=f"p{number}@example.com", password=PASSWORD)
    person.call("account/join", **account)
    code = wait_for(lambda: mailed_codes()[number])
    person.call("account/join", code=code, **account)
    return person


def take_part(number, study_id):
    """Sorts a hand, hands it in, and returns the cards in piles and those that are set aside."""
    person = join(number)
    person.call("sorting/begin", study_id=study_id)
    hand = person.call("sorting/desk", study_id=study_id)["sort"]["hand"]
    unknown = {card for card in hand if card % 2 and number >= PEOPLE}
    steps = [{"place": [card, str(card % 10), None]} for card in hand]
    steps += [{"rename": [str(n), f"Topic {n}"]} for n in {card % 10 for card in hand}]
    steps += [{"set_aside": card} for card in unknown]
    for step in steps:
        person.call("sorting/arrange", study_id=study_id, step=step)
    seen = person.call("sorting/desk", study_id=study_id)["sort"]
    person.call("sorting/hand_in", study_id=study_id, seen=seen)
    return set(hand) - unknown, unknown


def run_study():
    admin = Client()
    admin.call("account/sign_in", email="admin@example.com", password=PASSWORD)
    study_id = admin.call("studies/create", details=dict(title="Large", instructions="", hand_size=HAND))
    lines = [f"Card {card} ".ljust(80, "é") + "|" + "é" * 160 for card in range(CARDS)]
    admin.call("cards/add", study_id=study_id, lines="\n".join(lines))
    admin.call("studies/open", seen=admin.call("studies/one", id=study_id))
    hands, unknowns = zip(*(take_part(number, study_id) for number in range(PEOPLE + UNSURE)))
    admin.call("studies/close", id=study_id, shown=admin.call("progress/so_far", study_id=study_id))

    found = admin.call("results/similarities", study_id=study_id)
    assert found["set_aside_by"] == [sum(card in unknown for unknown in unknowns) for card in range(CARDS)]
    tallies = found["tallies"]
    for a, b in itertools.product(range(CARDS), repeat=2):
        dealt = sum(a in hand and b in hand for hand in hands)
        assert tallies[a][b] == {"dealt": dealt, "together": dealt if a % 10 == b % 10 else 0}, (a, b)
    headings = admin.call("menus/one", study_id=study_id)["headings"]
    assert headings == [f"Topic {card % 10}" for card in range(CARDS)], headings


settings = dict(os.environ, ADMIN_EMAIL="admin@example.com", ADMIN_PASSWORD=PASSWORD, SMTP="log")
with open("server.log", "w") as log:
    server = subprocess.Popen([os.environ["PROGRAM"]], env=settings, stdout=log, stderr=log)
    try:
        wait_for(lambda: urllib.request.urlopen(f"{URL}/healthz", timeout=5))
        run_study()
    finally:
        server.terminate()
        server.wait()
