#!/usr/bin/env python3
"""Has 5,000 people hand in the largest sorts there can be, 500 more make just one pile, and 500
set every card aside. It then uses all of the results, and cleans them.

It takes a few minutes, so the gate doesn't run it:  stet build && slow/crowded_study.py tmp/main
"""
import concurrent.futures, http.client, json, math, multiprocessing, os, re, socket, subprocess, sys, tempfile, time

CARDS, HAND, CAREFUL, CARELESS, UNSURE = 150, 40, 5000, 500, 500
PEOPLE = CAREFUL + CARELESS + UNSURE
PAGE_SIZE = 1000
PASSWORD = "a long test password"


class Client:
    def __init__(self, port, number=0):
        # One address may only sign up so many people in an hour.
        source = (f"127.0.1.{number % 200 + 1}", 0)
        self.connection = http.client.HTTPConnection("127.0.0.1", port, 90, source)
        self.headers = {"content-type": "application/json", "origin": f"http://127.0.0.1:{port}"}

    def call(self, export, **arguments):
        self.connection.request("POST", f"/_calls/{export}", json.dumps(arguments), self.headers)
        reply = self.connection.getresponse()
        body = reply.read().decode()
        assert reply.status == 200, f"{export} got {reply.status}: {body}"
        if cookie := reply.getheader("set-cookie"):
            self.headers["cookie"] = cookie.split(";")[0]
        return json.loads(body)


def join(port, number, code=None):
    person = Client(port, number)
    person.call("account/join", name="P", email=f"p{number}@example.com", password=PASSWORD, code=code)
    return person


def ask_for_code(port, number):
    join(port, number)


def take_part(port, study_id, number, code):
    """Puts each card in a pile of its own, with a name of the most bytes that nobody else uses.

    Those who are careless put them all in "stuff", and those who are unsure then set them aside.
    """
    person = join(port, number, code)
    person.call("sorting/begin", study_id=study_id)
    for card in person.call("sorting/desk", study_id=study_id)["sort"]["hand"]:
        pile, name = str(card).zfill(36), f"{number} {card} ".ljust(60, "\U00010400")
        if number >= CAREFUL:
            pile, name = "all", "stuff"
        for step in {"place": [card, pile, None]}, {"rename": [pile, name]}:
            person.call("sorting/arrange", study_id=study_id, step=step)
        if number >= CAREFUL + CARELESS:
            person.call("sorting/arrange", study_id=study_id, step={"set_aside": card})
    seen = person.call("sorting/desk", study_id=study_id)["sort"]
    person.call("sorting/hand_in", study_id=study_id, seen=seen)


def wait_for(attempt):
    for _ in range(120):
        if found := attempt():
            return found
        time.sleep(1)
    raise SystemExit("gave up waiting for the server")


def all_codes(log):
    log.seek(0)
    mail = "".join(line for line in log if " mail: " in line)
    codes = re.findall(r'to "p(\d+)@.*\n.*mail: +(\S+)\n', mail)
    return codes if len(codes) == PEOPLE else None


def signed_in_admin(port):
    admin = Client(port)
    admin.call("account/sign_in", email="admin@example.com", password=PASSWORD)
    return admin


def fill_study(port, log):
    admin = signed_in_admin(port)
    study_id = admin.call("studies/create", details=dict(title="Crowded", instructions="", hand_size=HAND))
    admin.call("cards/add", study_id=study_id, lines="\n".join(f"Card {card}" for card in range(CARDS)))
    admin.call("studies/open", seen=admin.call("studies/one", id=study_id))
    with multiprocessing.Pool(8) as pool:
        pool.starmap(ask_for_code, [(port, number) for number in range(PEOPLE)])
        codes = wait_for(lambda: all_codes(log))
        pool.starmap(take_part, [(port, study_id, int(number), code) for number, code in codes])
    return study_id


def query(search="", sort="", page=1):
    return dict(search=search, filter="", sort=sort, page=page, page_size=PAGE_SIZE)


def every_row(admin, export, study_id, sort=""):
    def fetch(page):
        client = Client(admin.connection.port)
        client.headers = admin.headers
        return client.call(export, study_id=study_id, query=query(sort=sort, page=page))

    pages = range(1, math.ceil(fetch(1)["total"] / PAGE_SIZE) + 1)
    with concurrent.futures.ThreadPoolExecutor(4) as pool:
        return [row for found in pool.map(fetch, pages) for row in found["rows"]]


def leave_out_careless(admin, study_id):
    admin.call("sort_list/leave_out_below", study_id=study_id, fewest_piles=2)
    sorts = every_row(admin, "sort_list/page", study_id, sort="pile_count")
    assert sorted(sort["number"] for sort in sorts) == list(range(1, PEOPLE + 1))
    marks = [(sort["pile_count"], len(sort["set_aside"]), sort["is_left_out"]) for sort in sorts]
    assert marks == [(0, HAND, True)] * UNSURE + [(1, 0, True)] * CARELESS + [(HAND, 0, False)] * CAREFUL
    for step, left_out in ("put_back", UNSURE + CARELESS - 1), ("leave_out", UNSURE + CARELESS):
        admin.call(f"sort_list/{step}", study_id=study_id, number=sorts[0]["number"])
        assert admin.call("progress/so_far", study_id=study_id)["left_out"] == left_out


def use_results(admin, study_id):
    """Makes each call by which a researcher reads all of a study's sorts."""
    assert admin.call("studies/mine")[0]["handed_in"] == PEOPLE
    shown = admin.call("progress/so_far", study_id=study_id)
    assert shown["handed_in"] == PEOPLE
    admin.call("studies/close", id=study_id, shown=shown)

    def totals():
        found = admin.call("results/similarities", study_id=study_id)
        pairs = [sum(tally[count] for row in found["tallies"] for tally in row) for count in ("dealt", "together")]
        return pairs + [sum(found["set_aside_by"])]

    def menu():
        return admin.call("menus/one", study_id=study_id)

    def regrouped():
        admin.call("menus/regroup", study_id=study_id, seen=menu()["headings"], agreement=40)
        return menu()

    never_cleaned = menu()
    assert totals() == [(CAREFUL + CARELESS) * HAND * HAND, CAREFUL * HAND + CARELESS * HAND * HAND, UNSURE * HAND]
    leave_out_careless(admin, study_id)
    assert totals() == [CAREFUL * HAND * HAND, CAREFUL * HAND, 0]

    proposed = regrouped()
    first = proposed["headings"][0]
    assert len(set(proposed["headings"])) == CARDS
    admin.call("menus/move_card", study_id=study_id, card=1, heading=first)
    admin.call("menus/split_off", study_id=study_id, card=1)
    choices = admin.call("menus/choices", study_id=study_id, heading=first, query=query(page=PEOPLE))
    assert choices["total"] == admin.call("results/similarities", study_id=study_id)["tallies"][0][0]["dealt"] - 1
    other = choices["rows"][-1]["heading"]
    admin.call("menus/choose_heading", study_id=study_id, current=first, chosen=other)
    admin.call("menus/regroup", study_id=study_id, seen=[other] + proposed["headings"][1:], agreement=40)
    assert menu() == proposed

    names = [row["heading"] for row in every_row(admin, "name_list/page", study_id)]
    assert len(names) == len(set(names)) == CAREFUL * HAND
    merged = list({first, *names[:1000]})
    admin.call("name_list/merge", study_id=study_id, names=merged, heading=first)
    admin.call("name_list/set_struck", study_id=study_id, name=first, is_struck=True)
    found = admin.call("name_list/page", study_id=study_id, query=query(search=first))["rows"][0]
    assert found["is_struck"] and len(found["members"]) == len(merged) - 1
    assert not set(regrouped()["headings"]) & set(merged)

    admin.call("name_list/set_struck", study_id=study_id, name=first, is_struck=False)
    admin.call("name_list/separate", study_id=study_id, name=first)
    admin.call("sort_list/put_back_all", study_id=study_id)
    assert regrouped() == never_cleaned
    admin.call("studies/delete", seen=admin.call("studies/one", id=study_id))


def main(program, folder):
    with socket.create_server(("127.0.0.1", 0)) as spare:
        port = spare.getsockname()[1]
    settings = dict(PORT=str(port), DATA=f"{folder}/data", SMTP="log")
    settings |= dict(ADMIN_EMAIL="admin@example.com", ADMIN_PASSWORD=PASSWORD)
    with open(f"{folder}/log", "w") as errors, open(f"{folder}/log") as log:
        server = subprocess.Popen([program], env=os.environ | settings, stdout=subprocess.PIPE, stderr=errors)
        try:
            assert server.stdout.readline().startswith(b"ready")
            study_id = fill_study(port, log)
            use_results(signed_in_admin(port), study_id)
        finally:
            server.terminate()
            server.wait()


if __name__ == "__main__":
    with tempfile.TemporaryDirectory() as folder:
        main(sys.argv[1], folder)
    print("passed")
