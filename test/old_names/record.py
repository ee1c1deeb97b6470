"""Made the state files here, which src/old_names.tests starts the server on.

It was run on the last release that told ’ from ' and took U+2800 for a letter. A later one would
refuse or clean these names differently, so don't record them again.
"""
import pathlib, shutil, sys

HERE = pathlib.Path(__file__).parent
sys.path.append(str(HERE.parent))
from support.server import running
from support.studies import MONEY_CARDS, close_study, deal, hand_in, lay_out, open_study, regroup

BLANK = "\u2800"


def sorted_study(title, names, cards=MONEY_CARDS):
    """Each of `names` is what one person calls their tax pile and their benefit pile."""
    id = open_study(admin, title, cards, 4)
    for person, pair in zip(people, names):
        deal(person, id)
        lay_out(person, id, {card: (str(card // 2), pair[card // 2]) for card in range(4)})
        hand_in(person, id)
    return id


def closed_study(title, names):
    id = sorted_study(title, names)
    close_study(admin, id)
    return id


with running() as server:
    admin = server.signed_in("admin")
    people = [server.join(0, name=BLANK)] + [server.join(number) for number in range(1, 7)]

    split = ["Driver's license"] * 2 + ["Driver’s license"] * 2 + ["Cars"] * 3
    closed_study("Split vote", [(name, "Benefits") for name in split])
    closed_study("Twin headings", [("Driver's", "Driver’s")])
    sorted_study(BLANK, [(BLANK, "Benefits"), ("Driver's", "Driver’s")], ["Tax", f"Tax{BLANK}"] + MONEY_CARDS[2:])

    tax = ["Driver's", "Driver’s", "Driver’s", "Cars", "Tax"]
    benefits = ["Don't know", "Don’t know", "Don’t know", "Kids' help", "Kids’ help"]
    id = closed_study("Cleaned", zip(tax, benefits))
    admin.call("name_list/merge", study_id=id, names=["Driver's", "Cars"], heading="Cars")
    admin.call("name_list/merge", study_id=id, names=["Kids' help", "Kids’ help"], heading="Kids’ help")
    admin.call("name_list/set_struck", study_id=id, name="Don't know", is_struck=True)
    regroup(admin, id)

for name in "state.0", "state.1":
    shutil.copy(f"data/{name}", HERE)
