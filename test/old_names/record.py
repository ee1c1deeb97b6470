"""Made the state files here, which src/old_names.tests starts the server on.

It was run on the last release that told ’ from ' and took U+2800 for a letter. A later one would
refuse or clean these names differently, so don't record them again.
"""
import pathlib, shutil, sys

HERE = pathlib.Path(__file__).parent
sys.path.append(str(HERE.parent))
from support.server import join, running, signed_in

BENEFIT_CARDS = "\nClaim child benefit\nGet help with rent"
BLANK = "\u2800"


def sorted_study(title, names, tax_cards="Pay income tax\nPay property tax"):
    """Each of `names` is what one person calls their tax pile and their benefit pile."""
    id = admin.call("studies/create", details=dict(title=title, instructions="", hand_size=4))
    admin.call("cards/add", study_id=id, lines=tax_cards + BENEFIT_CARDS)
    admin.call("studies/open", seen=admin.call("studies/one", id=id))
    for person, pair in zip(people, names):
        person.call("sorting/begin", study_id=id)
        steps = [{"place": [card, str(card // 2), None]} for card in range(4)]
        for step in steps + [{"rename": [str(pile), name]} for pile, name in enumerate(pair)]:
            person.call("sorting/arrange", study_id=id, step=step)
        person.call("sorting/hand_in", study_id=id, seen=person.call("sorting/desk", study_id=id)["sort"])
    return id


def closed_study(title, names):
    id = sorted_study(title, names)
    admin.call("studies/close", id=id, shown=admin.call("progress/so_far", study_id=id))
    return id


with running():
    admin = signed_in("admin")
    people = [join(0, name=BLANK)] + [join(number) for number in range(1, 7)]

    split = ["Driver's license"] * 2 + ["Driver’s license"] * 2 + ["Cars"] * 3
    closed_study("Split vote", [(name, "Benefits") for name in split])
    closed_study("Twin headings", [("Driver's", "Driver’s")])
    sorted_study(BLANK, [(BLANK, "Benefits"), ("Driver's", "Driver’s")], tax_cards=f"Tax\nTax{BLANK}")

    tax = ["Driver's", "Driver’s", "Driver’s", "Cars", "Tax"]
    benefits = ["Don't know", "Don’t know", "Don’t know", "Kids' help", "Kids’ help"]
    id = closed_study("Cleaned", zip(tax, benefits))
    admin.call("name_list/merge", study_id=id, names=["Driver's", "Cars"], heading="Cars")
    admin.call("name_list/merge", study_id=id, names=["Kids' help", "Kids’ help"], heading="Kids’ help")
    admin.call("name_list/set_struck", study_id=id, name="Don't know", is_struck=True)
    admin.call("menus/regroup", study_id=id, seen=admin.call("menus/one", study_id=id)["headings"], agreement=40)

for name in "state.0", "state.1":
    shutil.copy(f"data/{name}", HERE)
