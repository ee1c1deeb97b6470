import server/scenarios { kill, start }
import ./account { signed_in }
import ./fixtures { closed_study, researcher }
import ./main { play }

with scenarios

const as_proposed: List<Text> = ["Cars", "Family", "Cars", "Family", "Money"]

test "the researcher's changes last through a restart, until the cards are regrouped" {
  play(() => {
    rita = researcher()
    id = closed_study(rita)
    rita.send(Server.menus.choose_heading(id, "Money", "Bills"))
    rita.send(Server.menus.move_card(id, 2, "Bills"))
    rita.send(Server.menus.split_off(id, 1))
    kill()
    start([])
    edited = rita.send(Server.menus.one(id)).headings
    expect edited == ["Cars", "Papers", "Bills", "Family", "Bills"]

    expect rita.send(Server.menus.regroup(id, Seen.of(as_proposed), 40)) fails e
      and e.code == "changed_elsewhere"
    rita.send(Server.menus.regroup(id, Seen.of(edited), 40))
    expect rita.send(Server.menus.one(id)).headings == as_proposed
  })
}

test "the researcher can't make up a heading, or use one twice" {
  play(() => {
    rita = researcher()
    id = closed_study(rita)
    refusals = [
      (Server.menus.choose_heading(id, "Cars", "Transport"), "a name that a participant wrote"),
      (Server.menus.choose_heading(id, "Cars", "Unfinished"), "a name that a participant wrote"),
      (Server.menus.choose_heading(id, "Money", "cars"), "already has that heading"),
      (Server.menus.choose_heading(id, "Bills", "Papers"), "no longer in the menu"),
      (Server.menus.move_card(id, 0, "Transport"), "no longer in the menu"),
      (Server.menus.move_card(id, 5, "Cars"), "no such card"),
      (Server.menus.split_off(id, 5), "Nobody gave this card a name"),
    ]
    for (call, reason) in refusals {
      expect rita.send(call) fails e and e.message.contains(reason)
    }

    expect rita.send(Server.menus.one(id)).headings == as_proposed
  })
}

test "nobody else can change the menu" {
  play(() => {
    id = closed_study(researcher())
    (ann, admin) = (signed_in("ann"), signed_in("admin"))
    changes = [
      Server.menus.choose_heading(id, "Money", "Bills"),
      Server.menus.move_card(id, 0, "Money"),
      Server.menus.split_off(id, 1),
      Server.menus.regroup(id, Seen.of(as_proposed), 80),
    ]
    for change in changes {
      expect ann.send(change) fails e and e.kind is :forbidden
      expect admin.send(change) fails e and e.kind is :not_found
    }
  })
}
