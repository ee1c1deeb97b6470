import tasks
import test_tabs { css }
import server/scenarios { TestClient, wait }
import ./account { joined, signed_in }
import ./fixtures {
  cars_and_family, closing, dealt_in, handing_in, lay_out, open_study, put_card, researcher,
  take_part,
}
import ./main { play }
import ./menus
import ./people { invited }
import ./progress
import ./sorting
import ./studies

with scenarios

test "only its researcher closes a study and sees the results, and not before" {
  play(() => {
    rita = researcher()
    id = open_study(rita)
    ann = take_part(id, "ann", cars_and_family)
    expect rita.send(Server.results.similarities(id)) fails e and e.kind is :forbidden
    expect rita.send(Server.menus.one(id)) fails e and e.kind is :forbidden

    others = [(ann, 403), (researcher("omar"), 404), (signed_in("admin"), 404)]
    for (other, refusal) in others {
      expect other.post_call(closing(rita, id)).status() == refusal
    }

    rita.send(closing(rita, id))
    expect rita.send(Server.menus.one(id)).headings == ["Cars", "Cars", "Family", "Family"]
    for (other, refusal) in others {
      expect other.post_call(Server.results.similarities(id)).status() == refusal
      expect other.post_call(Server.menus.one(id)).status() == refusal
    }
  })
}

test "the results count each of a study's sorts once, and nobody's sort of another study" {
  play(() => {
    rita = researcher()
    (earlier, id, later) = (open_study(rita), open_study(rita), open_study(rita))
    take_part(earlier, "ed", [("Earlier", [0, 1, 2, 3])])
    take_part(later, "lu", [("Later", [0, 1, 2, 3])])

    // Ann's sort is the same as Bo's, and she hands it in twice. Cy takes his back.
    (ann, cy) = (take_part(id, "ann", cars_and_family), take_part(id, "cy", cars_and_family))
    take_part(id, "bo", cars_and_family)
    ann.send(Server.sorting.take_back(id))
    ann.send(handing_in(ann, id))
    cy.send(Server.sorting.take_back(id))

    rita.send(closing(rita, id))
    found = rita.send(Server.results.similarities(id))
    expect found.tallies[0].map(it => (it.together, it.dealt)) == [(2, 2), (2, 2), (0, 2), (0, 2)]
  })
}

test "a sort still counts after its participant is disabled" {
  play(() => {
    rita = researcher()
    id = open_study(rita)
    (ann, ann_id) = invited("ann")
    ann.send(Server.sorting.begin(id))
    lay_out(ann, id, cars_and_family)
    ann.send(handing_in(ann, id))
    signed_in("admin").send(Server.people.set_disabled(ann_id, true))

    rita.send(closing(rita, id))
    expect rita.send(Server.menus.one(id)).headings == ["Cars", "Cars", "Family", "Family"]
  })
}

test "a study stays open until someone has handed in, and closes only once" {
  play(() => {
    rita = researcher()
    id = open_study(rita)
    ann = dealt_in(id, "ann")
    lay_out(ann, id, cars_and_family)
    expect rita.send(closing(rita, id)) fails e and e.message.starts_with("Nobody has handed in")
    ann.send(handing_in(ann, id))
    rita.send(closing(rita, id))
    expect rita.send(closing(rita, id)) fails e and e.message == "This study isn't open."
    expect ann.send(Server.sorting.take_back(id)) fails e and e.message.contains("has closed")
    expect joined("bo").send(Server.sorting.begin(id)) fails e and e.message.contains("has closed")
  })
}

test "a sort with every card set aside is handed in, but isn't enough to close on" with test_tabs {
  play(() => {
    rita = researcher()
    id = open_study(rita)
    take_part(id, "ann", [], unknown: [0, 1, 2, 3])
    office = rita.open_tab("/studies/{id}")
    expect office.texts(css(".stats dd")) == ["1", "0", "0", "6"]
    expect office.is_disabled("Close the study")
    expect rita.send(closing(rita, id)) fails e and e.message.contains("a sort with a pile")

    take_part(id, "bo", cars_and_family)
    office.reload()
    office.click("Close the study")
    office.click("Close it")
    expect office.texts(css(".pile h2")) == ["Cars", "Family"]
  })
}

test "a sort that races the closing counts just if its participant was told so" {
  play(() => {
    rita = researcher()
    id = open_study(rita)
    take_part(id, "ann", cars_and_family)
    (bo, cy) = (dealt_in(id, "bo"), dealt_in(id, "cy"))
    lay_out(bo, id, cars_and_family)
    lay_out(cy, id, cars_and_family)
    racers = [(bo, handing_in(bo, id)), (rita, closing(rita, id)), (cy, handing_in(cy, id))]
    replies = simulate(only: [], () => tasks.map_index(3, i => racers[i].0.post_call(racers[i].1)))
    in_time = [0, 2].count(i => replies[i].status() == 200)
    expect rita.send(Server.results.similarities(id)).tallies[0][1].dealt == 1 + in_time
  })
}

test "closing happens once, with its menu, even if the server crashes or its disk fails" {
  play(() => {
    rita = researcher()
    id = open_study(rita)
    take_part(id, "ann", cars_and_family)
    (same_call, call) = (rita.with_header("idempotency-key", "closing"), closing(rita, id))
    _ = simulate(() => same_call.post_call(call))
    same_call.send(call)
    expect rita.send(Server.menus.one(id)).headings == ["Cars", "Cars", "Family", "Family"]
  })
}

test "the researcher is warned before closing, and participants are told after" with test_tabs {
  play(() => {
    rita = researcher()
    id = open_study(rita, hand_size: 3)
    (ann, bo) = (take_part(id, "ann", cars_and_family), dealt_in(id, "bo"))
    (office, bos_tab) = (rita.open_tab("/studies/{id}"), bo.open_tab("/sort/{id}"))
    office.click("Close the study")
    expect office.is_visible(
      "It can't be reopened. The results will come from 1 sort. 1 unfinished sort won't count. 3 pairs will be untested. 1 card that nobody sorted will be placed by a guess."
    )
    office.click("Close it")

    put_card(bos_tab, bos_tab.texts(css(".card-title"))[0], "A new pile")
    expect bos_tab.is_visible(
      "This study closed before you handed in your sort, so it wasn't counted."
    )
    expect bo.open_tab("/").is_visible("Closed before you finished")
    expect ann.open_tab("/").is_visible("Closed, and your sort was handed in")
    expect ann.open_tab("/sort/{id}")
      .is_visible("This study has closed, and your sort was handed in. Thank you!")
  })
}

test "a study isn't closed on fewer sorts than its researcher was promised" with test_tabs {
  play(() => {
    rita = researcher()
    id = open_study(rita, hand_size: 2)
    take_part(id, "ann", cars_and_family)
    bo = take_part(id, "bo", cars_and_family)
    office = rita.open_tab("/studies/{id}")
    office.click("Close the study")
    expect office.has_text(css("dialog"), "The results will come from 2 sorts.")
    bo.send(Server.sorting.take_back(id))
    wait(5s)
    office.click("Close it")
    expect rita.send(Server.studies.one(id)).stage == :open
    expect office.screen().contains("Someone has taken their sort back.")
  })
}

test "a study isn't closed if a card has been set aside since the warning" {
  play(() => {
    rita = researcher()
    id = open_study(rita)
    ann = take_part(id, "ann", cars_and_family)
    as_warned = closing(rita, id)
    ann.send(Server.sorting.take_back(id))
    ann.send(Server.sorting.arrange(id, :set_aside(3)))
    ann.send(handing_in(ann, id))
    expect rita.send(as_warned) fails e
      and e.message.starts_with("Someone has taken their sort back.")
    rita.send(closing(rita, id))
  })
}

// Each number has a bit for each of three people, which is set if their sort is handed in.
test "a study closes just if its results are as good as the warning said" with test_tabs {
  set_time_limit(3m)
  (when_warned, when_closed) = (each(1..8), each(0..8))
  play(() => {
    rita = researcher()
    id = open_study(rita, hand_size: 2)
    people = ["ann", "bo", "cy"].map(name => take_part(id, name, cars_and_family))
    warned = hand_in_only(rita, id, people, when_warned)
    office = rita.open_tab("/studies/{id}")
    office.click("Close the study")
    found = hand_in_only(rita, id, people, when_closed)
    wait(5s)
    office.click("Close it")
    is_as_good = [0, 1, 2].all(at => found[at] >= warned[at])
    expect (rita.send(Server.studies.one(id)).stage == :closed) == is_as_good
  })
}

// Returns how many sorts then count, how many pairs are tested, and how many cards are sorted.
fn hand_in_only(owner: TestClient, id: Str, people: [TestClient], bits: Int) -> [Int; 3] {
  for at, person in people {
    is_wanted = (bits >> at) & 1 == 1
    person.send(if is_wanted { handing_in(person, id) } else { Server.sorting.take_back(id) })
  }

  shown = owner.send(Server.progress.so_far(id))
  [shown.handed_in, shown.tested_pairs, shown.cards.count(card => card.sorted_by > 0)]
}
