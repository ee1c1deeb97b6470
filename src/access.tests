import calls { Edit, Seen }
import test_tabs
import extra/data_table { Query }
import server/access_test { Customer }
import server/scenarios { TestClient, anonymous }
import server/two_worlds
import ./account { joined, signed_in }
import ./cards
import ./fixtures {
  cars_and_family, closing, dealt_in, draft_study, handing_in, lay_out, number_of, open_study,
}
import ./main { play }
import ./menus
import ./name_list
import ./people { invited }
import ./sort_list
import ./sorting
import ./studies
import ./study { Wording }

// This fails if a user can see or change what's another's, or use what's only for staff. It finds
// each export by itself. What the app is meant to share is listed here.
test "each route keeps users apart" with scenarios {
  set_time_limit(5m)
  access_test.run(play, set_up_users, [
    :shared("/_calls/account/join"),
    :shared("/_calls/reset/*"),
    :shared("/_calls/sorting/*"),  // An open study is for everyone. The next tests cover the sorts.
  ])
}

// The test above lets a `:shared` route send anything. This one plays a scene twice, changing only
// a secret, and fails if any route then sends an outsider something different.
test "only staff can tell what a member's email address is" with scenarios {
  set_time_limit(5m)
  two_worlds.run(play, worlds => {
    (admin, (bo, _)) = (signed_in("admin"), invited("bo"))
    _ = worlds.secretly_either(
      owner: admin,
      outsiders: [bo, anonymous()],
      () => admin.post_call(Server.people.invite("Ann", "ann@example.com", :participant)),
      () => admin.post_call(Server.people.invite("Ann", "amy@example.com", :participant)),
    )
  })
}

test "while a study is open, nobody else can tell how Ann sorted" with scenarios {
  set_time_limit(20m)
  two_worlds.run(play, worlds => {
    rita = fixtures.researcher()
    id = open_study(rita)
    (ann, bo, admin) = (dealt_in(id, "ann"), dealt_in(id, "bo"), signed_in("admin"))
    _ = worlds.secretly_either(
      owner: ann,
      outsiders: [bo, rita, admin],
      () => finish(ann, id, cars_and_family),
      () => finish(ann, id, [("Papers", [0, 2, 3]), ("Fines", [1])]),
    )
    guess_by_rewording(rita, "Cars")
    guess_by_rewording(admin, "Cars")

    // Closing Ann's study would rightly show Rita the results, so they each close another.
    for (owner, other) in [(rita, admin), (admin, rita)] {
      close_and_adjust(owner, sorted_study(owner, [bo, other], "bo"), "bo")
    }
  })
}

test "after it has closed, nobody but the researcher can tell anything of how Ann sorted"
    with scenarios {
  set_time_limit(5m)
  two_worlds.run(play, worlds => {
    rita = fixtures.researcher()
    id = open_study(rita)
    (ann, bo) = (dealt_in(id, "ann"), fixtures.take_part(id, "bo", cars_and_family))
    outsiders = [copy bo, signed_in("admin")]
    _ = worlds.secretly_either(
      owner: ann,
      outsiders: outsiders,
      () => finish(ann, id, cars_and_family),
      () => {
        ann.send(Server.sorting.arrange(id, :set_aside(3)))
        finish(ann, id, [("Papers", [0, 2]), ("Fines", [1])])
      },
    )
    rita.send(closing(rita, id))

    // A sort can only be taken back in a study that's still open.
    next_id = open_study(rita)
    for outsider in outsiders {
      expect outsider.send(Server.sorting.take_back(id)) fails e
        and e.message.contains("has closed")
      _ = begin_and_finish(outsider, next_id)
      outsider.send(Server.sorting.take_back(next_id))
    }
  })
}

// Bo's account is made between the other two, and his sort ties with theirs, so the order of the
// saved sorts would show.
test "the researcher can't tell who took part, even from the results" with scenarios {
  set_time_limit(5m)
  two_worlds.run(play, worlds => {
    rita = fixtures.researcher()
    id = open_study(rita)
    ann = joined("ann")
    fixtures.take_part(id, "bo", [("CARS", [0, 1]), ("Home", [2, 3])])
    cy = joined("cy")
    _ = worlds.secretly_either(
      owner: ann,
      outsiders: [rita],
      () => begin_and_finish(ann, id),
      () => begin_and_finish(cy, id),
    )
    rita.send(closing(rita, id))
    guess_by_rewording(rita, "ann")
  })
}

fn begin_and_finish(person: TestClient, study_id: Str) -> scenarios.Reply {
  person.send(Server.sorting.begin(study_id))
  finish(person, study_id, cars_and_family)
}

// Gives a card of a new draft a title that may be part of the secret.
fn guess_by_rewording(owner: TestClient, guess: Str) {
  id = draft_study(owner)
  card = copy owner.send(Server.studies.one(id)).cards[0]
  reworded = Wording { title: guess, hint: "" }
  _ = owner.send(Server.cards.reword(id, card.id, Edit.of(card.wording, reworded)))
}

fn finish(person: TestClient, study_id: Str, plan: fixtures.Plan) -> scenarios.Reply {
  lay_out(person, study_id, plan)
  person.post_call(handing_in(person, study_id))
}

// This lists what a participant may use, so a route that's added later has to refuse them.
const not_for_participants = """
  /_calls/* except /_calls/account/* /_calls/reset/* /_calls/session /_calls/sign_out
  /_calls/sorting/*
  """

// This is called for each of two users, on one server. If the test can't make an export work, it
// prints a line to add here, and a release waits for that.
fn set_up_users(name: Str) -> Customer {
  (user, signed_out, admin) = (joined(name), joined("old-{name}"), signed_in("admin"))
  expect signed_out.post("/_calls/sign_out", "").status() == 204
  (researcher, _) = invited("researcher-{name}", :researcher)
  (leaver, leaver_id) = invited("left-{name}", :admin)
  reword_a_card(researcher, name)
  close_and_adjust(researcher, sorted_study(researcher, [user, joined("other-{name}")], name), name)

  // A study only closes once, so this one is left for the test to close.
  _ = sorted_study(researcher, [user], name)
  Customer {
    people: [researcher, copy user],
    staff: [copy admin],
    staff_only: ["/_calls/people/*", "/_calls/handover/*"],
    refused: [(signed_out, "/_calls/account/my_name"), (user, not_for_participants)],
    leavers: [(leaver, admin.new_call(Server.people.set_disabled(leaver_id, true)))],
  }
}

fn reword_a_card(owner: TestClient, name: Str) {
  id = draft_study(owner, "Card of {name}\nAnother of {name}")
  card = copy owner.send(Server.studies.one(id)).cards[0]
  reworded = Wording { ..card.wording, hint: "Hint of {name}" }
  _ = owner.send(Server.cards.reword(id, card.id, Edit.of(card.wording, reworded)))
}

fn sorted_study(owner: TestClient, participants: [TestClient], name: Str) -> Text {
  id = open_study(owner, "First of {name}\nSecond of {name}")
  for participant in participants {
    participant.send(Server.sorting.begin(id))
    _ = finish(participant, id, [("Pile of {name}", [0]), ("Heap of {name}", [1])])
  }

  id
}

fn close_and_adjust(owner: TestClient, id: Str, name: Str) {
  owner.send(closing(owner, id))
  owner.send(Server.menus.move_card(id, 1, "Pile of {name}"))
  owner.send(Server.menus.split_off(id, 1))
  _ = owner.send(Server.menus.choices(id, "Pile of {name}", Query {}))
  owner.send(Server.menus.choose_heading(id, "Pile of {name}", "Pile of {name}"))
  owner.send(Server.menus.regroup(id, Seen.of(owner.send(Server.menus.one(id)).headings), 50))
  clean(owner, id, name)
}

fn clean(owner: TestClient, id: Str, name: Str) {
  names: List<Text> = ["Pile of {name}", "Heap of {name}"]
  owner.send(Server.name_list.merge(id, names, names[0]))
  for is_struck in [true, false] {
    owner.send(Server.name_list.set_struck(id, names[0], is_struck))
  }

  owner.send(Server.name_list.separate(id, names[0]))
  owner.send(Server.sort_list.leave_out(id, 1))
}

// Returns the status of every call that shows or changes a study's cleaning.
fn try_cleaning(person: TestClient, id: Str) -> List<Int> {
  changes = [
    Server.sort_list.leave_out(id, 1),
    Server.sort_list.put_back(id, 1),
    Server.sort_list.leave_out_below(id, 2),
    Server.sort_list.put_back_all(id),
    Server.name_list.merge(id, ["Cars", "Family"], "Cars"),
    Server.name_list.separate(id, "Cars"),
    Server.name_list.set_struck(id, "Cars", true),
    Server.name_list.set_struck(id, "Cars", false),
  ]
  replies = changes.map(call => person.post_call(call)) + [
    person.post_call(Server.sort_list.page(id, Query {})),
    person.post_call(Server.name_list.page(id, Query {})),
    person.post_call(Server.menus.choices(id, "Cars", Query {})),
  ]
  Set.of(replies.map(reply => Int(reply.status()))).keys()
}

test "only its researcher sees a study's sorts and names or cleans it, and not before it closes"
    with scenarios {
  play(() => {
    rita = fixtures.researcher()
    id = open_study(rita)
    ann = fixtures.take_part(id, "ann", cars_and_family)
    fixtures.take_part(id, "bo", cars_and_family)
    expect try_cleaning(rita, id) == [403]

    rita.send(closing(rita, id))
    others = [
      (anonymous(), 401),
      (ann, 403),
      (fixtures.researcher("omar"), 404),
      (signed_in("admin"), 404),
    ]
    for (other, refusal) in others { expect try_cleaning(other, id) == [refusal] }
    expect try_cleaning(rita, id) == [200]
  })
}

test "a participant sees just the same after their sort is left out" with scenarios, test_tabs {
  play(() => {
    rita = fixtures.researcher()
    id = fixtures.closed_study(rita)
    cy = signed_in("cy")
    before = all_that_shows(cy, id)
    rita.send(Server.sort_list.leave_out(id, number_of(rita, id, "Papers")))
    expect all_that_shows(cy, id) == before
  })
}

fn all_that_shows(person: TestClient, id: Str) -> (List<sorting.Offer>, sorting.Desk, List<Text>) {
  screens = [person.open_tab("/").screen(), person.open_tab("/sort/{id}").screen()]
  (person.send(Server.sorting.offers()), person.send(Server.sorting.desk(id)), screens)
}
