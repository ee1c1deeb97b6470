// These tests break each rule in `State.rules` on purpose. The mutations never do, so nothing else
// would notice if a rule were weakened or removed.
import ../share/card_sort { Pile }
import ./fixtures { sample_details }
import ./study { Card, Wording }

fn ritas_study(stage: Stage) -> Study {
  cards =
    List.filled_by(2, n => Card { id: "{n}", wording: Wording { title: "Card {n}", hint: "" } })
  Study { researcher_id: "rita", details: sample_details(), cards, stage }
}

fn menu_of(headings: List<Text>) -> Menu { Menu { agreement: 50, headings } }

// Rita has one study, whose id is "s".
fn state_at(stage: Stage) -> State {
  var db = State {}
  db.studies.put("s", ritas_study(stage))
  if stage == :closed { db.menus.put("s", menu_of(["Cars", "Cars"])) }
  db
}

fn allows(before: State, user_id: Str, role: Role = :participant, change: fn(edit State)) -> Bool {
  var after = copy before, tx = saved_state.fake_tx(user_id, Moment.epoch(), role.rank())
  change(edit after)
  saved_state.run_rules(before, after, edit tx)
  tx.broken_rule is none
}

test "only an admin can set someone else's name" {
  expect allows(State {}, "ann", db => db.names.put("ann", "Ann"))
  expect not allows(State {}, "bo", :researcher, db => db.names.put("ann", "Ann"))
  expect allows(State {}, "bo", :admin, db => db.names.put("ann", "Ann"))
}

test "only its researcher can change a study" {
  draft = state_at(:draft)
  expect allows(draft, "rita", db => db.studies.remove("s"))
  expect not allows(draft, "bo", db => db.studies.remove("s"))
  expect not allows(draft, "bo", db => db.studies.put(each("s", "new"), ritas_study(:open)))
  stolen = Study { ..ritas_study(:draft), researcher_id: "bo" }
  expect not allows(draft, "bo", :researcher, db => db.studies.put("s", stolen))
}

test "an admin can take over a study as it is, unless they took part" {
  (open, admin) = (sorted_state(:open), each("ann", "bo"))
  taken = Study { ..ritas_study(:open), researcher_id: admin }
  expect allows(open, admin, :admin, db => db.studies.put("s", taken)) == (admin == "bo")
  expect not allows(state_at(:draft), admin, :admin, db => db.studies.put("s", taken))
}

test "a study goes from draft to open to closed" {
  (from, to) = (Stage.all[each(0..3)], Stage.all[each(0..3)])
  is_allowed = allows(sorted_state(from), "rita", db => { db = sorted_state(to) })
  expect is_allowed == (Int(to) - Int(from) is 0 | 1)
}

test "a study that has opened is never rewritten" {
  stage = Stage.all[each(0..3)]
  var rewritten = ritas_study(stage)
  if each(true, false) { rewritten.cards.reverse() } else { rewritten.details.hand_size = 9 }
  expect allows(state_at(stage), "rita", db => db.studies.put("s", rewritten)) == (stage == :draft)
}

fn sort_by(person_id: Str, pile_name: Str, cards: List<Size> = [0, 1]) -> Private<Sort> {
  pile = Pile { id: "p", name: pile_name, cards }
  Private(person_id, Sort { hand: Set.of(cards), piles: [pile], is_handed_in: true })
}

// Ann has handed in a sort of Rita's study.
fn sorted_state(stage: Stage) -> State {
  var db = state_at(stage)
  db.sorts.put(("s", "ann"), sort_by("ann", "Cars"))
  db
}

test "only its participant can change a sort" {
  open = sorted_state(:open)
  expect allows(open, "ann", db => db.sorts.put(("s", "ann"), sort_by("ann", "Roads")))
  expect not allows(
    open,
    each("bo", "rita"),
    :admin,
    db => db.sorts.put(("s", "ann"), sort_by("ann", "Roads")),
  )
  expect not allows(open, "bo", db => db.sorts.put(("s", "bo"), sort_by("ann", "Roads")))
  expect not allows(open, each("ann", "rita"), db => db.sorts.remove(("s", "ann")))
}

test "people only sort in an open study that isn't theirs" {
  (stage, person) = (Stage.all[each(0..3)], each("ann", "bo", "rita"))
  is_allowed =
    allows(sorted_state(stage), person, db => db.sorts.put(("s", person), sort_by(person, "Roads")))
  expect is_allowed == (stage == :open and person != "rita")
}

test "a hand never changes" {
  expect not allows(
    sorted_state(:open),
    "ann",
    db => db.sorts.put(("s", "ann"), sort_by("ann", "Cars", [0])),
  )
}

test "a deleted study leaves nothing behind" {
  expect allows(sorted_state(:open), "rita", db => { db = State {} })
  expect not allows(sorted_state(:open), "rita", db => db.studies.remove("s"))
}

test "only its researcher can change a menu" {
  edited = Menu { ..menu_of(["Cars", "Cars"]), is_edited: true }
  expect allows(sorted_state(:closed), "rita", db => db.menus.put("s", edited))
  expect not allows(sorted_state(:closed), "ann", :admin, db => db.menus.put("s", edited))
}

test "a closed study's menu has one place for each card" {
  (open, closed) = (sorted_state(:open), sorted_state(:closed))
  wrong_size = menu_of(List.filled(each(1, 3), Text("Cars")))
  expect not allows(closed, "rita", db => db.menus.put("s", wrong_size))
  expect not allows(closed, "rita", db => db.menus.remove("s"))
  expect not allows(open, "rita", db => db.studies.put("s", ritas_study(:closed)))
  expect not allows(open, "rita", db => db.menus.put("s", menu_of(["Cars", "Cars"])))
}

test "a participant wrote every heading, in a sort that they handed in to that study" {
  var closed = sorted_state(:closed)
  unfinished = Sort { ..fixtures.finished([("Roads", [0, 1])]), is_handed_in: false }
  closed.sorts.put(("s", "bo"), Private("bo", unfinished))
  closed.sorts.put(("s2", "bo"), sort_by("bo", "Pets"))
  menu = menu_of(["Cars", each("Roads", "Pets", "cars", "")])
  expect not allows(closed, "rita", db => db.menus.put("s", menu))
}

fn leaving_out(positions: [Size]) -> SavedCleaning {
  SavedCleaning { current: Cleaning(left_out: Set.of(positions)) }
}

// Ann and Cy have handed in their sorts, and Bo hasn't.
fn state_to_clean(stage: Stage = :closed) -> State {
  var db = sorted_state(stage)
  db.sorts.put(("s", "bo"), Private("bo", Sort { hand: Set.of([0, 1]) }))
  db.sorts.put(("s", "cy"), sort_by("cy", "Roads"))
  db
}

test "only a closed study's researcher can clean it" {
  (stage, person) = (each(Stage.open, Stage.closed), each("rita", "ann"))
  is_allowed =
    allows(state_to_clean(stage), person, :admin, db => db.cleanings.put("s", leaving_out([0])))
  expect is_allowed == (stage == :closed and person == "rita")
}

test "a deleted study leaves no cleaning behind" {
  var cleaned = state_to_clean()
  cleaned.cleanings.put("s", leaving_out([0]))
  expect allows(cleaned, "rita", db => { db = State {} })
  expect not allows(cleaned, "rita", db => { db = State { cleanings: copy cleaned.cleanings } })
}

test "cleaning never changes the menu" {
  expect not allows(state_to_clean(), "rita", db => {
    db.cleanings.put("s", leaving_out([0]))
    db.menus.put("s", menu_of(["Roads", "Roads"]))
  })
}

test "at least one sort counts" {
  expect allows(state_to_clean(), "rita", db => db.cleanings.put("s", leaving_out([1])))
  expect not allows(state_to_clean(), "rita", db => db.cleanings.put("s", leaving_out([0, 1])))
}
