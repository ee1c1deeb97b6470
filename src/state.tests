// These tests break each rule in `State.rules` on purpose. The mutations never do, so nothing else
// would notice if a rule were weakened or removed.
import ./fixtures { sample_details }
import ./study { Stage }

fn ritas_study(stage: Stage) -> Study {
  Study { researcher_id: "rita", details: sample_details(), stage }
}

// Rita has one study, whose id is "s".
fn state_at(stage: Stage) -> State {
  var db = State {}
  db.studies.put("s", ritas_study(stage))
  db
}

fn allows(before: State, user_id: Str, role: Role = :participant, change: fn(edit State)) -> Bool {
  var after = copy before, tx = saved_state.fake_tx(user_id, Moment.epoch(), role.rank())
  change(edit after)
  saved_state.run_rules(before, after, edit tx)
  tx.broken_rule is none
}

test "only an admin can set someone else's name" {
  expect allows(State {}, "ann", db => db.names.put("ann", "Ann"))
  expect not allows(State {}, "bo", :researcher, db => db.names.put("ann", "Ann"))
  expect allows(State {}, "bo", :admin, db => db.names.put("ann", "Ann"))
}

test "only its researcher can change a study" {
  draft = state_at(:draft)
  expect allows(draft, "rita", db => db.studies.remove("s"))
  expect not allows(draft, "bo", db => db.studies.remove("s"))
  expect not allows(draft, "bo", db => db.studies.put(each("s", "new"), ritas_study(:open)))
  stolen = Study { ..ritas_study(:draft), researcher_id: "bo" }
  expect not allows(draft, "bo", :researcher, db => db.studies.put("s", stolen))
}
