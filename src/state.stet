// What the server saves, and the rules that it follows. Rows are held in memory, and each change is
// synced to a log on disk before the reply is sent.
import server/members
import server/saved_state
import server/store
import ./roles { Role }
import ./study { Stage, Study }

// A form shows the message that follows each `where`.
pub type UserName = Text
  where not it.is_blank() and it.char_count() <= 100, "Enter a name of up to 100 characters."

pub type State {
  // By user id. Show these to others, and not email addresses.
  pub names: store.Table<Text, UserName> = store.Table(),
  pub studies: store.Table<Text, Study> = store.Table(),  // by id
}

pub State is store.Tables

pub const database = saved_state.Database<State>.new()

// Users sign in with an email address that they've shown is theirs. Their session is in a cookie.
pub const store_options: saved_state.Options = saved_state.Options {
  members: members.Options {
    token_transport: :cookie,
    names: :confirmed_emails,
    // So that an admin who leaves can be removed by another. Any admin can then demote or disable
    // the rest, so say that in your README.
    top_role: Role.admin.rank(),
  },
}

pub State is saved_state.Stored {
  keeps_members = true
  keeps_jobs = true
  staff_role = Role.admin.rank()  // The lowest rank for an export that takes `Staff`.

  // This runs after every change, whichever mutation, job or sign-up made it. If a rule is broken,
  // nothing is saved. `stet prove` also shows that no mutation breaks one that has a
  // `proved require`.
  fn rules(before: State, after: State, edit tx: saved_state.Tx) {
    State { names, studies } = after

    only_own_name = names.all_changes(before.names, (member_id, _, _) => member_id == tx.user_id)
    tx.guard_rule(
      "only an admin can set someone else's name",
      only_own_name or tx.role >= Role.admin.rank(),
    )

    only_own_studies = studies.all_old_rows(before.studies, it => it.researcher_id == tx.user_id)
      and studies.all_new_values(before.studies, it => it.researcher_id, id => id == tx.user_id)
    kept_own_studies = tx.keeps_rule("only its researcher can change a study", only_own_studies)
    proved require kept_own_studies

    stages_in_order = studies.all_changes(before.studies, (_, was, now) => {
      study = now else return true
      (was?.stage else Stage.draft).may_become(study.stage)
    })

    kept_stages = tx.keeps_rule("a study goes from draft to open to closed", stages_in_order)
    proved require kept_stages

    cards_are_fixed = studies.all_changes(before.studies, (_, was, now) => {
      (some(earlier), some(later)) = (was, now) else return true
      earlier.stage == :draft or (later.cards == earlier.cards and later.details == earlier.details)
    })

    kept_cards = tx.keeps_rule("a study that has opened is never rewritten", cards_are_fixed)
    proved require kept_cards
  }
}
