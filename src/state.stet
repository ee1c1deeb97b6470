// What the server saves, and the rules that it follows. Rows are held in memory, and each change is
// synced to a log on disk before the reply is sent.
part change_rules
part saved_sorts
part valid_state

import server/members
import server/private_rows { Private }
import server/saved_state
import server/store
import ../share/card_sort { Sort }
import ../share/site_menu { Menu }
import ./cleaning { Cleaning, SavedCleaning }
import ./roles { Role }
import ./study { Stage, Study }

// This allows names that only look blank, since some were saved. A new one is an
// `account.UserName`, which doesn't.
pub type SavedUserName = Text
  where not it.is_blank() and it.char_count() <= 100, "Enter a name of up to 100 characters."

// access.stet says who may see which rows.
pub type State {
  pub names: store.Table<Text, SavedUserName> = store.Table(),  // by user id
  pub studies: store.Table<Text, Study> = store.Table(),        // by id

  // By study and participant. Each is private to its participant.
  pub sorts: store.Table<(Text, Text), Private<Sort>> = store.Table(),
  pub menus: store.Table<Text, Menu> = store.Table(),  // by study

  // By study. One that has no row has nothing cleaned.
  pub cleanings: store.Table<Text, SavedCleaning> = store.Table(),
}

pub State is store.Tables

pub const database = saved_state.Database<State>.new()

// Users sign in with an email address that they've shown is theirs. Their session is in a cookie.
pub const store_options: saved_state.Options = saved_state.Options {
  members: members.Options {
    token_transport: :cookie,
    names: :confirmed_emails,
    // So that an admin who leaves can be removed by another. Any admin can then demote or disable
    // the rest, so say that in your README.
    top_role: Role.admin.rank(),
  },
}

pub State is saved_state.Stored {
  keeps_members = true
  keeps_jobs = true
  staff_role = Role.admin.rank()  // The lowest rank for an export that takes `Staff`.

  // This runs after every change, whichever mutation, job or sign-up made it. If a rule is broken,
  // nothing is saved. `stet prove` also shows that no mutation breaks one that has a
  // `proved require`.
  fn rules(before: State, after: State, edit tx: saved_state.Tx) {
    State { names, studies: _, sorts, menus, cleanings } = after

    only_own_name = names.all_changes(before.names, (member_id, _, _) => member_id == tx.user_id)
    tx.guard_rule(
      "only an admin can set someone else's name",
      only_own_name or tx.role >= Role.admin.rank(),
    )

    study_rules(before, after, edit tx)
    sort_rules(before, after, edit tx)
    menu_rules(before, after, edit tx)
    cleaning_rules(before, after, edit tx)

    // The last rules look inside sorts, which main.stet allows here and not in a helper.
    hands_are_fixed = sorts.all_changes(before.sorts, (_, was, now) => {
      (some(earlier), some(later)) = (was, now) else return true
      reader = private_rows.read_as(earlier.owner)
      later.read(reader)?.hand == earlier.read(reader)?.hand
    })

    kept_hands = tx.keeps_rule("a hand never changes", hands_are_fixed)
    proved require kept_hands

    headings_were_written = menus.all_changes(before.menus, (id, _, now) => {
      menu = now else return true
      var written = Set<Text>()
      for stored in sorts.all().under(id).values() {
        if stored.read(private_rows.read_as(stored.owner)) is some(sort) and sort.is_handed_in {
          for pile in sort.piles { written.add(pile.name) }
        }
      }

      menu.headings.all(heading => written.has(heading))
    })

    tx.guard_rule("a participant wrote every heading", headings_were_written)

    some_sort_counts = cleanings.all_changes(before.cleanings, (id, _, now) => {
      saved = now else return true
      var handed_in = sorts.all().under(id).map(row => {
        stored = row.value()
        stored.read(private_rows.read_as(stored.owner))?.is_handed_in == true
      })

      handed_in.retain(it => it)
      not saved.current.counted(handed_in).is_empty()
    })

    tx.guard_rule("at least one sort counts", some_sort_counts)

    // This proof doesn't rest on the guards above. Only the tests that break a rule skip it.
    if not tx.skips_proof {
      proved require if before.has_valid_menus() { after.has_valid_menus() }
      proved require if before.has_valid_sorts() { after.has_valid_sorts() }
    }
  }
}
