// What the server saves, and the rules that it follows. Rows are held in memory, and each change is
// synced to a log on disk before the reply is sent.
import server/members
import server/private_rows { Private }
import server/saved_state
import server/store
import ../share/card_sort { Sort }
import ../share/site_menu { Menu }
import ./roles { Role }
import ./study { Stage, Study }

// A form shows the message that follows each `where`.
pub type UserName = Text
  where not it.is_blank() and it.char_count() <= 100, "Enter a name of up to 100 characters."

// access.stet says who may see which rows.
pub type State {
  pub names: store.Table<Text, UserName> = store.Table(),  // by user id
  pub studies: store.Table<Text, Study> = store.Table(),   // by id

  // By study and participant. Each is private to its participant.
  pub sorts: store.Table<(Text, Text), Private<Sort>> = store.Table(),
  pub menus: store.Table<Text, Menu> = store.Table(),  // by study
}

pub State is store.Tables

pub const database = saved_state.Database<State>.new()

// Users sign in with an email address that they've shown is theirs. Their session is in a cookie.
pub const store_options: saved_state.Options = saved_state.Options {
  members: members.Options {
    token_transport: :cookie,
    names: :confirmed_emails,
    // So that an admin who leaves can be removed by another. Any admin can then demote or disable
    // the rest, so say that in your README.
    top_role: Role.admin.rank(),
  },
}

pub State is saved_state.Stored {
  keeps_members = true
  keeps_jobs = true
  staff_role = Role.admin.rank()  // The lowest rank for an export that takes `Staff`.

  // This runs after every change, whichever mutation, job or sign-up made it. If a rule is broken,
  // nothing is saved. `stet prove` also shows that no mutation breaks one that has a
  // `proved require`.
  fn rules(before: State, after: State, edit tx: saved_state.Tx) {
    State { names, studies, sorts, menus } = after

    only_own_name = names.all_changes(before.names, (member_id, _, _) => member_id == tx.user_id)
    tx.guard_rule(
      "only an admin can set someone else's name",
      only_own_name or tx.role >= Role.admin.rank(),
    )

    // All that anyone else can do is take it over, if they're an admin who didn't take part.
    only_own_studies = studies.all_changes(before.studies, (id, was, now) => {
      if was is some(study) and study.researcher_id != tx.user_id {
        now == Study { ..study, researcher_id: tx.user_id }
          and tx.role >= Role.admin.rank()
          and not sorts.has((id, tx.user_id))
      } else {
        now is none or now?.researcher_id == tx.user_id
      }
    })

    kept_own_studies = tx.keeps_rule("only its researcher can change a study", only_own_studies)
    proved require kept_own_studies

    stages_in_order = studies.all_changes(before.studies, (_, was, now) => {
      study = now else return true
      (was?.stage else Stage.draft).may_become(study.stage)
    })

    kept_stages = tx.keeps_rule("a study goes from draft to open to closed", stages_in_order)
    proved require kept_stages

    cards_are_fixed = studies.all_changes(before.studies, (_, was, now) => {
      (some(earlier), some(later)) = (was, now) else return true
      earlier.stage == :draft or (later.cards == earlier.cards and later.details == earlier.details)
    })

    kept_cards = tx.keeps_rule("a study that has opened is never rewritten", cards_are_fixed)
    proved require kept_cards

    // A sort is only removed along with its study, so nobody can trade in a hand for another.
    only_own_sorts = sorts.all_changes(before.sorts, ((study_id, person_id), _, now) => {
      stored = now else return not studies.has(study_id)
      person_id == tx.user_id and stored.owner == person_id
    })

    kept_own_sorts = tx.keeps_rule("only its participant can change a sort", only_own_sorts)
    proved require kept_own_sorts

    may_take_part = sorts.all_changes(before.sorts, ((study_id, person_id), _, now) => {
      now is none
        or (studies.get(study_id) is some(study)
          and study.stage == :open
          and study.researcher_id != person_id)
    })

    kept_taking_part =
      tx.keeps_rule("people only sort in an open study that isn't theirs", may_take_part)
    proved require kept_taking_part

    hands_are_fixed = sorts.all_changes(before.sorts, (_, was, now) => {
      (some(earlier), some(later)) = (was, now) else return true
      reader = private_rows.read_as(earlier.owner)
      later.read(reader)?.hand == earlier.read(reader)?.hand
    })

    kept_hands = tx.keeps_rule("a hand never changes", hands_are_fixed)
    proved require kept_hands

    none_left_behind = studies.all_changes(before.studies, (id, _, now) => {
      now is not none or (sorts.count_under(id) == 0 and not menus.has(id))
    })

    tx.guard_rule("a deleted study leaves nothing behind", none_left_behind)

    only_own_menus = menus.all_changes(
      before.menus,
      (id, _, _) => before.studies.get(id)?.researcher_id == tx.user_id,
    )
    kept_own_menus = tx.keeps_rule("only its researcher can change a menu", only_own_menus)
    proved require kept_own_menus

    menus_fit = menus.all_changes(before.menus, (id, _, _) => after.menu_fits(id))
      and studies.all_changes(before.studies, (id, was, now) => {
        was?.stage == :closed or now?.stage != :closed or after.menu_fits(id)
      })

    kept_menus_fit = tx.keeps_rule("a closed study's menu has one place for each card", menus_fit)
    proved require kept_menus_fit

    headings_were_written = menus.all_changes(before.menus, (id, _, now) => {
      menu = now else return true
      var written = Set<Text>()
      for stored in sorts.all().under(id).values() {
        if stored.read(private_rows.read_as(stored.owner)) is some(sort) and sort.is_handed_in {
          for pile in sort.piles { written.add(pile.name) }
        }
      }

      menu.headings.all(heading => written.has(heading))
    })

    tx.guard_rule("a participant wrote every heading", headings_were_written)
  }
}

// A study has a menu just when it's closed, and that has a heading for each of its cards.
pub fn State.menu_fits(self, study_id: Str) -> Bool {
  study = @studies.get(study_id) else return not @menus.has(study_id)
  menu = @menus.get(study_id) else return study.stage != :closed
  study.stage == :closed and menu.headings.size == study.cards.size
}
