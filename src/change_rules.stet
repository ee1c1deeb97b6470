// Most of `State.rules`. A row `was` none before it's added, and is `now` none once it's removed.
part of state

fn study_rules(before: State, after: State, edit tx: saved_state.Tx) {
  State { studies, sorts, .. } = after

  // All that anyone else can do to a study is take it over, if they're an admin who didn't take
  // part.
  only_own_studies = studies.all_changes(before.studies, (id, was, now) => {
    if was is some(study) and study.researcher_id != tx.user_id {
      now == Study { ..study, researcher_id: tx.user_id }
        and tx.role >= Role.admin.rank()
        and not sorts.has((id, tx.user_id))
    } else {
      now is none or now?.researcher_id == tx.user_id
    }
  })

  kept_own_studies = tx.keeps_rule("only its researcher can change a study", only_own_studies)
  proved require kept_own_studies

  stages_in_order = studies.all_changes(before.studies, (_, was, now) => {
    study = now else return true
    (was?.stage else Stage.draft).may_become(study.stage)
  })

  kept_stages = tx.keeps_rule("a study goes from draft to open to closed", stages_in_order)
  proved require kept_stages

  cards_are_fixed = studies.all_changes(before.studies, (_, was, now) => {
    (some(earlier), some(later)) = (was, now) else return true
    earlier.stage == :draft or (later.cards == earlier.cards and later.details == earlier.details)
  })

  kept_cards = tx.keeps_rule("a study that has opened is never rewritten", cards_are_fixed)
  proved require kept_cards
}

fn sort_rules(before: State, after: State, edit tx: saved_state.Tx) {
  State { studies, sorts, menus, cleanings, .. } = after

  // A sort is only removed along with its study, so nobody can trade in a hand for another.
  only_own_sorts = sorts.all_changes(before.sorts, ((study_id, person_id), _, now) => {
    stored = now else return not studies.has(study_id)
    person_id == tx.user_id and stored.owner == person_id
  })

  kept_own_sorts = tx.keeps_rule("only its participant can change a sort", only_own_sorts)
  proved require kept_own_sorts

  may_take_part = sorts.all_changes(before.sorts, ((study_id, person_id), _, now) => {
    now is none
      or (studies.get(study_id) is some(study)
        and study.stage == :open
        and study.researcher_id != person_id)
  })

  kept_taking_part =
    tx.keeps_rule("people only sort in an open study that isn't theirs", may_take_part)
  proved require kept_taking_part

  none_left_behind = studies.all_changes(before.studies, (id, _, now) => {
    now is not none or (sorts.count_under(id) == 0 and not menus.has(id) and not cleanings.has(id))
  })

  kept_none_left_behind = tx.keeps_rule("a deleted study leaves nothing behind", none_left_behind)
  proved require kept_none_left_behind
}

fn menu_rules(before: State, after: State, edit tx: saved_state.Tx) {
  State { studies, menus, .. } = after

  only_own_menus = menus.all_changes(
    before.menus,
    (id, _, _) => before.studies.get(id)?.researcher_id == tx.user_id,
  )
  kept_own_menus = tx.keeps_rule("only its researcher can change a menu", only_own_menus)
  proved require kept_own_menus

  menus_fit = menus.all_changes(before.menus, (id, _, _) => after.menu_fits(id))
    and studies.all_changes(before.studies, (id, was, now) => {
      was?.stage == :closed or now?.stage != :closed or after.menu_fits(id)
    })

  kept_menus_fit = tx.keeps_rule("a closed study's menu has one place for each card", menus_fit)
  proved require kept_menus_fit
}

fn cleaning_rules(before: State, after: State, edit tx: saved_state.Tx) {
  State { menus, cleanings, .. } = after

  only_own_results = cleanings.all_changes(before.cleanings, (id, _, now) => {
    before.studies.get(id) is some(study)
      and study.researcher_id == tx.user_id
      and (now is none or study.stage == :closed)
  })

  kept_own_results =
    tx.keeps_rule("only a closed study's researcher can clean it", only_own_results)
  proved require kept_own_results

  menus_stay = cleanings.all_changes(before.cleanings, (id, was, now) => {
    saved = now else return true
    saved.current == (was else SavedCleaning {}).current or menus.get(id) == before.menus.get(id)
  })

  kept_menus = tx.keeps_rule("cleaning never changes the menu", menus_stay)
  proved require kept_menus
}

// A study has a menu just when it's closed, and that has a heading for each of its cards.
pub fn State.menu_fits(self, study_id: Str) -> Bool {
  study = @studies.get(study_id) else return not @menus.has(study_id)
  menu = @menus.get(study_id) else return study.stage != :closed
  study.stage == :closed and menu.headings.size == study.cards.size
}
