// A closed study's menu. Its researcher can adjust it, but never writes a heading.
import calls { Seen }
import extra/data_table { Query, ServerPage }
import server/backend { User }
import ../share/site_menu { Agreement, Menu, sections_of }
import ./access
import ./cleaning { Cleaned }
import ./heading_choices { HeadingChoices }
import ./name_list { has_words }
import ./naming { Suggestion }
import ./proposal
import ./state { State }

// `suggestions` has each section's own name and the best of its others, by its heading.
pub data ShownMenu {
  agreement: Agreement,
  headings: List<Text>,
  is_edited: Bool,
  has_cleaning_changed: Bool,
  struck_headings: List<Text>,
  suggestions: Map<Text, List<Suggestion>>,
}

export query one(user: User, db: State, study_id: Text) -> ShownMenu {
  claim succeeds == access.may_see_results(db, user, study_id)
  claim if succeeds { db.menus.row(study_id)?.headings == result.headings }

  Menu { agreement, headings, is_edited } = access.own_menu(db, user, study_id)
  has_cleaning_changed = access.own_cleaning(db, user, study_id).has_changed()
  results = cleaned(db, user, study_id)
  sections = sections_of(headings)
  struck_headings = sections.map(it => it.heading).filter(it => results.names.struck.has(it))
  options = HeadingChoices(headings, results)
  suggestions = Map.of(sections, section => (section.heading, options.at_hand(section)))
  ShownMenu { agreement, headings, is_edited, has_cleaning_changed, struck_headings, suggestions }
}

// All the other names that a section may take, with the best first. There can be thousands.
export query choices(
  user: User,
  db: State,
  study_id: Text,
  heading: Text,
  query: Query,
) -> ServerPage<Suggestion> {
  claim succeeds
    == (access.may_see_results(db, user, study_id) and headings_in(db, study_id).has(heading))

  menu = access.own_menu(db, user, study_id)
  check_has_section(menu, heading)
  cards = sections_of(menu.headings).filter(it => it.heading == heading).flat_map(it => it.cards)
  options = HeadingChoices(menu.headings, cleaned(db, user, study_id))
  words = query.search_words()
  var names = options.given_to(cards)
  names.retain(it => has_words(it.heading, words) and options.verdict(it.heading, heading) is :free)
  query.page_of(names)
}

export mutation choose_heading(
  user: User,
  edit db: State,
  study_id: Text,
  current: Text,
  chosen: Text,
) {
  // Just that section is renamed, and it isn't merged with another.
  spec was = headings_in(old db, study_id)
  claim if succeeds {
    every card, earlier in was {
      headings_in(db, study_id).get(card) is some(now)
        and (if earlier == current {
          naming.is_same_name(chosen, now) and (now == current or not was.has(now))
        } else {
          now == earlier
        })
    }
  }

  // A struck name never comes into the menu.
  claim if succeeds {
    every now in headings_in(db, study_id) { was.has(now) or not is_struck(db, study_id, now) }
  }

  menu = access.own_menu(db, user, study_id)
  check_has_section(menu, current)
  options = HeadingChoices(menu.headings, cleaned(db, user, study_id))
  heading = options.usual_spelling(chosen) else fail calls.invalid(
    "A heading has to be a name that a participant wrote, and that's listed under Names."
  )
  match options.verdict(heading, current) {
    :struck | :own(true) => fail calls.invalid("That name is struck, so it can't be chosen.")
    :taken => fail calls.invalid("Another section already has that heading.")
    :own(false) => return
    :free => {}
  }

  headings = menu.headings.map(other => if other == current { heading } else { other })
  db.menus.put(study_id, Menu { ..menu, headings, is_edited: true })
}

export mutation move_card(user: User, edit db: State, study_id: Text, card: Size, heading: Text) {
  spec was = headings_in(old db, study_id)
  claim succeeds
    == (access.may_see_results(old db, user, study_id) and card < was.size and was.has(heading))
  claim if succeeds {
    card < was.size and headings_in(db, study_id) == was.with_item_at(card, heading)
  }

  menu = access.own_menu(db, user, study_id)
  check_has_section(menu, heading)
  db.menus.put(study_id, with_card_under(menu, card, heading))
}

// Gives a card a section of its own, under the best of its names that isn't in use or struck.
export mutation split_off(user: User, edit db: State, study_id: Text, card: Size) {
  spec was = headings_in(old db, study_id)
  claim if succeeds {
    card < was.size
      and headings_in(db, study_id).get(card) is some(heading)
      and headings_in(db, study_id) == was.with_item_at(card, heading)
      and not was.has(heading)
      and not is_struck(db, study_id, heading)
      and naming.was_given((old db).cleaned(study_id).sorts, heading, card)
  }

  menu = access.own_menu(db, user, study_id)
  options = HeadingChoices(menu.headings, cleaned(db, user, study_id))
  given = options.given_to([card])
  best = given.first_where(it => options.verdict(it.heading) is :free) else fail calls.invalid(
    "Nobody gave this card a name that isn't already in the menu, struck or left out."
  )
  db.menus.put(study_id, with_card_under(menu, card, best.heading))
}

// This throws away the researcher's own changes, so it needs the headings that they saw.
export mutation regroup(
  user: User,
  edit db: State,
  study_id: Text,
  seen: Seen<List<Text>>,
  agreement: Agreement,
) {
  claim if succeeds {
    db.studies.row(study_id) is some(closed)
      and db.menus.row(study_id) == proposal.propose(
        closed.cards.size,
        db.cleaned(study_id).sorts,
        agreement,
        db.cleaned(study_id).names.struck,
      )
  }

  seen.check_unchanged(access.own_menu(db, user, study_id).headings)
  card_count = access.own_study(db, user, study_id).cards.size
  Cleaned { sorts, names } = take cleaned(db, user, study_id)
  menu = proposal.propose(card_count, sorts, agreement, names.struck)
    else fail calls.invalid("No sort that counts has a pile. Put one back before you regroup.")

  // `State.rules` needs this for its proof about headings.
  prove every heading in menu.headings {
    db.was_written(study_id, heading) or db.cleaning_of(study_id).current.is_chosen(heading)
  }

  db.menus.put(study_id, menu)
  _ = db.cleanings.update(study_id, saved => { saved.proposed_with = saved.current })
}

fn cleaned(db: State, user: User, study_id: Str) -> Cleaned {
  claim succeeds == access.may_see_results(db, user, study_id)
  claim if succeeds { db.handed_in(study_id).size <= Size.max_items() }
  claim if succeeds { identical(result, db.cleaned(study_id)) }

  // `State.rules` needs this for its proof about headings.
  claim if succeeds {
    every name: Text {
      if naming.was_written(result.sorts, name) {
        db.was_written(study_id, name) or db.cleaning_of(study_id).current.is_chosen(name)
      }
    }
  }

  access.Findings { sorts, cleaning, .. } = take access.findings(db, user, study_id)
  cleaning.applied_to(sorts)
}

spec fn headings_in(db: State, study_id: Str) -> [Text] { db.menus.row(study_id)?.headings else [] }

spec fn is_struck(db: State, study_id: Str, name: Str) -> Bool {
  db.cleaned(study_id).names.struck.has(name)
}

fn check_has_section(menu: Menu, heading: Str) {
  if not menu.headings.has(heading) { fail calls.invalid("That section is no longer in the menu.") }
}

fn with_card_under(take menu: Menu, card: Size, heading: Str) -> Menu {
  if card >= menu.headings.size { fail calls.invalid("This study has no such card.") }
  if menu.headings[card] != heading { menu.is_edited = true }
  menu.headings[card] = heading
  menu
}
