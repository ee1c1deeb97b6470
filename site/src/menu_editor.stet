// The proposed menu, with the evidence for each section.
import calls
import icons { Icon }
import extra/sortable
import widgets/dialog
import widgets/menus as popups { Menu, MenuItem }
import ../../share/pair_tally { between }
import ../../share/site_menu { Agreement, Section, headings_at_hand, sections_of }
import ../../src/menus { ShownMenu }
import ../../src/naming { Suggestion }
import ../../src/results { Similarities }
import ./heading_picker { HeadingPicker }

pub view MenuEditor(study_id: Text, menu: ShownMenu, found: Similarities) {
  // A move shows at once, and goes back if it can't be saved.
  live moves = Server.menus.move_card.pending
    .filter(call => call.args.study_id == study_id)
    .map(call => (call.args.card, call.args.heading))
  live sections = sections_of(after_moves(menu.headings, @moves))
  live lists = @sections.map(section => section.cards)
  live board =
    sortable.board(@lists, card => card, card => found.titles[card], on.move: drop(value))

  fn drop(move: sortable.Move<Size>) {
    section = @sections.get(move.to.list) else return
    Server.menus.move_card(study_id, move.id, section.heading)
  }

  <div class="menu-top">
    <p class="muted">
      <b>"{@sections.size.with_noun("section", "sections")}. "</b>
      if menu.is_edited {
        "You've adjusted the proposed menu. "
      } else {
        "This is the proposed menu. "
      }
      "Participants wrote every heading. A card's figure is how often it shared a pile with the rest of its section."
    </p>
    <RegroupForm study_id={study_id} menu={menu} key={menu.agreement}/>
  </div>
  <div class="piles" tabindex="-1">
    for at, section in @sections {
      <div class="pile">
        <SectionTop
          study_id={study_id}
          section={section}
          is_struck={menu.struck_headings.has(section.heading)}
          agreement={between(found.tallies, section.cards, section.cards).percent()}
          suggestions={menu.suggestions.get(section.heading) else []}
          on.choose={Server.menus.choose_heading(study_id, section.heading, value)}
        />
        <sortable.Column
          board={@board}
          index={at}
          label="Cards under {section.heading}"
          class="card-list"
        >
          view row(card) {
            <PlacedCard card={card} section={section} found={found}/>
            <MoveMenu
              study_id={study_id}
              card={card}
              title={found.titles[card]}
              sections={@sections}
            />
          }
        </sortable.Column>
      </div>
    }
  </div>
}

fn after_moves(saved: [Text], moves: [(Size, Text)]) -> List<Text> {
  var headings: List<Text> = saved
  for (card, heading) in moves { headings[card] = heading }
  headings
}

view RegroupForm(study_id: Text, menu: ShownMenu) {
  live decision = calls.deciding_on(menu.headings)
  var agreement: Agreement = menu.agreement

  action regroup() {
    skip if running

    detail = "The cards that you moved and the headings that you chose will be reset."
    if menu.is_edited
        and not (await dialog.confirm("Regroup the cards?", detail, accept: "Regroup them")) {
      return
    }

    await Server.menus.regroup(study_id, @decision.seen, @agreement)
  }

  <div class="regroup">
    <label>
      <span>"Group cards at " <b>"{@agreement}%"</b> " similarity"</span>
      <input
        type="range"
        aria-label="Similarity needed"
        min="5"
        max="100"
        step="5"
        value={edit @agreement}
      />
    </label>
    <button on.click={regroup()}>"Regroup"</button>
  </div>
}

view SectionTop(
  study_id: Text,
  section: Section,
  is_struck: Bool,
  agreement: Int?,
  suggestions: List<Suggestion>,
  on.choose: Text,
) {
  live others = suggestions.filter(it => it.heading != section.heading)
  var is_picking = false

  <div class="pile-top">
    <h2>{section.heading}</h2>
    if is_struck { <span class="badge warning">"Struck"</span> }
    if agreement is some(percent) {
      <span class="badge" class.success={percent >= 60}>"{percent}% alike"</span>
    }
  </div>
  <div class="suggestions">
    if suggestions.first_where(it => it.heading == section.heading) is some(chosen) {
      <small class="muted">"Written by {chosen.people.with_noun("person", "people")}"</small>
    }
    if not @others.is_empty() {
      <Menu class="ghost small" aria-label="Other headings for {section.heading}">
        view label() { "Other headings" <Icon name={icons.chevron_down}/> }
        for other in @others {
          <MenuItem on.click={on.choose(other.heading)}>
            "{other.heading} ({other.people.with_noun("person", "people")})"
          </MenuItem>
        }
        if @others.size == headings_at_hand {
          <MenuItem on.click={@is_picking = true}>"All other headings…"</MenuItem>
        }
      </Menu>
    }
  </div>
  if @is_picking {
    <HeadingPicker
      study_id={study_id}
      heading={section.heading}
      on.choose={on.choose(value)}
      on.close={@is_picking = false}
    />
  }
}

view PlacedCard(card: Size, section: Section, found: Similarities) {
  <div class="placed-card">
    <span class="card-title">{found.titles[card]}</span>
    if found.set_aside_by[card] > 0 {
      <small class="unknown warning">
        "{found.set_aside_by[card].with_noun("person", "people")} didn't know it"
      </small>
    }
  </div>
  if found.tallies[card][card].dealt == 0 {
    <span class="fit badge warning" data-tip="No sort that counts has this card in a pile">
      "A guess"
    </span>
  } else if between(found.tallies, [card], section.cards).percent() is some(percent) {
    <small class="fit muted">"{percent}%"</small>
  } else if section.cards.size > 1 {
    <span class="fit badge warning">"Untested"</span>
  }
}

view MoveMenu(study_id: Text, card: Size, title: Str, sections: List<Section>) {
  <Menu class="ghost icon" aria-label="Put {title} under">
    view label() { <Icon name={icons.corner_down_right}/> }
    for section in sections if not section.cards.has(card) {
      <MenuItem on.click={Server.menus.move_card(study_id, card, section.heading)}>
        {section.heading}
      </MenuItem>
    }
    if sections.any(section => section.cards.has(card) and section.cards.size > 1) {
      <MenuItem on.click={Server.menus.split_off(study_id, card)}>
        <Icon name={icons.plus}/>"A section of its own"
      </MenuItem>
    }
  </Menu>
}
