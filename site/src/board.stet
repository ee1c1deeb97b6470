// The cards and piles of one sort. A card is moved by dragging it, by the keys, or from its menu.
import icons { Icon }
import page
import extra/sortable
import widgets/menus
import ../../share/card_sort { Pile, PileId, Sort, Step }
import ../../share/lookalikes { looks_blank }
import ../../src/sorting { DealtCard }
import ./card_face { CardFace }

// `name_field` is given each pile and its number.
pub view Board(sort: Sort, cards: List<DealtCard>, name_field: view(Pile, Int), on.step: Step) {
  live unsorted = look_up(cards, sort.unsorted())

  // The unsorted cards come first, then each pile, an empty list that starts a new pile, and last
  // the cards that are set aside.
  live lists: List<List<DealtCard>> =
    [@unsorted] + sort.piles.map(pile => look_up(cards, pile.cards)) + [[], set_aside(sort, cards)]
  live board =
    sortable.board(@lists, card => card.number, card => card.wording.title, on.move: drop(value))

  fn drop(move: sortable.Move<Size>) {
    if move.to.list == 0 { return on.step(:pick_up(move.id)) }
    if move.to.list == @lists.size - 1 { return on.step(:set_aside(move.id)) }
    pile_id = sort.piles.get(move.to.list - 1)?.id else new_pile_id()
    on.step(:place(move.id, pile_id, move.before))
  }

  <div class="board" tabindex="-1">
    <div class="pile tray">
      <div class="pile-top">
        <h2>"Your cards"</h2>
        <small class="muted">"{cards.size - @unsorted.size} of {cards.size} sorted"</small>
      </div>
      <progress
        aria-label="Cards sorted"
        max={cards.size}
        value={cards.size - @unsorted.size}
      ></progress>
      <sortable.Column board={@board} index={0} label="Unsorted cards" class="card-list">
        view row(card) {
          <MovableCard card={card} sort={sort} on.step={on.step(value)}/>
        }
      </sortable.Column>
    </div>
    <div class="piles">
      for at, pile in sort.piles {
        <div class="pile">
          <div class="pile-top">
            name_field(pile, at + 1)
            <button
              class="ghost icon"
              aria-label="Break up pile {at + 1}"
              data-tip="Put its cards back"
              on.click={on.step(:break_up(pile.id))}
            >
              <Icon name={icons.undo_2}/>
            </button>
          </div>
          <sortable.Column
            board={@board}
            index={at + 1}
            label="Cards in {pile_label(pile, at)}"
            class="card-list"
          >
            view row(card) {
              <MovableCard card={card} sort={sort} on.step={on.step(value)}/>
            }
          </sortable.Column>
        </div>
      }
      <div class="new-pile">
        <p>
          <Icon name={icons.plus}/>"Drag a card here to start a pile, or use the arrow on the card."
        </p>
        <sortable.Column
          board={@board}
          index={sort.piles.size + 1}
          label="Start a pile"
          class="card-list"
        >
          view row(card) { <CardFace wording={card.wording}/> }
        </sortable.Column>
      </div>
      <div class="set-aside">
        <h2>"Set aside"</h2>
        <p class="muted">
          "There's no need to guess. Drag a card here, or use its arrow and choose “I don't know this”."
        </p>
        <sortable.Column
          board={@board}
          index={@lists.size - 1}
          label="Cards set aside"
          class="card-list"
        >
          view row(card) {
            <MovableCard card={card} sort={sort} on.step={on.step(value)}/>
          }
        </sortable.Column>
      </div>
    </div>
  </div>
}

view MovableCard(card: DealtCard, sort: Sort, on.step: Step) {
  <CardFace wording={card.wording}/>
  <menus.Menu class="ghost icon" aria-label="Put {card.wording.title} in">
    view label() { <Icon name={icons.corner_down_right}/> }
    for at, pile in sort.piles if not pile.cards.has(card.number) {
      <menus.MenuItem on.click={on.step(:place(card.number, pile.id, none))}>
        {pile_label(pile, at)}
      </menus.MenuItem>
    }
    <menus.MenuItem on.click={on.step(:place(card.number, new_pile_id(), none))}>
      <Icon name={icons.plus}/>"A new pile"
    </menus.MenuItem>
    if not sort.set_aside.has(card.number) {
      <menus.MenuItem on.click={on.step(:set_aside(card.number))}>
        <Icon name={icons.circle_help}/>"I don't know this"
      </menus.MenuItem>
    }
    if not sort.unsorted().has(card.number) {
      <menus.MenuItem on.click={on.step(:pick_up(card.number))}>
        <Icon name={icons.undo_2}/>"Back with your cards"
      </menus.MenuItem>
    }
  </menus.Menu>
}

// A sort that can't be changed.
pub view FinishedPiles(sort: Sort, cards: List<DealtCard>) {
  <div class="piles">
    for at, pile in sort.piles {
      <div class="pile">
        <div class="pile-top"><h2>{pile_label(pile, at)}</h2></div>
        <ul class="card-list">
          for card in look_up(cards, pile.cards) { <li><CardFace wording={card.wording}/></li> }
        </ul>
      </div>
    }
    if not sort.set_aside.is_empty() {
      <div class="set-aside">
        <h2>"Set aside"</h2>
        <ul class="card-list">
          for card in set_aside(sort, cards) { <li><CardFace wording={card.wording}/></li> }
        </ul>
      </div>
    }
  </div>
}

fn set_aside(sort: Sort, cards: [DealtCard]) -> List<DealtCard> {
  cards.filter(card => sort.set_aside.has(card.number))
}

fn look_up(cards: [DealtCard], numbers: [Size]) -> List<DealtCard> {
  numbers.flat_map(number => cards.filter(card => card.number == number))
}

fn pile_label(pile: Pile, position: Size) -> Text {
  if looks_blank(pile.name) { "Pile {position + 1}" } else { pile.name }
}

fn new_pile_id() -> PileId { PileId.of(page.uuid()) else panic("a UUID has 36 bytes") }
