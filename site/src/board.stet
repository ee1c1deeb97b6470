// The cards and piles of one sort. A card is moved by dragging it, by the keys, or from its menu.
import icons { Icon }
import page
import extra/sortable
import widgets/menus
import ../../share/card_sort { Pile, PileId, Sort, Step }
import ../../share/lookalikes { looks_blank }
import ../../src/sorting { DealtCard }
import ./card_face { CardFace }

// Where a card can be dropped. `new_pile` is always empty, since a card dropped there starts a
// pile.
type Area = unsorted | pile(Pile) | new_pile | set_aside

// `name_field` is given each pile and its number.
pub view Board(sort: Sort, cards: List<DealtCard>, name_field: view(Pile, Int), on.step: Step) {
  live sorted_count = cards.size - cards_in(:unsorted, sort, cards).size

  // The sortable board knows each area by its position here, which is also the order for the keys.
  live areas: List<Area> =
    [Area.unsorted] + sort.piles.map(pile => Area.pile(pile)) + [Area.new_pile, Area.set_aside]
  live lists = @areas.map(area => cards_in(area, sort, cards))
  live board =
    sortable.board(@lists, card => card.number, card => card.wording.title, on.move: drop(value))

  fn index_of(area: Area) -> Size { @areas.find(area) else panic("the board has every area") }

  fn drop(move: sortable.Move<Size>) {
    on.step(match @areas[move.to.list] {
      :unsorted => :pick_up(move.id)
      :pile(pile) => :place(move.id, pile.id, move.before)
      :new_pile => :place(move.id, new_pile_id(), move.before)
      :set_aside => :set_aside(move.id)
    })
  }

  <div class="board" tabindex="-1">
    <div class="pile tray">
      <div class="pile-top">
        <h2>"Your cards"</h2>
        <small class="muted">"{@sorted_count} of {cards.size} sorted"</small>
      </div>
      <progress aria-label="Cards sorted" max={cards.size} value={@sorted_count}></progress>
      <sortable.Column
        board={@board}
        index={index_of(:unsorted)}
        label="Unsorted cards"
        class="card-list"
      >
        view row(card) {
          <MovableCard card={card} sort={sort} on.step={on.step(value)}/>
        }
      </sortable.Column>
    </div>
    <div class="piles">
      for at, pile in sort.piles {
        <div class="pile">
          <div class="pile-top">
            name_field(pile, at + 1)
            <button
              class="ghost icon"
              aria-label="Break up pile {at + 1}"
              data-tip="Put its cards back"
              on.click={on.step(:break_up(pile.id))}
            >
              <Icon name={icons.undo_2}/>
            </button>
          </div>
          <sortable.Column
            board={@board}
            index={index_of(:pile(pile))}
            label="Cards in {pile_label(pile, at)}"
            class="card-list"
          >
            view row(card) {
              <MovableCard card={card} sort={sort} on.step={on.step(value)}/>
            }
          </sortable.Column>
        </div>
      }
      <div class="new-pile">
        <p>
          <Icon name={icons.plus}/>"Drag a card here to start a pile, or use the arrow on the card."
        </p>
        <sortable.Column
          board={@board}
          index={index_of(:new_pile)}
          label="Start a pile"
          class="card-list"
        >
          view row(card) { <CardFace wording={card.wording}/> }
        </sortable.Column>
      </div>
      <div class="set-aside">
        <h2>"Set aside"</h2>
        <p class="muted">
          "There's no need to guess. Drag a card here, or use its arrow and choose “I don't know this”."
        </p>
        <sortable.Column
          board={@board}
          index={index_of(:set_aside)}
          label="Cards set aside"
          class="card-list"
        >
          view row(card) {
            <MovableCard card={card} sort={sort} on.step={on.step(value)}/>
          }
        </sortable.Column>
      </div>
    </div>
  </div>
}

view MovableCard(card: DealtCard, sort: Sort, on.step: Step) {
  <CardFace wording={card.wording}/>
  <menus.Menu class="ghost icon" aria-label="Put {card.wording.title} in">
    view label() { <Icon name={icons.corner_down_right}/> }
    for at, pile in sort.piles if not pile.cards.has(card.number) {
      <menus.MenuItem on.click={on.step(:place(card.number, pile.id, none))}>
        {pile_label(pile, at)}
      </menus.MenuItem>
    }
    <menus.MenuItem on.click={on.step(:place(card.number, new_pile_id(), none))}>
      <Icon name={icons.plus}/>"A new pile"
    </menus.MenuItem>
    if not sort.set_aside.has(card.number) {
      <menus.MenuItem on.click={on.step(:set_aside(card.number))}>
        <Icon name={icons.circle_help}/>"I don't know this"
      </menus.MenuItem>
    }
    if not sort.unsorted().has(card.number) {
      <menus.MenuItem on.click={on.step(:pick_up(card.number))}>
        <Icon name={icons.undo_2}/>"Back with your cards"
      </menus.MenuItem>
    }
  </menus.Menu>
}

// A sort that can't be changed.
pub view FinishedPiles(sort: Sort, cards: List<DealtCard>) {
  <div class="piles">
    for at, pile in sort.piles {
      <div class="pile">
        <div class="pile-top"><h2>{pile_label(pile, at)}</h2></div>
        <ul class="card-list">
          for card in cards_in(:pile(pile), sort, cards) {
            <li><CardFace wording={card.wording}/></li>
          }
        </ul>
      </div>
    }
    if not sort.set_aside.is_empty() {
      <div class="set-aside">
        <h2>"Set aside"</h2>
        <ul class="card-list">
          for card in cards_in(:set_aside, sort, cards) {
            <li><CardFace wording={card.wording}/></li>
          }
        </ul>
      </div>
    }
  </div>
}

fn cards_in(area: Area, sort: Sort, cards: [DealtCard]) -> List<DealtCard> {
  match area {
    :unsorted => look_up(cards, sort.unsorted())
    :pile(pile) => look_up(cards, pile.cards)
    :new_pile => []
    :set_aside => cards.filter(card => sort.set_aside.has(card.number))
  }
}

fn look_up(cards: [DealtCard], numbers: [Size]) -> List<DealtCard> {
  numbers.flat_map(number => cards.filter(card => card.number == number))
}

fn pile_label(pile: Pile, position: Size) -> Text {
  if looks_blank(pile.name) { "Pile {position + 1}" } else { pile.name }
}

fn new_pile_id() -> PileId { PileId.of(page.uuid()) else panic("a UUID has 36 bytes") }
