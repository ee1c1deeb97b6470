// Where a participant is dealt their cards, sorts them and hands them in.
import calls { Seen }
import icons { Icon }
import ../../share/card_sort { Sort, Step }
import ../../src/sorting { DealtCard, Offer }
import ./board { Board, FinishedPiles }
import ./layout { Shell }
import ./pile_name { PileNameField }

view SortScreen(id: Text) at "/sort/{id}" in Shell {
  live desk = await Server.sorting.desk(id)

  <title>{@desk.offer.title}</title>
  match @desk.sort {
    none => <Introduction offer={@desk.offer}/>
    some(sort) if @desk.offer.is_open and not sort.is_handed_in => <Sorting
      offer={@desk.offer}
      saved={sort}
      cards={@desk.cards}
    />
    some(sort) => <Finished offer={@desk.offer} sort={sort} cards={@desk.cards}/>
  }
}

view Introduction(offer: Offer) {
  <main class="flow narrow">
    <h1>{offer.title}</h1>
    if not offer.instructions.is_empty() { <p class="instructions">{offer.instructions}</p> }
    <ol class="steps">
      <li><b>"You're dealt {offer.hand_size} cards."</b>" Each is a government service."</li>
      <li>
        <b>"Sort them into piles."</b>
        " Put together what you'd look for in the same place, and set aside any card that you don't know."
      </li>
      <li><b>"Name each pile."</b>" Your words may become a heading on the website."</li>
    </ol>
    <div class="who-sees">
      <h2>"Who sees your sort"</h2>
      <p>"No other participant sees your sort."</p>
      <p>
        "Once the study closes, the researcher may see your piles and what you called them, but isn't given your name or email address."
      </p>
      <p>"They may see which cards you set aside, even before it closes."</p>
      <p>
        "The researcher might still guess whose sort it is, so keep personal details out of your pile names."
      </p>
      <p>
        "The site's admins can get to see any study's sorts, and may work out whose each is, including yours."
      </p>
    </div>
    <div>
      <button class="primary" on.click={await Server.sorting.begin(offer.id)}>
        "Deal my cards"
      </button>
    </div>
  </main>
}

view Sorting(offer: Offer, saved: Sort, cards: List<DealtCard>) {
  // A step shows at once, and goes back if it can't be saved.
  live unsaved = Server.sorting.arrange.pending
    .filter(call => call.args.study_id == offer.id)
    .map(call => call.args.step)
  live sort = after_all(saved, @unsaved)

  action hand_in() {
    skip if running

    // allow(unchecked-edit): the sort changes with each of their moves, and they can take it back.
    await Server.sorting.hand_in(offer.id, Seen.of(@sort))
  }

  <main class="flow full-width">
    <header>
      <hgroup>
        <h1>{offer.title}</h1>
        <p role="status">
          {@sort.what_is_left() else "All sorted. Hand it in when you're happy with it."}
        </p>
      </hgroup>
      <button class.primary={@sort.what_is_left() is none} on.click={hand_in()}>
        "Hand in my sort"
      </button>
    </header>
    if not offer.instructions.is_empty() { <p class="instructions">{offer.instructions}</p> }
    <Board sort={@sort} cards={cards} on.step={Server.sorting.arrange(offer.id, value)}>
      view name_field(pile, number) {
        <PileNameField study_id={offer.id} saved={saved} pile={pile} number={number}/>
      }
    </Board>
    <p class="hint">
      <Icon name={icons.lock}/>"Each move is saved, so you can stop and come back later."
    </p>
  </main>
}

fn after_all(saved: Sort, steps: [Step]) -> Sort {
  var sort = copy saved
  for step in steps {
    if sort.after(step) is some(next) { sort = next }
  }

  sort
}

view Finished(offer: Offer, sort: Sort, cards: List<DealtCard>) {
  <main class="flow">
    <header>
      <h1>{offer.title}</h1>
      if offer.is_open {
        <button on.click={await Server.sorting.take_back(offer.id)}>"Take it back"</button>
      }
    </header>
    <p class="alert" class.success={sort.is_handed_in} role="status">
      if offer.is_open {
        "Thank you! Your sort is handed in. If you take it back, it won't count until you hand it in again."
      } else if sort.is_handed_in {
        "This study has closed, and your sort was handed in. Thank you!"
      } else {
        "This study closed before you handed in your sort, so it wasn't counted."
      }
    </p>
    <FinishedPiles sort={sort} cards={cards}/>
  </main>
}
