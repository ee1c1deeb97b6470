// The first screen lists the studies that someone can take part in, or has.
import icons { Icon }
import ../../src/sorting { Offer, Standing }
import ./layout { Shell }

view HomeScreen() at "/" in Shell {
  live offers = await Server.sorting.offers()

  <main class="flow">
    <hgroup>
      <h1>"Help shape a new website"</h1>
      <p>"Show us which services you'd expect to find together. There are no wrong answers."</p>
    </hgroup>
    if @offers.is_empty() {
      <p class="empty">"There's no study for you to take part in just now."</p>
    }
    <ul class="tiles">
      for offer in @offers { <OfferTile offer={offer}/> }
    </ul>
    <p class="hint">
      <Icon name={icons.lock}/>
      "No other participant sees your piles, but the researcher and the site's admins can."
    </p>
  </main>
}

table status_of(is_open: Bool, standing: Standing) -> Str {
  true  | :not_started => "Open"
  true  | :sorting     => "In progress"
  true  | :handed_in   => "Handed in"
  false | :handed_in   => "Closed, and your sort was handed in"
  false | _            => "Closed before you finished"
}

view OfferTile(offer: Offer) {
  live is_to_do = offer.is_open and offer.standing != :handed_in

  <li class="card tile">
    <span class="badge" class.primary={@is_to_do} class.success={offer.standing is :handed_in}>
      {status_of(offer.is_open, offer.standing)}
    </span>
    <h2><a href="/sort/{offer.id}">{offer.title}</a></h2>
    <p class="muted">"{offer.hand_size} cards, about {minutes_for(offer.hand_size)} minutes"</p>
    <p class="onward">
      if @is_to_do { "Sort the cards" } else { "See your sort" }
      <Icon name={icons.arrow_right}/>
    </p>
  </li>
}

// This allows 20 seconds for each card, and two minutes for naming the piles.
fn minutes_for(card_count: Int) -> Int { card_count / 3 + 2 }
