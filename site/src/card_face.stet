// What's written on a card.
import ../../src/study { Wording }

pub view CardFace(wording: Wording) {
  <div class="card-face">
    <span class="card-title">{wording.title}</span>
    if not wording.hint.is_empty() { <small class="muted">{wording.hint}</small> }
  </div>
}
