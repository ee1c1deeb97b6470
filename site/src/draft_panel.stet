// Where a researcher writes a study before opening it.
import calls
import editing { Draft }
import form_state
import icons { Icon }
import widgets/dialog
import ../../src/cards
import ../../src/studies { OwnStudy }
import ../../src/study { Card }
import ./card_face { CardFace }
import ./starter_cards { common_services }
import ./layout { Field }
import ./study_parts { DetailsFields }

pub view DraftPanel(study: OwnStudy) {
  <div class="columns">
    <section class="wide">
      <h2>"Cards"</h2>
      <AddCardsForm study_id={study.id}/>
      if study.cards.is_empty() {
        <div class="empty">
          <p>"There are no cards yet. Write your own, or begin with ours and change them."</p>
          <button on.click={await Server.cards.add(study.id, common_services)}>
            "Add common services"
          </button>
        </div>
      }
      <ul class="deck" tabindex="-1">
        for card in study.cards { <DraftCard study_id={study.id} card={card}/> }
      </ul>
    </section>
    <section>
      <h2>"Details"</h2>
      <DetailsSummary study={study}/>
    </section>
  </div>
}

pub fn has_cards_to_add() -> Bool { form_state.is_dirty("new-cards") }

view AddCardsForm(study_id: Text) {
  <form
    id="new-cards"
    class="add-cards"
    on.submit={
      await Server.cards.add(study_id, form)
      form.reset()
    }
  >
    <label>
      "New cards"
      <textarea name="lines" placeholder="Renew a driver's license" required></textarea>
    </label>
    <div class="row">
      <small class="muted">
        "One on each line. For a hint, add a bar: Get a permit | For building work"
      </small>
      <button class="end">"Add cards"</button>
    </div>
  </form>
}

view DraftCard(study_id: Text, card: Card) {
  live decision = calls.deciding_on(card)
  var is_editing = false

  <li class="index-card">
    <CardFace wording={card.wording}/>
    <div class="card-buttons">
      <button
        class="ghost icon small"
        aria-label="Edit {card.wording.title}"
        on.click={@is_editing = true}
      >
        <Icon name={icons.pencil}/>
      </button>
      <button
        class="ghost icon small"
        aria-label="Remove {card.wording.title}"
        on.click={await Server.cards.remove(study_id, @decision.seen)}
      >
        <Icon name={icons.x}/>
      </button>
    </div>
    if @is_editing {
      <CardEditor study_id={study_id} card={card} on.close={@is_editing = false}/>
    }
  </li>
}

view CardEditor(study_id: Text, card: Card, on.close) {
  var draft = Draft.of(card.wording)

  <dialog.Dialog aria-label="Edit a card" on.close={on.close()}>
    <form
      edits={edit @draft}
      key={card.id}
      on.submit={
        await Server.cards.reword(study_id, card.id, form)
        on.close()
      }
    >
      <h2>"Edit a card"</h2>
      <Field label="Service" value={edit @draft.title} required/>
      <Field label="Hint" value={edit @draft.hint}/>
      <footer>
        <button type="button" on.click={on.close()}>"Cancel"</button>
        <button class="primary">"Save card"</button>
      </footer>
    </form>
  </dialog.Dialog>
}

view DetailsSummary(study: OwnStudy) {
  live details = study.details
  var is_editing = false

  <dl>
    <dt>"Cards for each person"</dt>
    <dd>"Up to {@details.hand_size}"</dd>
    <dt>"Instructions"</dt>
    <dd>
      if @details.instructions.is_empty() { "None" } else { {@details.instructions} }
    </dd>
  </dl>
  <div><button on.click={@is_editing = true}>"Edit details"</button></div>
  if @is_editing {
    <DetailsEditor study={study} on.close={@is_editing = false}/>
  }
}

// This is a dialog so that the study can't be opened while it has unsaved changes.
view DetailsEditor(study: OwnStudy, on.close) {
  var draft = Draft.of(study.details)

  <dialog.Dialog aria-label="The study's details" on.close={on.close()}>
    <form
      edits={edit @draft}
      key={study.id}
      on.submit={
        await Server.studies.describe(study.id, form)
        on.close()
      }
    >
      <h2>"The study's details"</h2>
      <DetailsFields details={edit @draft}/>
      <footer>
        <button type="button" on.click={on.close()}>"Cancel"</button>
        <button class="primary">"Save details"</button>
      </footer>
    </form>
  </dialog.Dialog>
}
