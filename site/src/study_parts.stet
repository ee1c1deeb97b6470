// The parts that several of a researcher's screens have.
import editing { Draft }
import ../../src/study { Details, Stage }
import ./layout { Field }

pub view StageBadge(stage: Stage) {
  match stage {
    :draft => <span class="badge">"Draft"</span>
    :open => <span class="badge success">"Open"</span>
    :closed => <span class="badge primary">"Closed"</span>
  }
}

pub view DetailsFields(edit details: Draft<Details>) {
  <Field label="Title" value={edit @details.title} required/>
  <div>
    <label>"Instructions" <textarea rows="3" value={edit @details.instructions}></textarea></label>
    <small class="muted">
      "Optional. Say what the website is for, without suggesting any groups."
    </small>
  </div>
  <Field
    label="Cards for each person"
    hint="If the study has fewer cards than this, everyone is dealt all of them."
    type="number"
    value={edit @details.hand_size}
    required
  />
}
