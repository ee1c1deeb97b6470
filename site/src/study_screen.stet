// One of a researcher's studies. What it shows depends on the study's stage.
import calls
import router
import widgets/dialog
import ../../src/progress
import ../../src/studies { OwnStudy }
import ./draft_panel { DraftPanel }
import ./layout { Shell }
import ./progress_panel { ProgressPanel }
import ./study_parts { StageBadge }

view StudyScreen(id: Text) at "/studies/{id}" in Shell {
  live study = await Server.studies.one(id)
  live so_far = await Server.progress.so_far(id)

  <title>{@study.details.title}</title>
  <main class="flow">
    <header>
      <hgroup>
        <h1>{@study.details.title}</h1>
        <p><StageBadge stage={@study.stage}/>" {@study.cards.size.with_noun("card", "cards")}"</p>
      </hgroup>
      <DeleteButton study={@study}/>
      if @study.stage is :draft { <OpenButton study={@study}/> }
    </header>
    if @study.stage is :draft { <DraftPanel study={@study}/> } else { <ProgressPanel study_id={id} progress={@so_far}/> }
  </main>
}

view OpenButton(study: OwnStudy) {
  live decision = calls.deciding_on(study)
  live hand_size = min(study.details.hand_size, study.cards.size)

  action open() {
    skip if running

    detail = "Anyone with an account can then take part, and is dealt {@hand_size} of the cards. You won't be able to change the cards or the details."
    if await dialog.confirm("Open this study?", detail, accept: "Open it") {
      await Server.studies.open(@decision.seen)
    }
  }

  <button class="primary" disabled={study.cards.size < 2} on.click={open()}>
    "Open the study"
  </button>
}

view DeleteButton(study: OwnStudy) {
  live decision = calls.deciding_on(study)

  action delete() {
    skip if running

    detail = "Its cards, everyone's sorts and any results will be gone for good."
    if await dialog.confirm(
      "Delete this study?",
      detail,
      accept: "Delete it",
      is_destructive: true,
    ) {
      await Server.studies.delete(@decision.seen)
      router.replace("/studies")
    }
  }

  <button class="ghost" on.click={delete()}>"Delete"</button>
}
