// One of a researcher's studies. What it shows depends on the study's stage.
import calls
import router
import widgets/dialog
import ../../src/progress { Progress }
import ../../src/studies { OwnStudy }
import ./draft_panel { DraftPanel, has_cards_to_add }
import ./layout { Shell }
import ./progress_panel { Counts, ProgressPanel }
import ./results_panel { ResultsPanel, ResultsTab }
import ./study_parts { StageBadge }

view StudyScreen(id: Text, edit show: ResultsTab = :menu) at "/studies/{id}" in Shell {
  live study = await Server.studies.one(id)
  live so_far = await Server.progress.so_far(id)

  <title>{@study.details.title}</title>
  <main class="flow">
    <header>
      <hgroup>
        <h1>{@study.details.title}</h1>
        <p><StageBadge stage={@study.stage}/>" {@study.cards.size.with_noun("card", "cards")}"</p>
      </hgroup>
      <DeleteButton study={@study}/>
      if @study.stage is :draft { <OpenButton study={@study}/> }
      if @study.stage is :open { <CloseButton study_id={id} so_far={@so_far}/> }
    </header>
    match @study.stage {
      :draft => <DraftPanel study={@study}/>
      :open => <ProgressPanel study_id={id} progress={@so_far}/>
      :closed => {
        <Counts progress={@so_far} unfinished_label="Didn't finish"/>
        <ResultsPanel
          study_id={id}
          titles={@study.cards.map(card => Text(card.wording.title))}
          progress={@so_far}
          shown={edit @show}
        />
      }
    }
  </main>
}

view OpenButton(study: OwnStudy) {
  live decision = calls.deciding_on(study)
  live hand_size = min(study.details.hand_size, study.cards.size)

  action open() {
    skip if running

    if has_cards_to_add() {
      fail calls.invalid(
        "Add the cards that you've typed, or clear them, before you open the study."
      )
    }

    detail = "Anyone with an account can then take part, and is dealt {@hand_size} of the cards. You won't be able to change the cards or the details."
    if await dialog.confirm("Open this study?", detail, accept: "Open it") {
      await Server.studies.open(@decision.seen)
    }
  }

  <button class="primary" disabled={study.cards.size < 2} on.click={open()}>
    "Open the study"
  </button>
}

view CloseButton(study_id: Text, so_far: Progress) {
  action close() {
    skip if running

    shown = copy so_far  // The counts go on changing while the warning is read.
    if await dialog.confirm("Close this study?", closing_warning(shown), accept: "Close it") {
      await Server.studies.close(study_id, shown)
    }
  }

  <button
    class="primary"
    disabled={so_far.cards.all(card => card.sorted_by == 0)}
    on.click={close()}
  >
    "Close the study"
  </button>
}

fn closing_warning(so_far: Progress) -> Text {
  var warning = "It can't be reopened. The results will come from {so_far.handed_in.with_noun("sort", "sorts")}."
  if so_far.unfinished > 0 {
    warning += " {so_far.unfinished.with_noun("unfinished sort", "unfinished sorts")} won't count."
  }

  if so_far.untested_pairs > 0 {
    warning += " {so_far.untested_pairs.with_noun("pair", "pairs")} will be untested."
  }

  unsorted = so_far.cards.count(card => card.sorted_by == 0)
  if unsorted > 0 {
    warning += " {unsorted.with_noun("card", "cards")} that nobody sorted will be placed by a guess."
  }

  warning
}

view DeleteButton(study: OwnStudy) {
  live decision = calls.deciding_on(study)

  action delete() {
    skip if running

    detail = "Its cards, everyone's sorts and any results will be gone for good."
    if await dialog.confirm(
      "Delete this study?",
      detail,
      accept: "Delete it",
      is_destructive: true,
    ) {
      await Server.studies.delete(@decision.seen)
      router.replace("/studies")
    }
  }

  <button class="ghost" on.click={delete()}>"Delete"</button>
}
