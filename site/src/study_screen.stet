// One of a researcher's studies. What it shows depends on the study's stage.
import ../../src/studies
import ./draft_panel { DraftPanel }
import ./layout { Shell }
import ./study_parts { StageBadge }

view StudyScreen(id: Text) at "/studies/{id}" in Shell {
  live study = await Server.studies.one(id)

  <title>{@study.details.title}</title>
  <main class="flow">
    <header>
      <hgroup>
        <h1>{@study.details.title}</h1>
        <p><StageBadge stage={@study.stage}/>" {@study.cards.size.with_noun("card", "cards")}"</p>
      </hgroup>
    </header>
    <DraftPanel study={@study}/>
  </main>
}
