// What a researcher sees while a study is open.
import browser { window }
import icons { Icon }
import extra/data_table
import widgets/toasts
import ../../src/progress { CardProgress, Progress }

pub view ProgressPanel(study_id: Text, progress: Progress) {
  task live { await Server.follow_changes() }

  <Counts progress={progress} unfinished_label="Still sorting"/>
  <div class="columns">
    <section class="wide">
      <h2>"Cards"</h2>
      <CoverageTable cards={progress.cards}/>
    </section>
    <section>
      <h2>"Invite people"</h2>
      <p>"Anyone who has an account can take part. The link takes them straight to this study."</p>
      <div>
        <button on.click={copy_link(study_id)}><Icon name={icons.link}/>"Copy the link"</button>
      </div>
      <p class="hint">
        <Icon name={icons.door_closed}/>
        "Everyone's piles stay hidden, even from you, until you close the study, which needs at least one sort with a pile. After closing you'll see the combined results, and each sort without its maker's name."
      </p>
      <p class="hint">
        <Icon name={icons.shuffle}/>
        "Each new hand favors the cards and pairs that have been dealt least."
      </p>
    </section>
  </div>
}

pub view Counts(progress: Progress, unfinished_label: Str) {
  <dl class="stats">
    <div><dt>"Handed in"</dt><dd>{progress.handed_in.with_commas()}</dd></div>
    if progress.left_out > 0 {
      <div><dt>"Left out"</dt><dd>{progress.left_out.with_commas()}</dd></div>
    }
    <div><dt>{unfinished_label}</dt><dd>{progress.unfinished.with_commas()}</dd></div>
    <div><dt>"Pairs tested"</dt><dd>{progress.tested_pairs.with_commas()}</dd></div>
    <div><dt>"Pairs untested"</dt><dd>{progress.untested_pairs.with_commas()}</dd></div>
  </dl>
}

view CoverageTable(cards: List<CardProgress>) {
  live columns = [
    data_table.column("title", "Card", cell_class: "wrap"),
    data_table.column("sorted_by", "Sorted by"),
    data_table.column("untested_pairs", "Untested pairs"),
  ]
  live table = data_table.table(cards, card => card.title, @columns, default_sort: "sorted_by")

  <data_table.Table table={@table} label="Each card's progress"/>
  <data_table.Footer table={@table}/>
}

action copy_link(study_id: Text) {
  skip if running

  link = "{window.location.origin}/sort/{study_id}"
  if await Clipboard.write(link) {
    toasts.show("The link is copied.", kind: :success)
  } else {
    toasts.show("This browser wouldn't copy it. The link is {link}", duration: 0s)
  }
}
