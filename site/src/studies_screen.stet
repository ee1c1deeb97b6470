// A researcher's studies.
import editing { Draft }
import icons { Icon }
import router
import widgets/dialog
import ../../src/account
import ../../src/handover
import ../../src/studies { ListedStudy }
import ../../src/study { Details }
import ./layout { Shell }
import ./study_parts { DetailsFields, StageBadge }

view StudiesScreen() at "/studies" in Shell {
  live own = await Server.studies.mine()
  live is_admin = await Server.account.is_admin()
  var is_creating = false

  <title>"Your studies"</title>
  <main class="flow">
    <header>
      <hgroup>
        <h1>"Your studies"</h1>
        <p>"Write the cards, let people sort them, and close the study to get a menu."</p>
      </hgroup>
      <button class="primary" on.click={@is_creating = true}>
        <Icon name={icons.plus}/>"New study"
      </button>
    </header>
    if @own.is_empty() { <p class="empty">"You haven't started a study yet."</p> }
    <ul class="tiles">
      for listed in @own { <StudyTile listed={listed}/> }
    </ul>
    if @is_admin { <LeftBehind/> }
    if @is_creating { <NewStudyDialog on.close={@is_creating = false}/> }
  </main>
}

view StudyTile(listed: ListedStudy) {
  <li class="card tile">
    <StageBadge stage={listed.stage}/>
    <h2><a href="/studies/{listed.id}">{listed.title}</a></h2>
    <p class="muted">
      {listed.card_count.with_noun("card", "cards")}
      if listed.stage != :draft { ", {listed.handed_in.with_noun("sort", "sorts")} handed in" }
    </p>
  </li>
}

view LeftBehind() {
  live left = Server.handover.left_behind()

  if @left is some(left) and not left.is_empty() {
    <section>
      <h2>"Studies whose researcher has left"</h2>
      <ul class="list">
        for it in left {
          <li>
            <div>{it.title}</div>
            <StageBadge stage={it.stage}/>
            <button
              aria-label="Take over {it.title}"
              on.click={await Server.handover.take_over(it.id)}
            >
              "Take over"
            </button>
          </li>
        }
      </ul>
    </section>
  }
}

view NewStudyDialog(on.close) {
  var draft = Draft<Details>.blank()

  <dialog.Dialog aria-label="Start a study" on.close={on.close()}>
    <form
      edits={edit @draft}
      key={1}
      on.submit={
        id = await Server.studies.create(form)
        router.push("/studies/{id}")
      }
    >
      <h2>"Start a study"</h2>
      <DetailsFields details={edit @draft}/>
      <footer>
        <button type="button" on.click={on.close()}>"Cancel"</button>
        <button class="primary">"Create study"</button>
      </footer>
    </form>
  </dialog.Dialog>
}
