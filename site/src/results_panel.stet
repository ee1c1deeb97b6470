// What a researcher sees once a study has closed.
import widgets/tabs
import ../../src/menus
import ../../src/progress { Progress }
import ../../src/results { Similarities }
import ./downloads { DownloadMenu }
import ./menu_editor { MenuEditor }
import ./names_tab { NamesTab }
import ./pair_list { PairList }
import ./similarity_table { SimilarityTable }
import ./site_preview { SitePreview }
import ./sorts_tab { SortsTab }

pub table ResultsTab | label: Str {
  menu               | "Menu"
  similarity         | "Similarity table"
  pairs              | "Pairs"
  preview            | "Preview"
  sorts              | "Sorts"
  names              | "Names"
}

pub view ResultsPanel(
  study_id: Text,
  titles: List<Text>,
  progress: Progress,
  edit shown: ResultsTab,
) {
  live saved_menu = Server.menus.one(study_id)
  live recounts = progress.recounts
  var found: Similarities? = none
  var has_failed = false

  // These are large, so they're only fetched again when other sorts count.
  task fetch {
    run while not @has_failed
    restart on @recounts

    @found = none
    @found = await Server.results.similarities(study_id) catch _ {
      @has_failed = true
      return
    }
  }

  <div class="row">
    <tabs.Tabs
      id="results"
      aria-label="Results"
      items={ResultsTab.all}
      selected={@shown}
      on.select={@shown = value}
    >
      view label(it) { {it.label} }
    </tabs.Tabs>
    if @found is some(found) and @saved_menu is some(menu) {
      <DownloadMenu found={found} headings={menu.headings}/>
    } else {
      // This keeps its place during a recount, so that the rows below don't jump.
      <button class="ghost end" disabled>"Download"</button>
    }
  </div>
  <tabs.Panel id="results" class="stack">
    if @shown is :sorts {
      <SortsTab study_id={study_id} titles={titles} left_out={progress.left_out}/>
    } else if @shown is :names {
      <NamesTab study_id={study_id}/>
    } else if @found is some(found) and @saved_menu is some(menu) {
      if menu.has_cleaning_changed and @shown is :menu | :preview {
        <p class="alert warning" role="status">
          "The cleaning has changed since this menu was proposed. Regroup to propose one from the results as they are now."
        </p>
      }
      if @shown is :similarity | :pairs and found.set_aside_by.any(people => people > 0) {
        <p class="muted">
          "Someone who set a card aside is counted as though they weren't dealt it."
        </p>
      }
      match @shown {
        :menu => <MenuEditor study_id={study_id} menu={menu} found={found}/>
        :similarity => <SimilarityTable found={found} headings={menu.headings}/>
        :pairs => <PairList found={found}/>
        :preview => <SitePreview titles={found.titles} headings={menu.headings}/>
        :sorts | :names => {}
      }
    } else if @has_failed {
      <div class="empty">
        <p>"The results couldn't be loaded."</p>
        <button on.click={@has_failed = false}>"Load them again"</button>
      </div>
    } else {
      <p class="empty" aria-busy="true">"Combining the sorts…"</p>
    }
  </tabs.Panel>
}
