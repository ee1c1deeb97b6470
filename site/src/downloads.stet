// A closed study's results, as spreadsheets.
import browser { File }
import csv
import icons { Icon }
import widgets/menus
import ../../share/site_menu { sections_of }
import ../../src/results { Similarities }
import ./pair_list { pairs_of }

pub view DownloadMenu(found: Similarities, headings: List<Text>) {
  <menus.Menu class="ghost end">
    view label() { <Icon name={icons.download}/> "Download" }
    <menus.MenuItem on.click={download("menu.csv", menu_sheet(found, headings))}>
      "The menu, as CSV"
    </menus.MenuItem>
    <menus.MenuItem on.click={download("pairs.csv", pairs_sheet(found))}>
      "Every pair, as CSV"
    </menus.MenuItem>
  </menus.Menu>
}

fn menu_sheet(found: Similarities, headings: [Text]) -> csv.Writer {
  var sheet = csv.Writer.for_people(',', [:words, :words])
  sheet.write_row(["Heading", "Card", "Sorted by"])
  for section in sections_of(headings) {
    for card in section.cards {
      sheet.write_row([section.heading, found.titles[card], "{found.tallies[card][card].dealt}"])
    }
  }

  sheet
}

fn pairs_sheet(found: Similarities) -> csv.Writer {
  var sheet = csv.Writer.for_people(',', [:words, :words])
  sheet.write_row(["Card", "Other card", "In one pile", "Dealt both", "Similarity (%)"])
  for pair in pairs_of(found) {
    similarity = pair.similarity.map(percent => "{percent}") else "untested"
    sheet.write_row([pair.first, pair.second, "{pair.together}", "{pair.dealt}", similarity])
  }

  sheet
}

// Excel needs the byte order mark to read the file as UTF-8.
fn download(name: Str, take sheet: csv.Writer) {
  Files.download(File(["\u{feff}{sheet.take_text()}"], name))
}
