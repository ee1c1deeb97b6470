// The menu as the website's visitors might see it, with nothing of the study in it.
import icons { Icon }
import ../../share/site_menu { sections_of }

pub view SitePreview(titles: List<Text>, headings: List<Text>) {
  <div class="website">
    <p class="masthead"><Icon name={icons.landmark}/>"What do you need to do?"</p>
    <div class="site-menu">
      for section in sections_of(headings) {
        <div>
          <h2>{section.heading}</h2>
          <ul>
            for card in section.cards { <li>{titles[card]}</li> }
          </ul>
        </div>
      }
    </div>
  </div>
}
