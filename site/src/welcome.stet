// What a visitor sees, at any address that needs an account.
import icons { Icon }
import ./sign_in { SignInForm }

pub view Welcome() {
  <main class="welcome">
    <div class="pitch">
      <p class="name"><Icon name={icons.door_closed}/>"Closed Door Card Sort"</p>
      <h1>"Where would you look for it?"</h1>
      <p>
        "Sort government services into piles that make sense to you, and name the piles in your own words. Everyone's sorts are combined into the menu of a new website."
      </p>
      <div class="fan" aria-hidden="true">
        <span>"Renew a driver's license"</span>
        <span>"Pay a parking ticket"</span>
        <span>"Report a pothole"</span>
      </div>
      <p class="hint">
        <Icon name={icons.lock}/>
        "No other participant sees your piles, but the researcher and the site's admins can."
      </p>
    </div>
    <SignInForm/>
  </main>
}
