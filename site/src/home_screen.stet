// The first screen.
import ./layout { Shell }

view HomeScreen() at "/" in Shell {
  <main class="flow">
    <h1>"Help shape a new website"</h1>
    <p class="empty">"No studies are open just now. Please come back later."</p>
  </main>
}
