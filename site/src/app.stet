// The Border Follows the Shore. The map is on the left, and the commissioner's desk on the right.
import ./map/chart { Chart }
import ./panels/desk { Desk }

view Page() {
  <div class="page light">
    <header class="masthead">
      <h1>"The Border Follows the Shore"</h1>
    </header>
    <main>
      <section class="map" aria-label="Map"><Chart/></section>
      <Desk/>
    </main>
  </div>
}
