// The Border Follows the Shore. The map is on the left, and the commissioner's desk on the right.
import ./map/chart { Chart }
import ./panels/articles { Articles }
import ./panels/next_step { NextStep }
import ./panels/tally { Tally }

view Page() {
  <div class="page light">
    <header class="masthead">
      <h1>"The Border Follows the Shore"</h1>
    </header>
    <main>
      <section class="map" aria-label="Map"><Chart/></section>
      <section class="desk" aria-label="The commissioner’s desk">
        <Tally/>
        <div class="papers"><Articles/></div>
        <NextStep/>
      </section>
    </main>
  </div>
}
