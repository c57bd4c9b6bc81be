// The Border Follows the Shore. The map is on the left, and the commissioner's desk on the right.
import ./panels/desk { Desk }
import ./panels/map_table { MapTable }

view Page() {
  <div class="page light">
    <header class="masthead">
      <h1>"The Border Follows the Shore"</h1>
    </header>
    <main>
      <MapTable/>
      <Desk/>
    </main>
  </div>
}
