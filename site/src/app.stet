// The Border Follows the Shore. The map is on the left, and the commissioner's desk on the right.
import ./panels/desk { Desk }
import ./panels/map_table { MapTable }
import ./panels/masthead { Masthead }

view Page() {
  <div class="page light">
    <Masthead/>
    <main>
      <MapTable/>
      <Desk/>
    </main>
  </div>
}
