// The Border Follows the Shore. The map is on the left, and the commissioner's desk on the right.
import ./panels/desk { Desk }
import ./panels/map_table { MapTable }
import ./panels/masthead { Masthead }
import ./law/commission { Commission }
import ./terms

// No handler can move time on without asking the republics.
claim never uses Commission.advance except [terms.hand_on]

view Page() {
  <div class="page light">
    <Masthead/>
    <main>
      <MapTable/>
      <Desk/>
    </main>
  </div>
}
