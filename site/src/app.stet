// The Border Follows the Shore. The map is on the left, and the commissioner's desk on the right.
import ./panels/desk { Desk }
import ./panels/map_table { MapTable }
import ./panels/masthead { Masthead }
import ./law/commission { Commission }
import ./law/sitting { Sitting }
import ./naming
import ./terms

// No handler can move time on without asking the republics.
claim never uses Commission.advance except [terms.hand_on]

// Nor can one put words in force, or give the commissioner's word, but by saying what the
// commissioner did.
claim never uses Commission.reword except [Sitting.make]
claim never uses Commission.give_word except [Sitting.make]

// Nor can one give a name without its being checked.
claim never uses Commission.set_name except [naming.give]

view Page() {
  <div class="page light">
    <Masthead/>
    <main>
      <MapTable/>
      <Desk/>
    </main>
  </div>
}
