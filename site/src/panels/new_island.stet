// The dialog that starts a commission on another island, or again on the same one.
import widgets/dialog
import ../land/names
import ../law/commission { IslandNumber }
import ../session

var is_asking = false

pub fn ask() { @is_asking = true }

pub view NewIsland() {
  if @is_asking {
    <dialog.Dialog aria-label="Another island" on.close={@is_asking = false}>
      <Choice/>
    </dialog.Dialog>
  }
}

view Choice() {
  var number: IslandNumber? = IslandNumber.of(1 + Random.below(9999))

  fn begin() {
    if session.begin_again(@number else return) { @is_asking = false }
  }

  <form on.submit={begin()}>
    <h2>"Another island"</h2>
    <p>
      "A number always gives the same island and the same eruptions, so you can try one again, or pass it to a friend. "
      "You are now on {names.island(session.commission.island)}, number {session.commission.island}."
    </p>
    <label>"Island number" <input inputmode="numeric" value={edit @number}/></label>
    <p class="muted">"Sailing puts an end to the treaty that you have now."</p>
    <footer>
      // The focus starts here, so that a second press of Enter doesn't end the game.
      <button type="button" autofocus on.click={@is_asking = false}>"Stay here"</button>
      <button class="primary" disabled={@number is none}>"Set sail"</button>
    </footer>
  </form>
}
