// The top of the page: the title, the years, and the buttons for help and for another island.
import ../history
import ../law/commission { generations }
import ../session

pub view Masthead() {
  <header class="masthead">
    <h1>"The Border Follows the Shore"</h1>
    <nav aria-label="Generations">
      for generation in 0..generations {
        <button
          class="plain"
          aria-current={if generation == session.generation { "step" } else { "false" }}
          disabled={generation > session.commission.generation() or session.is_erupting}
          on.click={session.look_at(generation)}
        >
          "{history.year_of(generation)}"
        </button>
      }
    </nav>
  </header>
}
