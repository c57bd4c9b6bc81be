// The top of the page: the title, the years, and the buttons for help and for another island.
import icons { Icon }
import ../history
import ../law/commission { generations }
import ../session
import ./help { Help }
import ./new_island

pub view Masthead() {
  var is_helping = false

  <header class="masthead">
    <h1>"The Border Follows the Shore"</h1>
    <nav aria-label="Generations">
      for generation in 0..generations {
        <button
          class="plain"
          aria-current={if generation == session.generation { "step" } else { "false" }}
          disabled={generation > session.commission.generation() or session.is_erupting}
          on.click={session.look_at(generation)}
        >
          "{history.year_of(generation)}"
        </button>
      }
    </nav>
    <div class="tools">
      <button class="plain" on.click={@is_helping = true}>
        <Icon name={icons.circle_question_mark}/><span>"How it works"</span>
      </button>
      <button class="plain" on.click={new_island.ask()}>
        <Icon name={icons.sailboat}/><span>"Another island"</span>
      </button>
    </div>
  </header>
  if @is_helping { <Help on.close={@is_helping = false}/> }
  <new_island.NewIsland/>
}
