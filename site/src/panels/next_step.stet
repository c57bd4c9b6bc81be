// The foot of the desk, with the one button that moves time on.
import ../animation
import ../history
import ../law/commission { generations }
import ../session
import ./new_island
import ./tally { Peace }

pub view NextStep() {
  live present = session.commission.generation()

  <footer class="next-step">
    if session.objection is some(reason) { <p class="objection" role="alert">{reason}</p> }
    <Peace/>
    <div class="row">
      if session.is_erupting {
        <button class="ghost" on.click={animation.stop()}>"Skip"</button>
      }

      // A second click on "Return" mustn't land on the button that moves time on, so it has its own
      // place.
      if session.generation < @present {
        <button on.click={session.look_at(@present)}>
          "Return to {history.year_of(@present)}"
        </button>
      }
      if session.commission.is_closed {
        <button class="primary" on.click={new_island.ask()}>"Take another post"</button>
      } else {
        <button
          class="primary"
          disabled={session.objection is not none or not session.is_open}
          on.click={session.advance()}
        >
          {label(@present)}
        </button>
      }
    </div>
  </footer>
}

fn label(generation: Int) -> Text {
  if generation == 0 { return "Sign the treaty" }
  if generation == generations - 1 { return "Write your report" }
  "Let {history.generation_years} years pass"
}
