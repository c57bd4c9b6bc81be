// The foot of the desk, with the one button that moves time on.
import ../session
import ./tally { Peace }

pub view NextStep() {
  live objection = if session.is_drafting { session.settled.objection() } else { none }

  <footer class="next-step">
    if @objection is some(reason) { <p class="objection" role="alert">{reason}</p> }
    <Peace/>
    <div class="row">
      if session.is_erupting {
        <button class="ghost" on.click={session.end_eruption()}>"Skip"</button>
      }
      <button
        class="primary"
        disabled={@objection is not none or not session.is_open}
        on.click={session.advance()}
      >
        if session.is_drafting { "Sign the treaty" } else { "Let 25 years pass" }
      </button>
    </div>
  </footer>
}
