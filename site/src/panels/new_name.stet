// The button that names one of an eruption's landmarks, and its dialog.
import widgets/dialog
import ../land/landmark { LandmarkId }
import ../session
import ../spelling

pub view NewName(id: LandmarkId) {
  var is_asking = false

  surveyed = session.era.land.landmarks.get(id) else return
  title = if surveyed.kind == :cape { "Name the cape" } else { "Name the hill" }

  <button class="small" on.click={@is_asking = true}>{title}</button>
  if @is_asking {
    <dialog.Dialog aria-label={title} on.close={@is_asking = false}>
      <Question id={id} title={title} surveyors_name={surveyed.name} on.close={@is_asking = false}/>
    </dialog.Dialog>
  }
}

view Question(id: LandmarkId, title: Str, surveyors_name: Str, on.close) {
  var typed = session.commission.names.get(id)?.text else ""
  var refusal: Text? = none

  fn confirm() {
    @refusal = session.give_name(id, @typed)
    if @refusal is none { on.close() }
  }

  <form on.submit={confirm()}>
    <h2>{title}</h2>
    <p>
      "The surveyors call it {surveyors_name}. You can change your mind until time passes or you write your report, and then the name stands for good."
    </p>
    <label>
      "Name"
      <input
        autofocus
        autocomplete="off"
        dir="auto"
        placeholder={surveyors_name}
        aria-invalid={@refusal is not none}
        value={edit @typed}
        on.input={@refusal = none}
      />
    </label>
    <p class="muted">
      "Up to {spelling.most_characters} characters. Leave it empty for the surveyors’ name."
    </p>
    if @refusal is some(reason) { <p class="danger" role="alert">{reason}</p> }
    <footer>
      <button type="button" on.click={on.close()}>"Cancel"</button>
      <button class="primary">"Confirm"</button>
    </footer>
  </form>
}
