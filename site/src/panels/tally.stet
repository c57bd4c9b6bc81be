// The figures that are always on show: who has how much, and how many are content with it.
import ../session
import ../settlement

pub view Tally() {
  live percents = session.settled.percents
  live census = session.settled.census

  <section class="tally" aria-label="The state of the island">
    <dl>
      <Share side="vesper" name="Vesper" percent={@percents.vesper} houses={@census.vesper.size}/>
      <Share
        side="disputed"
        name="Disputed"
        percent={@percents.disputed}
        houses={@census.disputed.size}
      />
      <Share side="matin" name="Matin" percent={@percents.matin} houses={@census.matin.size}/>
    </dl>
    <div class="land-bar" aria-hidden="true">
      <span class="vesper" style.width="{@percents.vesper}%"></span>
      <span class="disputed" style.width="{@percents.disputed}%"></span>
      <span class="matin" style.width="{@percents.matin}%"></span>
    </div>
  </section>
}

view Share(side: Literal, name: Str, percent: Int, houses: Int) {
  <div class={side}>
    <dt>{name}</dt>
    <dd>"{houses.with_noun("house", "houses")} · " <span>"{percent}% land"</span></dd>
  </div>
}

pub view Peace() {
  live lots = session.settled.lots

  <p class="peace" role="status">
    <strong>"{settlement.at_peace(@lots)} of {@lots.size}"</strong>
    " families at peace"
  </p>
}
