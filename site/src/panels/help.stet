import widgets/dialog

pub view Help(on.close) {
  <dialog.Dialog aria-label="How it works" on.close={on.close()}>
    <div class="stack">
      <h2>"How it works"</h2>
      <p>
        <strong>"Words, not a line. "</strong>
        "The treaty names capes, streams and monuments. The border is wherever those words lead on the land as it is today."
      </p>
      <p>
        <strong>"One amendment to a generation. "</strong>
        "Once you’ve signed, the mountain erupts every 25 years, where it was smoking. After each eruption you may change a single article."
      </p>
      <p>
        <strong>"Lost landmarks. "</strong>
        "An article that names something that’s gone is flagged, and has no line. Until you amend it, the land round the gap is disputed, and so is any ground that would pass from one republic to the other."
      </p>
      <p>
        <strong>"Peace. "</strong>
        "A family is at peace unless its house is disputed, its work is abroad, or it finds itself in the wrong country. Children belong to the country that they grew up in. Click any house to follow its story."
      </p>
      <footer><button class="primary" on.click={on.close()}>"Back to the map"</button></footer>
    </div>
  </dialog.Dialog>
}
