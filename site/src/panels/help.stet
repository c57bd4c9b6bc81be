import widgets/dialog
import ../verdict { statue_families, statue_percent }

pub view Help(on.close) {
  <dialog.Dialog aria-label="How it works" on.close={on.close()}>
    <div class="stack">
      // The focus starts here, since on the button it would scroll the first lines out of sight.
      <h2 tabindex="-1" autofocus>"How it works"</h2>
      <p>
        <strong>"Words, not a line. "</strong>
        "The treaty names capes, streams and monuments. The border is wherever those words lead on the land as it is today."
      </p>
      <p>
        <strong>"One amendment to a generation. "</strong>
        "Once you’ve signed, the mountain erupts every 25 years, where it was smoking. After each eruption you may change a single article."
      </p>
      <p>
        <strong>"Lost landmarks. "</strong>
        "An article that names something that’s gone is flagged, and has no line. Until you amend it, the land round the gap is disputed, and so is any ground that would pass from one republic to the other."
      </p>
      <p>
        <strong>"New names. "</strong>
        "An eruption’s news lets you name the hill and the cape that it brought, which spends no amendment, and once time passes the names stand for good."
      </p>
      <p>
        <strong>"Peace. "</strong>
        "A family is at peace unless its house is disputed, its work is abroad, or it finds itself in the wrong country. Children belong to the country that they grew up in. Click any house to follow its story."
      </p>
      <p>
        <strong>"The clerk’s offers. "</strong>
        "After an eruption, press Answer on a complaint. Starting from the words that you inherited, the clerk offers one rewording at most for each article: it puts the writer at peace, would pass, and leaves most families at peace. Point at an offer, or tab to it, to see it sketched on the map. Nothing changes until you adopt one."
      </p>
      <p>
        <strong>"Your word. "</strong>
        "Adopting an offer makes it this generation’s amendment, and gives the writer’s family your word, which a star marks. Changing or withdrawing it takes your word back, and an amendment made by hand gives none. Once time passes, it binds you to their heirs too: no later amendment may take their peace. Lava still may, and then they write first, and you can answer again. Your word is saved with the game."
      </p>
      <p>
        <strong>"The statue. "</strong>
        "It needs {statue_percent}% of families at peace over the eight generations, and {statue_families} families who have your word at peace at the end. Each counts once."
      </p>
      <footer><button class="primary" on.click={on.close()}>"Back to the map"</button></footer>
    </div>
  </dialog.Dialog>
}
