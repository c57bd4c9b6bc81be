# The Border Follows the Shore

Two small republics share a volcano, and you are their boundary commissioner. You word the border
by landmarks: "halfway between the capes", "along the stream to its mouth". Then lava builds new
coast and turns the streams, and the same words give a different line.

1. **Word the treaty** by choosing its phrases and landmarks. The map follows each change.
2. **Sign it.** The mountain erupts every 25 years, where it was smoking.
3. **Read your letters,** and amend one article if you like. Answer a letter, and the clerk offers
   amendments that would put its writer at peace. Adopt one, and that family has your word. Click a
   house to follow its family, or a year to look back. The news lets you name the new hill and cape.
4. After eight generations, **a report** says how many families you kept at peace, and how those who
   have your word fared.

The game is saved in the browser. Each number from 1 to 9999 is another island.

    stet run --watch    # serves it at http://127.0.0.1:8080
    stet test           # the page tests need Chromium
    stet prove
    stet release        # writes the site to site/dist

It's written in Stet, whose pages are experimental. This one has been tried only in Chromium.

## The rules, and what's proved

**The drawn border always follows the current wording, applied to the current land.** Only words
are saved, and the line is traced afresh, even in each frame of an eruption.
- Proved: the border is worked out from the wording and the land that it's given, and so are the
  countries if it has no gap. Each article, the opening too, goes by the landmarks that it names. It
  ends at its place, at the nearest shore, abreast of its place or at its stream's end, as its phrase
  says, and one that follows a stream leaves none of the rest of it out. Each after the first starts
  where the one before it ends. In every year and frame, the shore and the streams are worked out
  from that moment's ground. The square of each cell's distance from the shore is exact.
- Only tested: the rest of the measuring that those proofs take as given, which is finding the
  shore, the halfway point along it, that square's root, a contour, the way that water runs and the
  last land due north or south. So are the way that a line takes over high ground or along a contour,
  that both its ends touch the sea, and that the page paints the line for the year, the frame and
  the wording on show.

**Every house belongs to one country, or is listed as disputed.**
- Proved: each house is on exactly one of the three lists, the one for the ground that it stands on.
  A republic holds only land that a walk joins to its own port and not to the other's, without
  crossing the line or the middle of a gap. Other land is disputed because both or neither can
  reach it, because it's under the line, because it's within 550 meters of a gap, or because it
  isn't given up while there's a gap (below). No step north, south, east or west leads straight from
  one country into the other, and neither republic is given the other's port.
- Only tested: which cells are under a line, that the map's sides are sea (a walk would wrap round
  them), and that the map, the tally and the register show those lists.

**A family's peace follows from the ground under its house and its work, and from its loyalty.**
- Proved: the lots that the register and the letters read go by the same ground as the lists. An
  heir is loyal to the country of the parents' house, or as they were if it was disputed, and a
  newcomer to neither. A family is at peace just as the rule below says. A draft or an eruption
  brings a letter from everyone with a grievance, and an amendment from those to whom it gives a
  new one. No letter has a grievance that wasn't its writer's when it was written. An eruption's
  letters stay as they are after an amendment.
- Only tested: the founders' loyalties, where families settle and when they move, a letter's words,
  and that the page gives these rules the right years' lots.

**When a landmark disappears, its article is flagged, and nothing is put in its place.**
- Proved: an article is flagged exactly when it names something that's gone. It then has no line,
  no line starts from where it would have ended, and one that resumes later starts from a place
  that doesn't depend on that. An eruption takes just the landmarks that its lava covers, and the
  capes that it leaves inland. From any year to a later one, and into each frame of an eruption, no
  landmark moves, comes back or is renamed by the surveyors, the ports stay put, and no land turns
  into sea. No two landmarks on an island share a name, lost ones included. Nobody holds the middle
  of a gap.
- Only tested: which cells the lava covers, how wide a gap's belt is, and that the map hatches it,
  draws no line in it and crosses out what's lost. So is it that losing a landmark, on the same
  ground, doesn't change what the words give beyond the belt.

**A treaty with a gap in it gives no land away.** While any article has no line, ground that would
go to one republic is disputed if the other held it last, anywhere on the island. That goes by the
latest earlier generation in which either held it, under the words that the generation ended with.
Once every article has a line again, the words alone decide. **Ground that neither has ever held
isn't covered:** new coast, say, goes to the port on its side of the gap's middle.
- Proved: just the ground that would change hands gets this reason, and the rest goes by the words.
  Ground that one republic holds in some generation is never the other's in a later one, unless the
  border has been whole at some generation's end since. The shares, the lists, the families' lots
  and the terms for passing time all go by the result.
- Only tested: that the page gives this rule the right earlier years, when looking back and in each
  frame of an eruption too, and that the map hatches such ground and the register and the letters
  give its reason.

**In an article whose inherited words are flagged, the page never fills a blank itself.** Names that
fit a new phrase carry over, and any other blank stays empty until you choose. Meanwhile the last
complete wording stays in force, and the article shows it. A half-made choice is dropped if you
amend another article, adopt an offer, withdraw the amendment, look at another year, let time pass,
change island or reload.
- Proved: after any run of moves, such an article names only landmarks that it inherited or that
  were picked for it, whether in its blanks or in force. Adopting an offer picks those that it
  names. The page has no way to reword but by those moves. A pick fills its own blank, and leaves
  the other alone, even if that name is lost. A blank offers just the standing landmarks of its
  kind. In any other article, a new phrase has no empty blank. A choice yields a clause exactly when
  every blank is filled, with just the words that were chosen, and until then the words in force
  don't change.
- Only tested: that each control sends its own move, on the present year's land, that a pick is one
  of the landmarks on offer, which phrases are offered, which names carry over, when a half-made
  choice is dropped, and that the map, the tally and the letters follow the wording shown as in
  force.

**A generation may amend a single clause.**
- Proved: each generation's wording differs from the last in one article at most, and any such
  change is recorded. Until the commission closes, an article is locked exactly when another has
  been amended. Time moves one generation at a step, which hands on the same words with the
  amendment unspent, and a step from the eighth closes the commission. No change to a commission
  alters an earlier generation's wording, or one that has closed.
- Checked as a save is read: that no generation in it changed two articles.
- Only tested: that a tab doesn't overwrite a move that it hasn't heard of, even by setting sail.
  Its own move is dropped, and it shows the other's game.

**Going back to the phrase that a generation inherited gives back that article's inherited words,**
in their order, lost names and flag included. The amendment is then unspent.
- Proved: that move, like withdrawing, puts exactly the inherited words in force, drops any
  half-made choice and leaves the amendment unspent, whatever the article said meanwhile.
- Only tested: that the page shows them, and the other articles' controls.

**The republics won't sign unless the line parts their ports and leaves each 30% of the land.** They
refuse an amendment that leaves either of them both under 30% and with less than the inherited words
give it on the same land. Shares aren't rounded, an equal one passes, and the land under the line
doesn't count. A line that doesn't part the ports gives each republic nothing. The objection names
the republic, the share that it would get and the least that it will take.
- Proved: time moves on exactly when those terms and your word (below) allow it, and the page has no
  way round them. A draft that's signed leaves each republic its own port, no amendment takes all
  the land of a republic that had any, and a signed treaty that's left alone never holds up the
  game. If any land can be reached from both ports, neither republic has a share.
- Only tested: that the page judges by the right island, and the objection's words and figures.
  Those are rounded as the tally's are. A saved game's pending amendment is held to these terms, and
  its earlier years aren't.

**A republic holds nothing while the line, or the middle of a gap, runs through its port.** A sentence
above the articles then names the port, and says so.
- Proved: the words give such a republic no land, and there's a sentence in just those cases.
- Only tested: its words, and that the page shows it for the line on show.

**The clerk's offers tell the truth, and nothing changes until you adopt one.** While you can amend,
any of the eruption's letters that has a grievance can be answered. Starting from the inherited
words, the clerk tries every phrase with every standing landmark that fits, never the same one twice.
For each article he offers one rewording at most, which puts the writer at peace and passes. It's the
one that leaves most families at peace, and then the one that moves least ground between Vesper,
Matin and disputed.
- Proved: an offer names only standing landmarks that fit, and no name twice. Adopted over whatever
  was pending or half made, it lets time pass, and gives just the line, the count at peace and the
  families put right or upset that it said. Its writer is among those put right. The offers come in
  the articles' order, one to each at most. If any such rewording of an article would pass and put
  the writer right, that article has an offer that's at least as good. That covers two names in one
  order, with the older landmark first.
- Only tested: that the other order does no better, which letters can be answered, that the page
  shows and adopts the offers for the present year and that writer, its sentences, the sketch, and
  that looking changes nothing.
- Timed by hand in Chromium: three articles take him up to a second and a half, and six along the
  high ground about seven. He works off the page's thread, unless the browser can't start a worker.

**Adopting an offer gives its writer's family your word.** The offer takes the place of any pending
or half-made amendment. Changing or withdrawing it takes your word back, and an amendment made by
hand gives none. Once time passes, your word stands for good. A family that's given it twice counts
once, from the first year. It's saved with the game, and an older save opens with none given.
- Proved: adopting leaves the inherited words with just that article replaced, and gives that
  family the generation's one word. No other move gives it, and any other that changes the words
  takes it back. Nothing alters an earlier generation's word, and passing time keeps this one's.
  Each family is listed once, from its first year.
- Checked as a save is read: that a word was given only by a generation that amended the treaty.
- Only tested: saving it, keeping it from a tab that hasn't heard, and the stars on the map, in the
  register and on the card, when looking back too.

**No amendment takes peace from a family that has your word from an earlier generation.** One is
refused if such a family is at peace under the inherited words, and wouldn't be under the new ones.
The objection names each such family and its year, unless there's one about land. Lava may still
take their peace, and their letter then leads the eruption's and recalls the year.
- Proved: time never passes on such an amendment, and one that keeps your word and meets the terms
  on land always passes, as does leaving the words alone. An objection about land comes first. The
  eruption's letters that recall your word are just the complaints of such families, and lead the
  rest.
- Only tested: the objection's and the letter's words, names and years.

**While you can amend, you can name the landmarks that the latest eruption brought,** and no others.
Spaces at a name's ends are dropped, and an empty one gives back the surveyors'. Yours is used
wherever theirs was. It's saved with the game, and a new game or an older save has none.
- Proved: no other landmark can be named, and none before signing or after the report. The page has
  no way round that check. The landmark gets just what was typed, less the spaces at its ends, and
  no other's name changes. The list of landmarks that's made for the page has your names in place of
  the surveyors', and differs in nothing else.
- Checked as a save is read: that no name dates from the draft or the future. The names themselves
  aren't checked again.
- Only tested: that each part of the page takes its names from that list, that naming is closed when
  looking back, saving the names, and keeping them from a tab that hasn't heard.

**A name is refused, with the reason, if it has more than 24 characters or could pass for another
landmark's.** That includes a lost one's, and a name that the surveyors have given this eruption's
other landmark or will give a later one. So no two landmarks ever share a name. One that
can't be printed is refused too.
- Proved: a name is refused for those reasons and no others, and a refusal changes nothing. In a
  game that's played from the start, no two landmarks have exactly the same name in any year.
- Only tested: how characters are counted, which can't be printed, which other names are too alike,
  and which reason is given.

**Naming moves no line, changes no family's lot, and spends no amendment.** It leaves a pending or
half-made amendment, your word and any open offers in place.
- Proved: it leaves the island, every generation's wording and your word just as they were.
- Only tested: that the page works out the line and the lots from those alone, and keeps a half-made
  choice and the offers.

**Once time has passed, or the report is written, a name that you gave never changes.**
- Proved: after any run of namings, moves and generations, a landmark from an earlier year has the
  name that it had, whether that's yours or the surveyors'. No move on the treaty changes a name.

**The statue needs 94%, and five families who have your word at peace in 1958.** With 94% and fewer
you get the street, and the report says why.
- Proved: which honor a percentage and a count of families earn, and when a reason is given.
- Only tested: working out those two figures.

The news and the rest of the report are only tested. So is it that an island can be made at all, that it grows
with each eruption, and that its first draft can be signed, which are tried on generated numbers.
The proofs are about calls that return, and don't rule out a panic.

## What the brief left open

- A republic holds the land that can be reached from its port alone without crossing the line. A
  house is disputed if the line runs through it, if it's in a gap, if both ports or neither can
  reach it, or if it would change hands while the treaty has a gap.
- The disputed belt round a gap goes by where the lost landmark used to be. It's up to 550 meters
  each side, moves with the coast, and goes round a port. The land beyond it belongs to the port on
  its side of the belt's middle, even if the belt lies between the two, unless the other held it
  last.
- An article that starts where a flagged one would have ended has no line either.
- A cape is lost once lava covers its tip or closes round it. The new headland gets a new name. A
  stream is lost when its spring is buried, and one that joins another shares its mouth.
- "Halfway between two capes" is measured along the shore, by the shorter way round.
- A line that keeps its height may cut across a ridge of lava, and so stray by 75 meters or so.
- A treaty has two to six articles. An amendment replaces one, and can't add or remove any.
- There's one half-made choice at a time, so starting one in another article drops it, and so does
  a change to the game in another tab, other than a name. It lasts while you read the letters or the
  register.
- A new phrase takes the names in the blanks first, and then those in force. It isn't offered if
  the island has too few landmarks to fill it, unless it's the inherited one.
- A family is at peace unless its house is disputed, its work is abroad, or it lives outside the
  country that it's loyal to. Children are loyal to the country that they grew up in.
- A button that's pressed twice in haste doesn't end the game, pass two generations or strike out
  two articles. Tab picks an article out on the map, as the pointer does.
- To the clerk, ground under the line is disputed, and ground that stays disputed for a new reason
  hasn't moved. Further ties go to the phrase that's listed first, and then to the older landmarks.
- An offer's lists compare it with the inherited words, and not with a pending amendment. A letter
  that the pending amendment has put right can still be answered, and a protest at it can't. Such
  protests stay above the eruption's letters, even one that recalls your word.
- Several letters' offers can be open at once, until time passes or the page is reloaded. A sketch
  has no line across a gap, and an offer that's been adopted isn't sketched.
- Starting a half-made choice doesn't take your word back, since the adopted words are still in
  force.
- A letter that would end with the same remark as the one above it makes another. A name on the map
  that a house would cover, or that would lie on the title, moves away, with a thin line back to its
  place. The report compares your score with the signed treaty's only if something was amended.
- A character is what a reader sees as one, such as a letter with its accents. A name can't be
  printed if it's all invisible, or has a control character or one that reverses the text round it.
- Two names are too alike if they differ only in case, spacing, the kind of apostrophe, invisible
  characters, a leading "the" or a closing "(lost)". Accents count. A stream also goes by "the spring
  of" its name. A surveyors' name that you replaced is free again once time has passed.
- The map drops a leading "The" too, and squeezes a name that's very wide or has no room. A name that
  begins a sentence gets a capital.
- Eruptions and house moves don't depend on the treaty. They follow from the island's number, so a
  change to the code that makes them changes the land under saved games. A test holds four islands
  to what they are today.

## The code

| In site/src | |
|-|-|
| land/ | The ground, its shore and streams, and the volcano |
| law/ | Phrases, the treaty, the commissioner's moves, tracing the border, and dividing the land |
| people/ | Families, the census, and their letters |
| history, settlement, terms, clerk, naming, gazette, notices, verdict | Those put together, still with no state |
| session, attention, post, answers | The page's state |
| map/ | Painting the canvases |
| panels/ | The views |

Of Stet's parts, it uses the look, icons, tabs, dialog, extra/zoomable and extra/data_table. It
leaves widgets/combobox, since a blank is a short list inside a sentence, which a plain `<select>`
suits; extra/sortable, since an article's meaning depends on the one before, and at most four could
move; and extra/undo, since an amendment can be withdrawn and history is meant to be final.
