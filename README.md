# The Border Follows the Shore

Two small republics share a volcano, and you are their boundary commissioner. You word the border
by landmarks: "halfway between the capes", "along the stream to its mouth". Then lava builds new
coast and turns the streams, and the same words give a different line.

1. **Word the treaty** by choosing its phrases and landmarks. The map follows each change.
2. **Sign it.** The mountain erupts every 25 years, where it was smoking.
3. **Read your letters,** and amend one article if you like. Answer a letter, and the clerk offers
   amendments that would put its writer at peace. Adopt one, and that family has your word. Click a
   house to follow its family, or a year to look back. The news lets you name the new hill and cape.
4. After eight generations, **a report** says how many families you kept at peace, and how those who
   have your word fared.

The game is saved in the browser. Each number from 1 to 9999 is another island.

    stet run --watch    # serves it at http://127.0.0.1:8080
    stet test           # the page tests need Chromium
    stet prove
    stet release        # writes the site to site/dist

It's written in Stet, whose pages are experimental. This one has been tried only in Chromium.

## The rules, and what's proved

The proofs are about the rules, and not about what's on the screen. So for every rule below, **these
are only tested:** that the page gives the rule the right island, year and wording, when looking back
and during an eruption too; that each control does what it says; that the map, the tally, the
register and the letters show the rule's answer; and the words of every message. No proof rules out
a panic, or a call that never ends. REVIEWS.md has some points that are open, beside bugs that are now
mended.

A *gap* is a stretch of the border that has no line, because a landmark is lost. *The middle of a
gap* is where the line would run if that landmark were still where it used to be. A generation's
*inherited words* are the treaty as it was handed on, before that generation's amendment.

**The drawn border always follows the current wording, applied to the current land.** Only words
are saved, and the line is traced afresh, even in each frame of an eruption.
- Proved: the border depends on nothing but the wording and the land, and so do the countries if it
  has no gap. Each article starts where the one before it ends, and ends where its own phrase and
  landmarks say. The shore and the streams are always worked out from that moment's ground, and the
  square of each cell's distance from that shore is exact.
- Only tested: the way that a line takes between its ends, over high ground, along a contour or to
  join a stream. (A line that went straight to the stream's mouth would meet the proof.) Also finding
  the shore, the halfway point along it, a contour, the way that water runs and the last land due
  north or south, and that both ends of the border touch the sea.

**A level line that starts on the shore takes just the way that "Following the shore" takes.** One
that starts anywhere else keeps to the shore wherever the coast is higher than it is.
- Proved: it ends at least as near to its landmark as any shore that's higher than its start, or as
  any shore at all if it starts there.
- Only tested: that the two ways are the same, which cells are the shore, and how closely the line
  keeps to it between its ends.

**A line along the high ground never goes lower than the lowest ground under a straight line between
its ends.** It takes the best of the ridges that allow that.
- Proved: between its ends, no cell that it's drawn through is lower than all of that ground.
- Only tested: that it skips no cell on the way, which cells are under the straight line, and which
  ridges it takes. (A straight line would meet the proof.)

**Every house belongs to one country, or is listed as disputed.**
- Proved: each house is on exactly one of the three lists, the one for the ground that it stands on.
  A republic holds only land that can be walked to from its own port and not from the other's,
  without crossing the line or the middle of a gap. Land is disputed only if both ports or neither
  can reach it, it's under the line, it's within 550 meters of the middle of a gap, or it would
  change hands during a gap (below). No step north, south, east or west leads straight from one
  country into the other, and neither republic is given the other's port.
- Only tested: which cells are under a line, and that the map's sides are sea, which those walks
  rely on.

**A family is at peace unless its house is disputed, its work is in the other republic, or it lives
outside the country that it's loyal to.**
- Proved: that rule, on the same ground as the three lists. Heirs are loyal to the country of their
  parents' house, or keep their parents' loyalty if it was disputed. Newcomers are loyal to neither.
  A draft or an eruption brings a letter from everyone with a grievance, and an amendment from those
  to whom it gives a new one. No letter has a grievance that wasn't its writer's when it was written.
- Only tested: the founders' loyalties, where families settle and when they move, and that an
  eruption's letters stay as they are after an amendment.

**When a landmark disappears, its article is flagged, and nothing is put in its place.** The land on
either side of the gap still goes by where the landmark used to be.
- Proved: an article is flagged exactly when it names something that's gone. It then has no line,
  and nobody holds the middle of its gap. The line resumes only from a place that doesn't depend on
  where that article would have ended. An eruption takes just the landmarks that its lava covers, and
  the capes that it leaves inland. As the years pass, no landmark moves, comes back or is renamed by
  the surveyors, the ports stay put, and no land turns into sea.
- Only tested: which cells the lava covers, how wide the disputed belt round a gap is, and that the
  loss itself doesn't change what the words give beyond that belt.

**A treaty with a gap in it gives no land away.** While any article has no line, ground that would
go to one republic is disputed if the other was the last to hold it at the end of a generation. That
goes for the whole island, until every article has a line again. **Ground that neither has ever held
isn't covered:** new coast, say, goes to the port on its side of the middle of the gap.
- Proved: just that ground is disputed for this reason, and the rest goes by the words. However many
  generations a gap lasts, no ground passes from one republic to the other. The shares, the lists,
  the families' peace and the terms for passing time all go by the result.

**The page never fills a blank for you in an article whose inherited words are flagged.** If you
change its phrase, the landmarks that fit carry over, and any other blank stays empty until you
choose. That's a *half-made choice*. Meanwhile the last complete wording stays in force, and the
article shows it. The choice is dropped if you amend another article, adopt an offer, withdraw the
amendment, look at another year, let time pass, change island or reload.
- Proved: whatever you do, such an article names only landmarks that it inherited, that you picked
  for it or that are in an offer that you adopted. Picking a landmark fills that blank and leaves
  the other alone, even if the other's is lost. A blank offers just the standing landmarks of its
  kind. While a blank is empty, the words in force don't change. In any other article, a new phrase
  has no empty blank.
- Only tested: which phrases are offered, which landmarks carry over, that a completed choice comes
  into force, and when a half-made one is dropped.

**A generation may amend a single article.**
- Proved: each generation's wording differs from the last in one article at most. Until the report
  is written, an article is locked exactly when another has been amended. Time moves one generation
  at a step, and hands on the same words with the amendment unspent. The step after the eighth is
  the report. Nothing alters an earlier generation's wording, or any wording after the report.

**Going back to an article's inherited phrase gives back its inherited words,** in their order, lost
landmarks and flag included.
- Proved: that, like withdrawing the amendment, puts exactly the inherited words in force, drops any
  half-made choice and leaves the amendment unspent, whatever the article said meanwhile.

**The republics won't sign unless the line parts their ports and leaves each 30% of the land.** They
refuse an amendment that leaves either of them both under 30% and with less than the inherited words
give it on the same land. Shares aren't rounded, an equal one passes, and the land under the line
doesn't count. The objection names the republic, the share that it would get and the least that it
will take, rounded as in the tally.
- Proved: time moves on exactly when those terms and your word (below) allow it, and the page has no
  way round them. A line that doesn't part the ports gives each republic nothing. A draft that's
  signed leaves each republic its own port, no amendment takes all the land of a republic that had
  any, and a signed treaty that's left alone never holds up the game.

**A republic holds nothing while the line, or the middle of a gap, runs through its port.** A sentence
above the articles then names the port, and says so.
- Proved: the words give such a republic no land, and there's a sentence in just those cases.

**The clerk's offers tell the truth, and nothing changes until you adopt one.** While you can amend,
you can answer any of the eruption's letters that has a grievance. Starting from the inherited
words, the clerk tries every phrase with every standing landmark that fits. For each article he
offers one rewording at most, which puts the writer at peace and which the republics would pass. He
picks the one that leaves most families at peace, and then the one that moves least ground between
Vesper, Matin and disputed.
- Proved: an offer names only standing landmarks that fit, and none twice. Once it's adopted, time
  can pass, and the line, the count at peace and the families put right or upset are just as it said.
  Its writer is among those put right. The offers come in the articles' order. If any rewording that
  he tries would pass and put the writer right, its article has an offer that's at least as good.
- Only tested: that two landmarks do no better in the other order (he tries the older one first),
  which letters can be answered, and that looking changes nothing.
- Timed by hand in Chromium, in 1958: three articles take him about two seconds, and six, with four
  along the high ground, about 17. The page works meanwhile, unless the browser can't start a worker.

**Adopting an offer gives its writer's family your word.** The offer takes the place of any pending
or half-made amendment. Changing or withdrawing it takes your word back, and an amendment made by
hand gives none. Once time passes, your word stands for good. A family that's given it twice counts
once, from the first year.
- Proved: all of that, and that adopting replaces just the offer's article in the inherited words.
- Only tested: that the offer keeps its place on the screen, as far as the letters can scroll,
  whatever letters come or go above it.

**No amendment takes peace from a family that has your word from an earlier generation.** One is
refused if such a family is at peace under the inherited words, and wouldn't be under the new ones.
The objection names each such family and its year. Lava may still take their peace, and their letter
then leads the eruption's and recalls the year.
- Proved: time never passes on such an amendment. One that keeps your word and meets the terms on
  land always passes. An objection about land is given in place of one about your word. Of an
  eruption's letters, just those families' complaints recall your word, and they come first.

**While you can amend, you can name the landmarks that the latest eruption brought,** and no others.
Spaces at a name's ends are dropped, and an empty one gives back the surveyors'. Yours is used
wherever theirs was.
- Proved: no other landmark can be named, and none before signing or after the report. The landmark
  gets just what was typed, less the spaces at its ends, and no other's name changes. The page is
  handed a list of the landmarks with your names in place of the surveyors', and no other change.

**A name is refused, with the reason, if it has more than 24 characters, can't be printed or read,
or could pass for something else.** To be read, it needs a letter or digit that shows, and no more
than five combining marks in a row. It mustn't pass for another landmark, even a lost one, or for a
port, a republic or "the mouth of" one of the island's streams. Nor for a name that the surveyors
have given this eruption's other landmark or will give a later one, and it can't end in "(lost)".
**Letters of different alphabets that merely look alike still pass,** such as "Red Hill" with a
Cyrillic е.
- Proved: a name is refused only by those checks, and a refusal changes nothing. In a game that's
  played from the start, no two landmarks ever have exactly the same name, lost ones included.
- Only tested: the checks themselves, which is how characters are counted, which can't be printed or
  read, and which names are too alike without being the same.

**Naming moves no line, changes no family's lot, and spends no amendment.** It leaves a pending or
half-made amendment, your word and any open offers in place.
- Proved: it leaves the island, every generation's wording and your word just as they were.
- Only tested: that the page works out the line and the lots without the names, and keeps a
  half-made choice and the offers.

**Once time has passed, or the report is written, a name that you gave never changes.**
- Proved: whatever you do afterward, the landmark keeps the name that it had, whether that's yours or
  the surveyors'. No change to the treaty changes a name.

**The statue needs 94% of families at peace over the eight generations, and five families who have
your word at peace in 1958.** With 94% and fewer than five, a street is named after you instead, and
the report says why.
- Proved: which honor those two figures earn, and when a reason is given.
- Only tested: working out the two figures.

**The treaty, your word and your names are saved.** A new game has no word given and no names, and
neither has a save from before they existed.
- Only tested: saving, and that a tab doesn't overwrite a move in another that it hasn't heard of,
  even by setting sail. Its own move is dropped, and it shows the other's game.
- Checked as a save is read: that no generation changed two articles or gave its word without an
  amendment, and that no name dates from the draft or the future. A save that fails, or can't be
  read, opens as a new game with no notice.
- Not checked again: the names themselves, and whether the republics would have passed the earlier
  years' words. So a saved name stays even if it would be refused today, and every year's border goes
  by today's reading of its words. A pending amendment is held to the republics' terms as usual.

The news and the rest of the report are only tested. So is it that any island can be made, grows
with each eruption, and has a first draft that can be signed.

## What the brief left open

- A republic holds the land that can be reached from its port alone without crossing the line. A
  house is disputed if the line runs through it, if it's in a gap, if both ports or neither can
  reach it, or if it would change hands while the treaty has a gap.
- The disputed belt round a gap goes by where the lost landmark used to be. It's up to 550 meters
  each side, moves with the coast, and goes round a port. The land beyond it belongs to the port on
  its side of the belt's middle, even if the belt lies between the two, unless the other held it
  last.
- An article that starts where a flagged one would have ended has no line either.
- A cape is lost once lava covers its tip or closes round it. The new headland gets a new name. A
  stream is lost when its spring is buried, and one that joins another shares its mouth.
- "Halfway between two capes" is measured along the shore, by the shorter way round.
- A line that keeps its height may cut across a ridge of lava, and so stray by 75 meters or so. One
  that keeps to the shore may cut across a headland, some 200 meters inland.
- A level line that starts in a bay is lower than all the coast, so it makes for the shore and keeps
  to it. One that starts inland may end in a hollow at its own height, if that's nearest its landmark.
- A treaty has two to six articles. An amendment replaces one, and can't add or remove any.
- There's one half-made choice at a time, so starting one in another article drops it, and so does
  a change to the game in another tab, other than a name. It lasts while you read the letters or the
  register.
- A new phrase takes the names in the blanks first, and then those in force. It isn't offered if
  the island has too few landmarks to fill it, unless it's the inherited one.
- A family is at peace unless its house is disputed, its work is abroad, or it lives outside the
  country that it's loyal to. Children are loyal to the country that they grew up in.
- A button that's pressed twice in haste doesn't end the game, pass two generations or strike out
  two articles. Tab picks an article out on the map, as the pointer does.
- To the clerk, ground under the line is disputed, and ground that stays disputed for a new reason
  hasn't moved. Further ties go to the phrase that's listed first, and then to the older landmarks.
- An offer's lists compare it with the inherited words, and not with a pending amendment. A letter
  that the pending amendment has put right can still be answered, and a protest at it can't. Such
  protests stay above the eruption's letters, even one that recalls your word.
- Several letters' offers can be open at once, until time passes or the page is reloaded. A sketch
  has no line across a gap, and an offer that's been adopted isn't sketched.
- Starting a half-made choice doesn't take your word back, since the adopted words are still in
  force.
- A letter that would end with the same remark as the one above it makes another. A name on the map
  that a house would cover, or that would lie on the title, moves away, with a thin line back to its
  place. The report compares your score with the signed treaty's only if something was amended.
- A character is what a reader sees as one, such as a letter with its accents. A name can't be
  printed if it's all invisible, or has a control character or one that reverses the text round it.
- A leading "the" doesn't count as a name's letter, since the map drops it. The accents that are part
  of a letter, as in é, count among its five marks, and something invisible doesn't end a row of them.
- Two names are too alike if they differ only in case, spaces, punctuation, apostrophes of any kind,
  invisible characters, a leading "the" or a closing "(lost)". Accents count, unless they stand alone
  as ´ does, and so do symbols such as + and ★. A stream also goes by "the spring of" its name. A
  surveyors' name that you replaced is free again once time has passed. The island's name is free.
- The map drops a leading "The" too, and squeezes a name that's very wide or has no room. A name that
  begins a sentence gets a capital.
- Eruptions and house moves don't depend on the treaty. They follow from the island's number, so a
  change to the code that makes them changes the land under saved games. A test holds four islands
  to what they are today.

## The code

| In site/src | |
|-|-|
| land/ | The ground, its shore and streams, and the volcano |
| law/ | Phrases, the treaty, the commissioner's moves, tracing the border, and dividing the land |
| people/ | Families, the census, and their letters |
| history, settlement, terms, clerk, naming, gazette, notices, verdict | Those put together, still with no state |
| session, attention, post, answers | The page's state |
| map/ | Painting the canvases |
| panels/ | The views |

Of Stet's parts, it uses the look, icons, tabs, dialog, extra/zoomable and extra/data_table. It
leaves widgets/combobox, since a blank is a short list inside a sentence, which a plain `<select>`
suits; extra/sortable, since an article's meaning depends on the one before, and at most four could
move; and extra/undo, since an amendment can be withdrawn and history is meant to be final.
