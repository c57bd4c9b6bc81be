# The Border Follows the Shore

This is a game about a border that won't keep still. Two small republics, Vesper and Matin, share a
volcanic island, and you are their boundary commissioner. You word their treaty by landmarks, with
phrases such as "halfway between two capes". Then lava builds new coast and turns the streams, and
the same words give a different line. Your aim is to keep as many families at peace as you can, for
eight generations.

## Running it

The game is a web page, written in Stet. Run the first of these commands in this folder, and open
its address.

    stet run --watch    # serves it at http://127.0.0.1:8080
    stet test           # runs the tests, which need Chromium
    stet prove          # proves the claims
    stet release        # writes the site to site/dist

## Playing it

1. **Word the treaty** by choosing each article's phrase and landmarks. The map follows each change.
2. **Sign it.** The mountain then erupts every 25 years, where it was smoking.
3. **Read your letters** after each eruption. You may amend one article, or answer a letter and let
   the clerk offer amendments. You may also name the new hill and cape.
4. **Write your report** in 1958. It says how many families you kept at peace, and how those who
   have your word fared.

You can click a house to follow its family, or a year to look back. Pointing at an article, or
tabbing to it, picks it out on the map. The game is saved in your browser. **Another island** starts
a new one, and each number from 1 to 9999 is a different island.

### An example

1. Your first game opens on island 639, in 1783. Vesper has 26 houses and Matin has 14, and the foot
   of the desk says that **34 of 40** families are at peace.
2. Press **Sign the treaty,** and watch the lava turn the Wend, the stream that the border follows.
   It's now 1808, and **35 of 42** are at peace.
3. The first letter is from Rosa Ashby, a baker whose oven is now abroad. Press its **Answer**
   button, and the clerk makes two offers.
4. The offer for Article III is "Lastly it runs straight to the tip of Cape Patience." Press its
   **Adopt, and give my word** button. Now **41 of 42** are at peace.

## What's proved, and what's only tested

It's proved that the border follows from the wording and the land, that every house is in one
country or is listed as disputed, and that a lost landmark flags its article and is never replaced
for you. So are the limits on amendments, the truth of the clerk's offers, and that no amendment
breaks your word. Each rule below says which of its parts are proved, and no other part is.

The proofs are about the rules, and not about the screen. So it's only tested that the page gives
each rule the right island, year and wording, that each control does what it says, and that the page
shows the rule's answer. The words of every message, saving, the news and most of the report are
only tested too. No proof rules out a panic, or a call that never ends.

## The rules

A generation's *inherited words* are the treaty as it was handed on, before that generation's
amendment. A *gap* is a stretch of the border that has no line, because a landmark is lost. *The
middle of a gap* is where the line would run if that landmark were still where it used to be.

### The land

**An island's number decides its eruptions and its families' moves,** whatever the treaty says. A
landmark is lost when lava covers it, which for a stream means its spring, and for a cape its tip. A
cape is also lost when new coast closes round it, and the new headland gets a new name. A stream
that joins another shares its mouth.
- Proved: just those landmarks are lost. No landmark moves, comes back or is renamed by the
  surveyors, the ports stay put, and no land turns into sea. The shore and the streams are always
  worked out from that moment's ground, and each cell's squared distance from the shore is exact.
- Only tested: which cells the lava covers, which are the shore, the way that water runs, and where
  families settle and when they move. Also that any island can be made, grows with each eruption,
  and has a first draft that can be signed.

### The border

**The drawn border always follows the current wording, applied to the current land.** The line is
traced afresh, even in each frame of an eruption. "Halfway between two capes" is measured along the
shore, by the shorter way round.
- Proved: the border depends on nothing but the wording and the land, and so do the countries if it
  has no gap. Each article starts where the one before it ends, and ends where its own phrase and
  landmarks say.
- Only tested: the way that a line takes between its ends, over high ground, along a contour or to
  join a stream. (A line that went straight to the stream's mouth would meet the proof.) Also
  finding the halfway point, a contour and the last land due north or south, and that both ends of
  the border touch the sea.

**A level line keeps to the shore wherever the coast is higher than it is.** One that starts on the
shore takes just the way that "Following the shore" takes. One that starts in a bay makes for the
shore and keeps to it. One that starts inland may end in a hollow at its own height, if that's
nearest its landmark.
- Proved: it ends at least as near to its landmark as any shore that's higher than its start, or as
  any shore at all if it starts there.
- Only tested: that the two ways are the same, and how closely the line keeps to the shore.

**A line along the high ground never goes lower than the lowest ground under a straight line between
its ends.** It takes the best of the ridges that allow that.
- Proved: between its ends, no cell that it's drawn through is lower than all of that ground.
- Only tested: that it skips no cell, and which ridges it takes. (A straight line would meet the
  proof.)

### Houses and families

**Every house belongs to one country, or is listed as disputed.** A republic holds the land that can
be walked to from its own port and not from the other's, without crossing the line or the middle of
a gap. Land is disputed if both ports or neither can reach it, if it's under the line, or because of
a gap (below).
- Proved: all of that, and that each house is listed once, by the ground that it stands on. No step
  north, south, east or west leads straight from one country into the other, and neither republic is
  given the other's port.
- Only tested: which cells are under a line, and that the map's sides are sea, which those walks
  rely on.

**A republic holds nothing while the line, or the middle of a gap, runs through its port.** A
sentence above the articles then names the port, and says so.
- Proved: it holds nothing, and there's a sentence in just those cases.

**A family is at peace unless its house is disputed, its work is in the other republic, or it lives
outside the country that it's loyal to.** Heirs are loyal to the country of their parents' house, or
keep their parents' loyalty if it was disputed. Newcomers are loyal to neither.
- Proved: all of that, on the same ground as the houses.
- Only tested: the founders' loyalties.

**A draft or an eruption brings a letter from everyone with a grievance,** and an amendment brings a
protest from those to whom it gives a new one. Protests go above the eruption's letters, which stay
as they were written. A letter that would end with the same remark as the one above it makes
another.
- Proved: all those families write, and no letter has a grievance that wasn't its writer's when it
  was written.
- Only tested: the rest.

### Lost landmarks

**When a landmark disappears, its article is flagged, and nothing is put in its place.** That
article has no line, and nor has one that starts where it would have ended. A belt of up to 550
meters each side of the middle of the gap is disputed. It moves with the coast, and goes round a
port. The land beyond it goes to the port on its side of the middle, even if the belt lies between
the two.
- Proved: an article is flagged exactly when it names something that's gone, and then has no line.
  Nobody holds the middle of a gap, and the belt is no wider than that. The line resumes only from a
  place that doesn't depend on where that article would have ended.
- Only tested: just how wide the belt is, and that the loss itself doesn't change what the words
  give beyond it.

**A treaty with a gap in it gives no land away.** While any article has no line, ground that would
go to one republic is disputed if the other was the last to hold it at the end of a generation. That
goes for the whole island, apart from ground that neither has ever held.
- Proved: all of that, however many generations a gap lasts. The rest of the ground goes by the
  words, and the shares, the lists, the families' peace and the republics' terms go by the result.

### Changing the words

**A treaty has two to six articles, and once it's signed, each generation may amend one.** An
amendment replaces an article, and can't add or remove any.
- Proved: all of that. Until the report is written, an article is locked exactly when another has
  been amended. Time moves one generation at a step, and hands on the same words with the amendment
  unspent. The step after the eighth is the report. Nothing alters an earlier generation's wording,
  or any wording after the report.

**A new phrase keeps the landmarks that fit,** first those in the blanks and then those in force. It
isn't offered if the island has too few landmarks to fill it, unless it's the inherited one. Going
back to the inherited phrase gives back the inherited words, in their order, lost landmarks and flag
included.
- Proved: going back, like withdrawing the amendment, always gives just those words, and leaves the
  amendment unspent. A blank offers just the standing landmarks of its kind. Picking one fills that
  blank and leaves the other alone, even if the other's is lost.
- Only tested: which phrases are offered, and which landmarks carry over.

**The page never fills a blank for you in an article whose inherited words are flagged.** A new
phrase with an empty blank is a *half-made choice*. Until you fill it, the last complete wording
stays in force, and the article shows it. The choice lasts while you read the letters or the
register. It's dropped if you start one in another article, amend another, adopt an offer, go back
or withdraw, look at another year, let time pass, change island or reload. It's also dropped if
another tab changes anything but a name.
- Proved: whatever you do, such an article names only landmarks that it inherited, that you picked
  for it or that are in an offer that you adopted. While a blank is empty, the words in force don't
  change. In any other article, a new phrase has no empty blank. Going back, withdrawing and
  adopting drop the choice.
- Only tested: that a completed choice comes into force, and when else one is dropped.

**The republics won't sign unless the line parts their ports and leaves each 30% of the land.** They
refuse an amendment that leaves either of them both under 30% and with less than the inherited words
give it on the same land. Shares aren't rounded, an equal one passes, and the land under the line
doesn't count. The objection names the republic, the share that it would get and the least that it
will take, rounded as in the tally.
- Proved: time moves on exactly when those terms and your word (below) allow it, and the page has no
  way round them. A line that doesn't part the ports gives each republic nothing. A draft that's
  signed leaves each republic its own port, no amendment takes all the land of a republic that had
  any, and a signed treaty that's left alone never holds up the game.

**A button that's pressed twice in haste** doesn't end the game, pass two generations or strike out
two articles.

### The clerk, and your word

**While you can amend, you can answer any of the eruption's letters that has a grievance,** even one
that your pending amendment has put right. You can't answer a protest. Several letters' offers can
be open at once, until time passes or the page is reloaded. Nothing changes until you adopt one.
Pointing at an offer that isn't adopted sketches it on the map, with no line across a gap.

**The clerk's offers tell the truth.** He starts from the inherited words, and compares with them,
whatever is pending. He tries every phrase with every standing landmark that fits. For each article
he offers one rewording at most, which puts the writer at peace and which the republics would pass.
He picks the one that leaves most families at peace, and then the one that moves least ground
between Vesper, Matin and disputed. Ground under the line counts as disputed, and ground that stays
disputed for a new reason hasn't moved. Further ties go to the phrase that's listed first, and then
to the older landmarks.
- Proved: an offer names only standing landmarks that fit, and none twice. Once it's adopted, time
  can pass, and the line, the count at peace and the families put right or upset are just as it
  said. Its writer is among those put right. The offers come in the articles' order. If any
  rewording that he tries would pass and put the writer right, its article has an offer that's at
  least as good.
- Only tested: that two landmarks do no better in the other order (he tries the older one first).
  The further ties aren't proved either.

**Adopting an offer gives its writer's family your word.** The offer takes the place of any pending
amendment. Changing or withdrawing it takes your word back, though a half-made choice doesn't, and
an amendment made by hand gives none. Once time passes, your word stands for good. A family that's
given it twice counts once, from the first year.
- Proved: all of that, and that adopting replaces just the offer's article in the inherited words.
- Only tested: that the offer keeps its place on the screen, as far as the letters can scroll,
  whatever letters come or go above it.

**No amendment takes peace from a family that has your word from an earlier generation.** One is
refused if such a family is at peace under the inherited words, and wouldn't be under the new ones.
The objection names each such family and its year. Lava may still take their peace, and their letter
then leads the eruption's and recalls the year.
- Proved: just such an amendment is refused for this reason, and an objection about land is given
  first. Just those families' complaints recall your word, and they lead.

### Names

**While you can amend, you can name the landmarks that the latest eruption brought,** and no others.
Spaces at a name's ends are dropped, and an empty one gives back the surveyors'. Yours is used
wherever theirs was, and never changes once time has passed or the report is written. Naming moves
no line, changes no family's lot and spends no amendment. It leaves a pending amendment, a half-made
choice, your word and any open offers in place.
- Proved: what can be named, and when. Naming changes just that one name, to what was typed, and
  leaves the wordings and your word alone. The page is handed the landmarks with your names, and no
  other change. No change to the treaty changes a name, and once time has passed or the report is
  written, nothing does, whether it's yours or the surveyors'.
- Only tested: that the page works out the line and the lots without the names, and keeps a
  half-made choice and the offers.

**A name is refused, with the first of these reasons that applies.**
1. It has more than 24 characters. A character is what a reader sees as one, such as a letter with
   its accents.
2. It can't be printed: it's all invisible, or has a control character or one that reverses the text
   round it.
3. It has no letter or digit that shows, besides a leading "the".
4. It has more than five combining marks in a row. A letter's own accents count, as in é, and
   something invisible doesn't end a row.
5. It's like the name of another landmark, even a lost one, or "the spring of" a stream. Or it's
   like one that the surveyors have given this eruption's other landmark, or will give a later one.
   A surveyors' name that you replaced is free again once time has passed.
6. It's like the name of a port or a republic, or "the mouth of" one of the island's streams. The
   island's own name is free.
7. It ends in "(lost)".

Two names are alike if they differ only in case, spaces, punctuation, apostrophes of any kind,
invisible characters, a leading "the" or a closing "(lost)". Accents tell names apart, unless they
stand alone as ´ does, and so do symbols such as + and ★.
- Proved: a name is refused only by those checks, and a refusal changes nothing. In a game that's
  played from the start, no two landmarks ever have exactly the same name, lost ones included.
- Only tested: the checks themselves, their order, and which names are alike without being the same.

**The map drops a name's leading "the" or "The",** and squeezes a name that's very wide or has no
room. One that a house would cover, or that would lie on the title, moves away, with a thin line
back to its place. A name that begins a sentence gets a capital.

### The report

**The statue needs 94% of families at peace over the eight generations, and five families who have
your word at peace in 1958.** With 94% and fewer than five, a street is named after you instead, and
the report says why. It compares your score with the signed treaty's only if something was amended.
- Proved: which honor those two figures earn, and when a reason is given.
- Only tested: the rest.

### Saving

**The treaty's words, your word and your names are saved,** and a line never is. A new game has no
word given and no names, and nor has a save that leaves them out. A tab doesn't overwrite a move in
another that it hasn't heard of, even by setting sail. Its own move is dropped, and it shows the
other's game.
- Checked as a save is read: no generation changed two articles or gave its word without an
  amendment, and no name dates from the draft or the future. A pending amendment is held to the
  republics' terms as usual.

## Known limits

- It has been tried only in Chromium, with phones emulated. Stet's pages are experimental.
- Houses and landmarks stay put under the lakes that lava dams. On island 639 in 1958, Iriarte's
  house is in a lake, and the family is at peace. A drowned landmark isn't lost, and flags nothing.
- During a gap, new coast is shared out by where the lost landmark used to be. The register doesn't
  say that those houses' country rests on a guess.
- A level line may cut across a ridge of lava, and so stray in height by 75 meters or so. A line
  that keeps to the shore may cut across a headland, some 200 meters inland.
- In a narrow window, the map can hide what has the keyboard's focus, as it does in the register.
- The focus is lost each time that time passes, so Tab starts again from the top of the page.
- On a phone, a family's card covers the republics' objection until it's closed.
- The clerk can be slow. Timed by hand in 1958, three articles take him up to two seconds, and six,
  with four along the high ground, 10 to 17. The page works meanwhile, unless the browser can't
  start a worker. If the request for the worker's script hangs, he goes on searching.
- Letters of different alphabets that merely look alike tell two names apart, so "Red Hill" with a
  Cyrillic е is accepted.
- A save that can't be read, or fails its checks, opens as a new game with no notice. The browser
  keeps its text under `commission.unread`, but the page has no way back to it.
- A save's names aren't checked again, nor whether the republics would have passed its earlier
  years' words. So those stand even if they'd be refused today, and every year's border goes by
  today's reading of its words.
- A save has only its island's number, so a change to the code that makes islands changes the land
  under saved games. A test holds four islands to what they are today.

## The code

| In site/src | What it has |
|-|-|
| land/ | The ground, its shore and streams, the volcano, and ways across the map |
| law/ | Phrases, the treaty, the commissioner's moves, tracing the border, and dividing the land |
| people/ | Families, the census, and their letters |
| history, settlement | An island's eras, and what a wording makes of one |
| terms, clerk | What the republics will pass, and the clerk's search |
| naming, spelling, deeds | Who may name what, how names are read and compared, and the proof about a whole game's names |
| gazette, notices, verdict | The news, the articles' notices, and the report's honors |
| session, attention, animation, post, answers | The page's state, of which the files above have none |
| map/ | Painting the canvases |
| app, panels/ | The views. Those that several panels share are in panels/pieces |

| The tests | What they have |
|-|-|
| x.tests, beside x.stet | That file's tests. Those of a panel read it back from the page, as panels/new_name.tests does for the names that you give |
| play/ | Page tests that span the panels, a subject to a file, such as other tabs or saved games |
| any_island, any_route, any_treaty | Rules that are tried on made-up islands, lines and treaties |
| games.tests | `game_in`, which sets up a game, and the lookup of landmarks and families by name |
| steps.tests | What page tests do and read again and again |
| land/samples.tests, law/samples.tests | A pyramid of an island, and treaties for it, whose answers can be worked out by hand |

The whole suite takes about ten minutes, so name a file as you work, as in `stet test
site/src/terms.tests`.

Of Stet's parts, it uses the look, icons, tabs, dialog, extra/zoomable and extra/data_table. It
leaves widgets/combobox, since a blank is a short list inside a sentence, which a plain `<select>`
suits; extra/sortable, since an article's meaning depends on the one before, and at most four could
move; and extra/undo, since an amendment can be withdrawn and history is meant to be final.
