# The Border Follows the Shore

Two small republics share a volcano, and you are their boundary commissioner. You word the border
by landmarks: "halfway between the capes", "along the stream to its mouth". Then lava builds new
coast and turns the streams, and the same words give a different line.

1. **Word the treaty** by choosing its phrases and landmarks. The map follows each change.
2. **Sign it.** The mountain erupts every 25 years, where it was smoking.
3. **Read your letters,** and amend one article if you like. Click a house to follow its family, or
   a year to look back.
4. After eight generations, **a report** says how many families you kept at peace.

The game is saved in the browser. Each number from 1 to 9999 is another island.

    stet run --watch    # serves it at http://127.0.0.1:8080
    stet test           # the page tests need Chromium
    stet prove
    stet release        # writes the site to site/dist

It's written in Stet, whose pages are experimental. This one has been tried only in Chromium.

## The rules, and what's proved

**The drawn border always follows the current wording, applied to the current land.** Only words
are saved, and the line is traced afresh, even in each frame of an eruption.
- Proved: the border and the countries are worked out from the wording and the land that they're
  given, and each article after the first is followed from where the one before it ends.
- Only tested: where each phrase leads, that the line is unbroken from shore to shore, and that the
  page paints the line for the year and the wording on show.

**Every house belongs to one country, or is listed as disputed.**
- Proved: each house is on exactly one of the three lists, the one for the ground that it stands on.
  No step north, south, east or west leads straight from one country into the other, and neither
  republic is given the other's port.
- Only tested: that the land on each side goes to its republic and isn't needlessly disputed, and
  that the map, the tally and the register show those lists.

**When a landmark disappears, its article is flagged, and nothing is put in its place.**
- Proved: an article is flagged exactly when it names something that's gone. It then has no line,
  and no line starts from where it would have ended. An eruption never moves or renames a landmark,
  or brings one back. Those that it leaves standing are clear of its lava, and if they're capes,
  still on the shore.
- Only tested: that landmarks aren't lost without cause, that the gap is disputed and shows no
  line, and that a lost name stays in its blank until you pick another.

**In an article whose inherited words are flagged, the page never fills a blank itself.** Names that
fit a new phrase carry over, and any other blank stays empty until you choose. Meanwhile the last
complete wording stays in force, and the article shows it. A half-made choice is dropped if you
amend another article, withdraw the amendment, look at another year, let time pass, change island
or reload.
- Proved: in such an article, a new phrase has only landmarks that were in its blanks, in force or
  inherited. In any other article it has no empty blank. A choice yields a clause exactly when
  every blank is filled, and that clause has just the words that were chosen.
- Only tested: which phrases are offered, which names carry over, when a half-made choice is
  dropped, and that the map, the tally and the letters follow the wording shown as in force.

**A generation may amend a single clause.**
- Proved: each generation's wording differs from the last in one article at most, any such change
  is recorded, and rewording or moving on never alters an earlier generation's.

**Going back to the phrase that a generation inherited gives back that article's inherited words,**
in their order, lost names and flag included. The amendment is then unspent.
- Proved: that phrase yields exactly those words, whatever the article says meanwhile.
- Only tested: that the page puts them in force, and frees the other articles.

It's also proved that lava never turns land into sea. The streams, the letters, the news and the
report are only tested. The proofs are about calls that return, and don't rule out a panic.

## What the brief left open

- A republic holds the land that can be reached from its port alone without crossing the line. A
  house is disputed if the line runs through it, if it's in a gap, or if both ports or neither can
  reach it.
- The disputed belt round a gap goes by where the lost landmark used to be. It's up to 550 meters
  each side, and the land beyond it keeps its country.
- An article that starts where a flagged one would have ended has no line either.
- A cape is lost once lava covers its tip or closes round it. The new headland gets a new name. A
  stream is lost when its spring is buried, and one that joins another shares its mouth.
- "Halfway between two capes" is measured along the shore, by the shorter way round.
- A treaty has two to six articles. An amendment replaces one, and can't add or remove any.
- There's one half-made choice at a time, so starting one in another article drops it, and so does
  a change to the game in another tab. It lasts while you read the letters or the register.
- A new phrase takes the names in the blanks first, and then those in force. It isn't offered if
  the island has too few landmarks to fill it, unless it's the inherited one.
- The republics won't sign unless the line parts their ports and leaves each 30% of the land. They
  hold an amendment to that too, unless the lava has already broken it.
- A family is at peace unless its house is disputed, its work is abroad, or it lives outside the
  country that it's loyal to. Children are loyal to the country that they grew up in.
- Eruptions and house moves don't depend on the treaty. They follow from the island's number, so a
  change to the code that makes them changes the land under saved games.

## The code

| In site/src | |
|-|-|
| land/ | The ground, its shore and streams, and the volcano |
| law/ | Phrases, the treaty, tracing the border, and dividing the land |
| people/ | Families, the census, and their letters |
| history, settlement, gazette, notices, verdict | Those put together, still with no state |
| session, attention, post | The page's state |
| map/ | Painting the canvases |
| panels/ | The views |

Of Stet's parts, it uses the look, icons, tabs, dialog, extra/zoomable and extra/data_table. It
leaves widgets/combobox, since a blank is a short list inside a sentence, which a plain `<select>`
suits; extra/sortable, since an article's meaning depends on the one before, and at most four could
move; and extra/undo, since an amendment can be withdrawn and history is meant to be final.
