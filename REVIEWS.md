# Reviews

## 2027-01-09, at 0658880

I found two small bugs, both in which names are refused. I found none in the border, the lists, the
flags, the clerk or saving.

### Bugs

Both are on island 639, in 1808, with the first draft signed as it stands.

1. **A name that passes for another landmark's is taken.**
   - Input: name the cape `St Florian‘s Chapel`, with U+2018 for its apostrophe.
   - Right: it's refused, as it is with `’`. README.md says that names which differ only in "the kind
     of apostrophe" or in "spacing" are too alike.
   - Seen: it's taken. The map and the articles' lists then have two St Florian's Chapels that can
     hardly be told apart. `Hermitʼs Cairn` (U+02BC), `Hermit´s Cairn` and ``Hermit`s Cairn`` are
     taken too, though `Hermit's Cairn` is refused. So are `RedHill` and `CapeMercy`, though
     `Red Hill` with two spaces is refused.
2. **An invisible name is taken.**
   - Input: name the hill U+2800, the blank Braille cell that people paste to get an empty name.
   - Right: it's refused, as U+200B and U+3164 are. README.md says that a name that's all invisible
     can't be printed.
   - Seen: it's taken. The news has a blank for the hill after "New on the map:", the hill has no
     name on the map, and the articles' lists have an empty row.

### For the owner to decide

- **A save that can't be read is replaced without a word.** I cut nine characters off one, and the
  page opened a new game in 1783 with no notice. So did a save that broke one of the checks in
  README.md. The old text is kept under `commission.unread`, but the page has no way back to it.
- **During a gap, new coast is shared out by where the lost landmark used to be.** README.md says so,
  but SPEC.md says that the program "never silently picks a substitute". Leave island 639's first
  draft alone until 1858. An article is flagged, yet the register has the newcomers Alder and Finch
  in Matin and at peace, and doesn't say that this rests on a guess.
- **Adopting an offer can make the letters jump.** On island 639 in 1808, in a window of 1920 by 950,
  answer Ulloa, scroll until Article III's button just shows, and press it. The offer drops 200
  pixels, so that "Adopted" is out of sight and Article II's button is under the pointer. A double
  click didn't adopt that one. On a phone I saw a jump of 1,200 pixels.
- **Other names that could mislead are taken:** `Port Vesper`, `Matin`, `Rosa (lost)` for a cape that
  stands, and `Rеd Hill` with a Cyrillic е.
- **A line that "follows the shore, keeping its distance" can cut across a headland.** The worst that
  I found was 200 meters inland, on island 444 in 1958, from Cape Patience until abreast of the spring
  of the Teal. README.md owns up to this only for a line that keeps its height.
- **Names in a save that was edited by hand aren't checked,** as README.md says. One with a second
  Gull Point and a name of 300 characters opened as it was. No ordinary play leads there.

### What I tried

- All 9,999 islands in all eight years, by calling the rules directly. None panicked. Every first
  draft can be signed, and left alone it parts the ports and leaves each republic land. Every
  eruption builds land and brings a hill and a cape. Capes and mouths are on the shore, houses are on
  the mainland, and a random treaty for each year ended at the sea.
- The clerk's "no offer", against amendments by hand that keep a lost landmark, on some 870 islands.
  None did better. His search of six articles, four along the high ground, took six seconds.
- About 530 random moves in two tabs of the built site, in Chromium. 325 times I compared a tab's
  desk and map with a fresh browser's on the same save, and they always agreed. Each adopted offer
  passed, and gave the count at peace that it said.
- Double clicks, double taps and Enter pressed twice or held, in windows from 320 to 1920 pixels
  wide. Storage that's full or blocked, of which the page warns. Odd island numbers.
- Some 45 odd names, including Arabic, Hebrew, emoji, markup and one of 200,000 characters.
- Two slips in a copy, with which `stet prove` still passed: a line that goes straight to a stream's
  mouth without following it, and eruption letters that change with an amendment. The program has
  neither, but README.md called both proved, so I've corrected it.

## 2027-01-09, a second look, at 760ee50

I looked where the review above didn't: whether each phrase's line does what its words say, what
lava does to houses, the letters, and the keyboard. I found two bugs, both against SPEC.md's "The
drawn border always follows the current wording". I saw both in the built site, in Chromium.

### Bugs

1. **A line that keeps its height from the shore can stop kilometers short, or never set off.**
   - Input: on island 139, sign the first draft. In 1808, answer Odile Corvo, and adopt the offer for
     Article II: "Thence it rounds the mountain, keeping its height, until abreast of Cape Patience."
   - Right: the article starts on the shore, so its line runs along the shore to that cape.
     "Following the shore" does so, and leaves 32 of 42 at peace, with 11 houses in Matin.
   - Seen: the line goes 100 meters and stops, 1,550 meters short of the cape, with no notice. The
     clerk and the tally say 41 of 42, with 20 houses in Matin.
   - On island 254, change the first draft's Article II to that phrase, with the Old Windmill. The
     line doesn't move at all, though the windmill is across the island. The draft can be signed,
     at 50% each. With "Following the shore", it's refused for dividing nothing.
   - On island 639 in 1783, begin at Cape Mercy and keep level until abreast of Cape Herring. The line
     stops 750 meters short. Of the first 400 islands, 262 have such a line in 1783 that stops a
     kilometer or more short of its cape. README.md allows a level line only to stray in height, and
     calls it proved that an article "ends where its own phrase and landmarks say".
2. **A line that "keeps to the high ground" can go down to the sea and back.**
   - Input: on island 124, add an article to the first draft, have it run straight to the summit, and
     sign. Leave the words alone until 1958. Then amend it, Article III, to "Thence it keeps to the
     high ground as far as the Chimney."
   - Right: it stays high. The Chimney is 750 meters from the summit and 371 meters up, and even a
     straight line between them goes no lower than that.
   - Seen: it sets off west, though the Chimney is north-east, and makes a loop of 7.3 kilometers by
     way of the north shore, where it's 22 meters up. 20 houses are disputed, against 10 with a
     straight line, and the amendment passes.
   - It needs no lava. On island 108 in 1783, the high ground from the spring of the Ouzel to the
     spring of the Merrow dips to 61 meters. Both are 284 meters up, and a straight line is never
     lower. Of the first 400 islands, 117 have such a line that dips 200 meters below its lower end.

### For the owner to decide

- **Houses and landmarks stay put under the lakes that lava dams.** On island 639 in 1958, Iriarte's
  house is drawn in a lake, 13 meters deep there, and the family is at peace. 5,829 islands have a
  house under 10 meters of water or more. On island 9908 in 1958, St Elmo's Chapel is 42 meters under,
  and isn't lost, so an article that names it wouldn't be flagged.
- **In a narrow window, the map hides what has the keyboard's focus.** At 390 by 664, on island 639
  in 1808, open Families and press Tab 14 times. Every stop is behind the map. Some of the articles'
  lists and the Answer buttons are hidden too. Offers have a style that guards against this.
- **On a phone, a family's card covers the republics' objection.** At 390 by 664, open any card in
  island 639's first draft, and have Article III run along the Lark. "Sign the treaty" is disabled,
  and the reason can't be read until the card is closed.
- **The keyboard loses its place each time that time passes.** After Enter on "Sign the treaty",
  nothing has the focus, and Tab starts again from the top of the page.

### What I tried

- Some 388,000 pairs of a start and a landmark on 400 islands, with both of those phrases, against
  the heights of the ground. No line along the high ground crossed the sea. The worst that a level
  line strayed in height was 85 meters, which is about what README.md says.
- Houses, workplaces and landmarks on all 9,999 islands in every year. No house stays under lava, and
  no workplace or landmark is on an islet. Every island starts with 40 families.
- 21 frames of every eruption on 800 islands, under the first draft. No land or lost landmark came
  and went, neither republic was left without land, and the last frame divided the land as the new
  year does.
- The news, the letters and the report of a whole game on island 639, read through.
- The clerk with his worker's script missing, cut off or replaced by a web page. He answers all the
  same. If the request for it just hangs, he's still searching after 40 seconds.
- Eight games in a row, with no growth in memory. Going Back to a page after another tab has moved
  on, dragging a zoomed map, dark mode, and a phone on its side.

Only Chromium was tried, and phones were emulated. I didn't try names again.
