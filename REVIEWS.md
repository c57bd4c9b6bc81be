# Reviews

## 2027-01-09, at 0658880

I found two small bugs, both in which names are refused. I found none in the border, the lists, the
flags, the clerk or saving.

### Bugs

Both are on island 639, in 1808, with the first draft signed as it stands.

1. **A name that passes for another landmark's is taken.**
   - Input: name the cape `St Florian‘s Chapel`, with U+2018 for its apostrophe.
   - Right: it's refused, as it is with `’`. README.md says that names which differ only in "the kind
     of apostrophe" or in "spacing" are too alike.
   - Seen: it's taken. The map and the articles' lists then have two St Florian's Chapels that can
     hardly be told apart. `Hermitʼs Cairn` (U+02BC), `Hermit´s Cairn` and ``Hermit`s Cairn`` are
     taken too, though `Hermit's Cairn` is refused. So are `RedHill` and `CapeMercy`, though
     `Red Hill` with two spaces is refused.
2. **An invisible name is taken.**
   - Input: name the hill U+2800, the blank Braille cell that people paste to get an empty name.
   - Right: it's refused, as U+200B and U+3164 are. README.md says that a name that's all invisible
     can't be printed.
   - Seen: it's taken. The news has a blank for the hill after "New on the map:", the hill has no
     name on the map, and the articles' lists have an empty row.

### For the owner to decide

- **A save that can't be read is replaced without a word.** I cut nine characters off one, and the
  page opened a new game in 1783 with no notice. So did a save that broke one of the checks in
  README.md. The old text is kept under `commission.unread`, but the page has no way back to it.
- **During a gap, new coast is shared out by where the lost landmark used to be.** README.md says so,
  but SPEC.md says that the program "never silently picks a substitute". Leave island 639's first
  draft alone until 1858. An article is flagged, yet the register has the newcomers Alder and Finch
  in Matin and at peace, and doesn't say that this rests on a guess.
- **Adopting an offer can make the letters jump.** On island 639 in 1808, in a window of 1920 by 950,
  answer Ulloa, scroll until Article III's button just shows, and press it. The offer drops 200
  pixels, so that "Adopted" is out of sight and Article II's button is under the pointer. A double
  click didn't adopt that one. On a phone I saw a jump of 1,200 pixels.
- **Other names that could mislead are taken:** `Port Vesper`, `Matin`, `Rosa (lost)` for a cape that
  stands, and `Rеd Hill` with a Cyrillic е.
- **A line that "follows the shore, keeping its distance" can cut across a headland.** The worst that
  I found was 200 meters inland, on island 444 in 1958, from Cape Patience until abreast of the spring
  of the Teal. README.md owns up to this only for a line that keeps its height.
- **Names in a save that was edited by hand aren't checked,** as README.md says. One with a second
  Gull Point and a name of 300 characters opened as it was. No ordinary play leads there.

### What I tried

- All 9,999 islands in all eight years, by calling the rules directly. None panicked. Every first
  draft can be signed, and left alone it parts the ports and leaves each republic land. Every
  eruption builds land and brings a hill and a cape. Capes and mouths are on the shore, houses are on
  the mainland, and a random treaty for each year ended at the sea.
- The clerk's "no offer", against amendments by hand that keep a lost landmark, on some 870 islands.
  None did better. His search of six articles, four along the high ground, took six seconds.
- About 530 random moves in two tabs of the built site, in Chromium. 325 times I compared a tab's
  desk and map with a fresh browser's on the same save, and they always agreed. Each adopted offer
  passed, and gave the count at peace that it said.
- Double clicks, double taps and Enter pressed twice or held, in windows from 320 to 1920 pixels
  wide. Storage that's full or blocked, of which the page warns. Odd island numbers.
- Some 45 odd names, including Arabic, Hebrew, emoji, markup and one of 200,000 characters.
- Two slips in a copy, with which `stet prove` still passed: a line that goes straight to a stream's
  mouth without following it, and eruption letters that change with an amendment. The program has
  neither, but README.md called both proved, so I've corrected it.
