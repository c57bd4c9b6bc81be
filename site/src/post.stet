// The letters and the news of the generation on show.
import ./gazette
import ./people/census { Lot }
import ./people/letters { Letter }
import ./session

// The letters that an eruption brings stay as they were written, whatever is amended afterward.
live eruption_letters = after_eruption()

pub live amendment_letters = if session.amended is none {
  List<Letter>()
} else {
  letters.about_amendment(session.inherited.lots, session.settled.lots)
}

live letters_on_new_words = if session.generation == 0 {
  letters.about_draft(session.settled.lots)
} else {
  @amendment_letters
}

pub live all = @letters_on_new_words + @eruption_letters

// The words of each of those. The two batches are written apart, so that an amendment can't reword
// the eruption's.
pub live texts = texts_of(@letters_on_new_words, session.settled.lots)
  + texts_of(@eruption_letters, session.inherited.lots)

pub live news = latest_news()

fn after_eruption() -> List<Letter> {
  former = session.former else return []
  if session.is_erupting { return [] }
  parents = session.eras[session.generation - 1].families
  letters.after_eruption(
    session.era.families, session.inherited.lots, parents, former.lots, session.inherited_promises,
  )
}

fn texts_of(batch: [Letter], lots: [Lot]) -> List<Text> {
  letters.texts(batch, session.era.families, lots, session.generation)
}

fn latest_news() -> List<Text> {
  former = session.former else return []
  if session.is_erupting { return [] }
  gazette.news(
    session.eras[session.generation - 1],
    session.era,
    former,
    session.inherited,
    session.landmarks,
  )
}

// Whether the amendment has brought the writer of a complaint peace.
pub fn is_answered(letter: Letter) -> Bool {
  letter.grievance is not none and session.settled.lots[letter.from].grievance() is none
}
