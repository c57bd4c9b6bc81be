// The sentences in which the page explains the treaty's state.
import ./land/island { Island }
import ./land/landmark { Landmark }
import ./law/border { Leg }
import ./law/clause { Clause }

// Why a clause has no line, or none if it has one.
pub fn about_leg(leg: Leg, clause: Clause, land: Island) -> Text? {
  match leg {
    :drawn(_) => none
    :adrift(_) => "No line is drawn, since nobody can say where the article before this one ends."
    :flagged(_) => {
      losses = Set.of(border.missing(clause, land)).keys().map(id => {
        mark = land.landmarks.get(id) else return "It names a place that isn’t on the island."
        loss(mark)
      })

      "Flagged. {losses.join(" ")} No line is drawn here, and nothing takes its place."
    }
  }
}

pub fn loss(mark: Landmark) -> Text {
  year = mark.lost_in else return "{capitalized(mark.name)} can’t be used in this phrase."
  "{capitalized(mark.name)} {mark.kind.fate} in {year}."
}

// Every name and sentence on the page begins with a plain letter.
pub fn capitalized(text: Str) -> Text { text[..1].upper_ascii() + text[1..] }
