// The sentences in which the page explains the treaty's state.
import unicode
import ./land/island { Island }
import ./land/landmark { Landmark }
import ./land/ways { cells_under }
import ./law/border { Leg }
import ./law/clause { Clause }
import ./law/territory { Republic }

// Why a clause has no line, or none if it has one. `landmarks` are the land's, as they're called.
pub fn about_leg(leg: Leg, clause: Clause, land: Island, landmarks: [Landmark]) -> Text? {
  match leg {
    :drawn(_) => none
    :adrift(_) => "No line is drawn, since nobody can say where the article before this one ends."
    :flagged(_) => {
      losses = Set.of(border.missing(clause, land)).keys().map(id => {
        mark = landmarks.get(id) else return "It names a place that isn’t on the island."
        loss(mark)
      })

      "Flagged. {losses.join(" ")} No line is drawn here, and nothing takes its place."
    }
  }
}

// Why a republic holds no land, if it's because the border runs through its port.
pub fn about_port(republic: Republic, legs: [Leg], land: Island) -> Text? {
  claim (result is not none) == match republic {
    :vesper => territory.is_on_the_way(land.ports.west, legs)
    :matin => territory.is_on_the_way(land.ports.east, legs)
  }

  through = legs.filter(leg => cells_under(leg.way()).has(republic.port_on(land)))
  if through.is_empty() { return none }
  what = if through.any(leg => leg is :drawn(_)) { "The line" } else { "The middle of a gap" }
  "{what} runs through {republic.port}, so {republic.title} holds no land."
}

pub fn loss(mark: Landmark) -> Text {
  year = mark.lost_in else return "{capitalized(mark.name)} can’t be used in this phrase."
  "{capitalized(mark.name)} {mark.kind.fate} in {year}."
}

pub fn capitalized(text: Str) -> Text {
  first = text.chars.list().first() else return ""
  "{unicode.title_char(first)}{text["{first}".size..]}"
}

// As in "Ashby, Crake and Pike".
pub fn listed(items: [Text]) -> Text {
  if items.size <= 2 { return items.join(" and ") }
  "{items[..items.size - 1].join(", ")} and {items[items.size - 1]}"
}
