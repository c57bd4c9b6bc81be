// What the commissioner is looking at. None of it is saved.
import ./people/family { FamilyId }

pub type Paper = treaty | letters | families | report

// Something that's picked out on the map while the pointer or the focus is on it.
pub type Highlight = family(FamilyId) | article(Int)

pub var paper = Paper.treaty
pub var highlight: Highlight? = none

// The family whose story is open. It may be one that hasn't arrived yet in the year on show.
pub var followed: FamilyId? = none

pub fn turn_to(chosen: Paper) {
  @paper = chosen
  @highlight = none
}

pub fn point_out(chosen: Highlight?) { @highlight = chosen }
pub fn follow(id: FamilyId?) { @followed = id }
