// What the commissioner is looking at. None of it is saved.

pub type Paper = treaty | letters

pub var paper = Paper.treaty

pub fn turn_to(chosen: Paper) { @paper = chosen }
