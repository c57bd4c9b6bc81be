const west = Standing.held(:vesper)
const east = Standing.held(:matin)
const nobodys = Standing.disputed(:cut_off)

test "a family's worst trouble is its grievance" {
  expect Lot { house: west, work: west, loyalty: :vesper }.grievance() is none
  expect Lot { house: west, work: nobodys, loyalty: none }.grievance() is none
  expect Lot { house: west, work: east, loyalty: :vesper }.grievance() == :parted
  expect Lot { house: west, work: east, loyalty: :matin }.grievance() == :uprooted
  expect Lot { house: nobodys, work: east, loyalty: :matin }.grievance() == :disputed(:cut_off)
}

expect Lot { house: west, work: east, loyalty: :matin }.loyalty_of_heirs() == :vesper
expect Lot { house: nobodys, work: west, loyalty: :matin }.loyalty_of_heirs() == :matin
