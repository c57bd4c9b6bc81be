import ../law/territory { Standing }

fn living(house: Standing) -> Lot { Lot { house, work: house, loyalty: none } }

test "a newcomer's story starts late, and a spell of dispute isn't a change of country" {
  (west, east) = (living(:held(:vesper)), living(:held(:matin)))
  nobodys = living(:disputed(:cut_off))
  lots: List<List<Lot>> = [[west], [nobodys, east], [west, nobodys], [west, west], [west, east]]
  expect of(1, lots).map(chapter => chapter.generation) == [1, 2, 3, 4]
  expect changes_of_country(of(0, lots)) == 0 and changes_of_country(of(1, lots)) == 2
}
