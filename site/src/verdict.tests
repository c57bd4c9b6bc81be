const west = Lot { house: :held(:vesper), work: :held(:vesper), loyalty: :vesper }
const east = Lot { house: :held(:matin), work: :held(:matin), loyalty: :vesper }

// Four of these six are at peace.
const lots: List<List<Lot>> = [[west], [east, west], [west, east, west]]

expect percent_at_peace(lots) == 66
expect most_traveled(lots) == (0, 2)
expect most_traveled([[west], [west]]) is none

test honor {
  94, 5  => :statue
  100, 4 => :street
  93, 7  => :street
  88, 0  => :street
  87, 7  => :pension
  78, 0  => :pension
  77, 7  => :effigy
}
