const west = Lot { house: :held(:vesper), work: :held(:vesper), loyalty: :vesper }
const east = Lot { house: :held(:matin), work: :held(:matin), loyalty: :vesper }

// Four of these six are at peace.
const lots: List<List<Lot>> = [[west], [east, west], [west, east, west]]

expect percent_at_peace(lots) == 66
expect most_traveled(lots) == (0, 2)
expect most_traveled([[west], [west]]) is none
