// The page's state: the saved commission, and all that follows from it.
import storage
import ./history
import ./law/commission as commissions { Commission }
import ./law/treaty { Treaty }
import ./settlement

// On this island, the first eruption comes between the baker and her oven.
const first_island = 63

live saved = storage.slot("commission", Commission(first_island))

pub live commission = @saved.value
live island_number = @commission.island
pub live eras = history.unfold(@island_number)

pub live generation = @commission.generation()
pub live era = @eras[@generation]

live past_wordings: List<Treaty> = @commission.wordings[..@commission.generation()]
live past_lots = settlement.chronicle(@past_wordings, @eras)

pub live wording = @commission.wordings[@generation]
pub live settled = settlement.settle(@wording, @era, @past_lots[..@generation])

pub fn advance() { @saved.change(it => it.advance()) }
