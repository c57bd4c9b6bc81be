// The page's state: the saved commission, and all that follows from it.
import storage
import ./history
import ./law/commission as commissions { Commission }

const first_island = 1

live saved = storage.slot("commission", Commission(first_island))

pub live commission = @saved.value
live island_number = @commission.island
pub live eras = history.unfold(@island_number)

pub live generation = @commission.generation()
pub live era = @eras[@generation]

pub fn advance() { @saved.change(it => it.advance()) }
