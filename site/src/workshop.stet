// The session that's being played. Views read it from here, and change it by these functions.
import ./rules/session { Session }

var sitting = Session(new_seed())

pub live rose = @sitting.current

fn new_seed() -> Int { Random.below(1_000_000_000) }
