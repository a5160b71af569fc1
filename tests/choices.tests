// The random choices from which generated histories are made.

import cowspace { Rights }
import random

pub fn any_rights(edit rng: random.Rng) -> Rights {
  Rights { read: rng.below(4) > 0, write: rng.below(4) > 0, execute: rng.below(2) > 0 }
}
