// The random choices from which generated histories are made.

import cowspace { Rights, Sharing, page_size }
import random

// Picks one of some choices, each as often as its weight says.
pub fn weighted<T: Copy>(edit rng: random.Rng, choices: [(T, Int)]) -> T {
  var rest = rng.below(total_weight(choices))
  for (choice, weight) in choices {
    if rest < weight { return choice }
    rest -= weight
  }

  panic("the number is below the total weight")
}

pub fn total_weight<T>(choices: [(T, Int)]) -> Int { choices.sum(((_, weight)) => weight) }

pub fn any_of<T: Copy>(edit rng: random.Rng, items: [T]) -> T { items[rng.below(items.size)] }

pub fn any_sharing(edit rng: random.Rng) -> Sharing { any_of(edit rng, Sharing.all) }

pub fn any_rights(edit rng: random.Rng) -> Rights {
  Rights { read: rng.below(4) > 0, write: rng.below(4) > 0, execute: rng.below(2) > 0 }
}

// Where a range lies, given two places. A block has any size that's a power of two, and is aligned
// to that.
pub type Shape = between_places | one_page | some_pages | block

// Returns the start and the size of a range, by the places `a` and `b`.
pub fn any_range(edit rng: random.Rng, shape: Shape, a: Int, b: Int) -> (Int, Int) {
  match shape {
    :between_places => (min(a, b), (a - b).abs())
    :one_page => (a, page_size)
    :some_pages => (a, page_size << rng.below(10))
    :block => {
      size = page_size << rng.below(37)
      (a - a % size, size)
    }
  }
}
