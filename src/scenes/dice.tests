// What the random histories choose their steps with.
import random { Rng }

// Each choice comes up in proportion to its weight.
pub fn by_weight<T: Copy>(edit dice: Rng, choices: [T], weight: fn(T) -> Size) -> T {
  deck = choices.flat_map(it => List.filled(weight(it), copy it))
  copy deck[dice.below(deck.size)]
}
