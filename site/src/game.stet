// The game that's being played.
import ./dragon { Dragon }
import ./setter { set_puzzle }

pub var dragon = Dragon()
pub live puzzle = set_puzzle(:drake, 1)

// Returns false if the word is refused.
pub fn play(word: Str) -> Bool { @dragon.add(word) is none }
