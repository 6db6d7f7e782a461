// A courtship routine is a short row of moves, which a duck inherits and never changes.
import json { Json }

pub const shortest = 4
pub const longest = 8

pub type Move = bob | whistle | splash
pub Move is Json

pub type Routine = List<Move> where shortest <= it.size <= longest

// Gives a routine in words, such as "bob, bob, whistle, splash".
pub fn in_words(moves: [Move]) -> Text { moves.map(move => move.name).join(", ") }

expect in_words([:bob, :splash]) == "bob, splash"
