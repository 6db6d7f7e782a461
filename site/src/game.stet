// The game that's being played.
import storage
import ./rules/valley { Valley }

// Everyone starts in the same valley.
const first_seed = 1

live saved = storage.slot("valley", Valley(first_seed, :choosy))

pub live current = @saved.value
