// Moving every variable by the same share would leave the differences between them as they were,
// and could miss a fault that only shows in one of those. So each gets a share of its own.

import random

// From 0.3 to 1, so that no variable is left out.
pub fn share(edit rng: random.Rng) -> F64 { 0.3 + 0.7 * rng.float() }
