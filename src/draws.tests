// Random choices for tests. This is apart from helpers.tests so that drafts.tests can use it
// without importing any of the program.
import random

pub fn pick<T: Copy>(edit rng: random.Rng, choices: [T]) -> T { choices[rng.below(choices.size)] }
