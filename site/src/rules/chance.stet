// Random choices, which a seed repeats.
import random { Rng }

pub fn pick<T: Copy>(choices: [T], edit rng: Rng) -> T {
  rng.choice(choices) else panic("there's nothing to pick from")
}
