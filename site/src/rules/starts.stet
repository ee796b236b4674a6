// Where questions start, which the switch "Start from |0⟩" sets.
import json { Json }
import random { Rng }
import ./bloch { Direction }
import ./chance { pick }

// In any of the six directions, or in the ground state, as the lab does.
pub type Starts = anywhere | ground

pub Starts is Json

pub fn Starts.draw(self, edit rng: Rng) -> Direction {
  match self {
    :anywhere => pick(Direction.all, edit rng)
    :ground => :plus_z
  }
}
