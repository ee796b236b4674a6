// Short names for the pulses, as a lab writes them. An "m" stands for minus.
import ./bloch { Pulse }

pub const x90 = Pulse { axis: :x, turn: :plus }
pub const mx90 = Pulse { axis: :x, turn: :minus }
pub const x180 = Pulse { axis: :x, turn: :half }
pub const y90 = Pulse { axis: :y, turn: :plus }
pub const my90 = Pulse { axis: :y, turn: :minus }
pub const y180 = Pulse { axis: :y, turn: :half }
pub const z90 = Pulse { axis: :z, turn: :plus }
pub const mz90 = Pulse { axis: :z, turn: :minus }
pub const z180 = Pulse { axis: :z, turn: :half }
