// A target is a question that asks the student to steer: to choose pulses that reach a goal.
import json { Json }
import random { Rng }
import ./bloch { Axis, Direction, Pulse, all_pulses, run }
import ./chance { pick }
import ./habits { Answer }
import ./starts { Starts }

// The goal is a quarter turn away, since a half turn would be right whichever way it went.
pub data Target { start: Direction, goal: Direction } where start.axis != goal.axis

pub Target is Json

pub fn Target.draw(starts: Starts, edit rng: Rng) -> Target {
  claim if starts == :ground { result.start == :plus_z }

  start = starts.draw(edit rng)
  Target { start, goal: pick(Direction.all.filter(goal => goal.axis != start.axis), edit rng) }
}

// There's no model answer to match. Any pulses that reach the goal are right, however many.
pub fn Target.answer(self, pulses: [Pulse]) -> Answer {
  claim result.is_right() == (run(@start, pulses) == @goal)

  Answer { start: @start, pulses, end: @goal }
}

// The one pulse that goes straight to the goal.
pub fn Target.shortcut(self) -> Pulse {
  claim result.apply(@start) == @goal

  pulse = Pulse { axis: third_axis(@start.axis, @goal.axis), turn: :plus }
  if pulse.apply(@start) == @goal { pulse } else { pulse.inverse() }
}

// Going round without the shortcut's axis earns a compliment, and is never required.
pub fn Target.is_detour(self, pulses: [Pulse]) -> Bool {
  pulses.all(pulse => pulse.axis != @shortcut().axis)
}

fn third_axis(a: Axis, b: Axis) -> Axis {
  if a != :x and b != :x { :x } else if a != :y and b != :y { :y } else { :z }
}
