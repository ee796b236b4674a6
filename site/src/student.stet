// The student's progress, which the browser keeps. Every change to it is a move in the session's
// rules.
import storage
import ./rules/bloch { Pulse }
import ./rules/session { Move, Session }
import ./rules/starts { Starts }

live saved = storage.slot("where-the-qubit-points", Session(), on.outside_change: leave_step())

pub live progress = @saved.value
pub live is_unreadable = @saved.is_unreadable

// The switch is kept apart from the progress, so that neither a flip nor erasing touches the other.
live saved_starts = storage.slot("where-the-qubit-points-starts", Starts.anywhere)

pub live starts = @saved_starts.value

pub fn start_from(wanted: Starts) { @saved_starts.set(wanted) }

// The pulses that have been lined up for a goal, and not yet fired.
pub var chosen = List<Pulse>()

// How many of this lesson's examples have been passed.
pub var example_number: Size = 0

pub fn next_example() { @example_number += 1 }

pub fn choose(pulse: Pulse) { @chosen.push(pulse) }

pub fn unchoose() { _ = @chosen.pop() }

pub fn fire() {
  if not @chosen.is_empty() { play(:fire(@chosen)) }
}

pub fn play(move: Move) {
  // If another tab has moved on unheard, this move was meant for a step that's already over.
  shown = @progress
  @saved.change(it => if it == shown { it.play(move) })
  leave_step()
  Window.focus(if @progress.step is :reviewing(_) { "go-on" } else { "prompt" })
}

pub fn erase() {
  @saved.set(Session())
  leave_step()
}

fn leave_step() {
  @chosen.clear()
  @example_number = 0
}

pub fn go_on() { play(:go_on(Random.below(Int.max_value()), @starts)) }
