// The keyboard's shortcuts. An axis's letter means plus, and with Shift it means minus.
import widgets/shortcuts { Command }
import ./rules/bloch { Axis, Direction, Pulse, positive_end }
import ./rules/habits { quarter_turns }
import ./rules/session { Step }

pub type Action = point(Direction) | add(Pulse) | undo | fire

pub fn drill_commands(step: Step) -> List<Command<Action>> {
  match step {
    :asking(:predict(_)) => Direction.all.map(end => point_command(end))
    :asking(:steer(_)) =>
      pulse_commands() + [Command { id: Action.fire, label: "Fire the pulses", keys: "f" }]
    :reviewing(_) | :teaching(_) | :finished(_) => []
  }
}

pub fn pulse_commands() -> List<Command<Action>> {
  undo = Command { id: Action.undo, label: "Undo", keys: "backspace" }
  quarter_turns.map(pulse => add_command(pulse)) + [undo]
}

fn point_command(end: Direction) -> Command<Action> {
  keys = keys_for(end.axis, end == positive_end(end.axis))
  Command { id: Action.point(end), label: "Answer {end.label}", keys }
}

fn add_command(pulse: Pulse) -> Command<Action> {
  keys = keys_for(pulse.axis, pulse.turn == :plus)
  Command { id: Action.add(pulse), label: "Add {pulse.label()}", keys }
}

fn keys_for(axis: Axis, is_plus: Bool) -> Text {
  if is_plus { axis.name } else { "shift+{axis.name}" }
}
