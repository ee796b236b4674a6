// Pulses as they're written and chosen.
import ../rules/bloch { Pulse, all_pulses }

pub view Chip(pulse: Pulse) {
  <span class="pulse axis-{pulse.axis.name}">{pulse.label()}</span>
}

pub view Rack(on.choose: Pulse) {
  <div class="rack" role="group" aria-label="Pulses">
    for i, pulse in all_pulses key i {
      <button class="pulse plain axis-{pulse.axis.name}" on.click={on.choose(pulse)}>
        {pulse.label()}
      </button>
    }
  </div>
}

// Pulses on a wire, as in a circuit diagram.
pub view Circuit(start: Str, pulses: List<Pulse>, end: Str) {
  <ol class="circuit" aria-label="The start, the pulses in order, and the end">
    <li><span class="state">{start}</span></li>
    for i, pulse in pulses key i { <li><Chip pulse={pulse}/></li> }
    <li><span class="state">{end}</span></li>
  </ol>
}
