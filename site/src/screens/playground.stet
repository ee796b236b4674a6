// A sphere to fire pulses at, where nothing is scored.
import icons { Icon }
import ../drawing/film { Film }
import ../parts/dials { Dials }
import ../parts/pulses { Circuit, Rack }
import ../parts/stage { Stage }
import ../rules/bloch { Pulse, run }
import ../rules/habits { Answer }

const most_dials = 4

var fired = Film { start: :plus_z }

pub fn replay(answer: Answer) {
  @fired = Film { start: answer.start, pulses: answer.pulses, must_be_in_view: true }
}

pub fn fire(pulse: Pulse) {
  @fired = Film { start: @fired.start, pulses: @fired.pulses + [pulse], seen: @fired.pulses.size }
}

pub fn undo() {
  _ = @fired.pulses.pop()
  @fired = Film { start: @fired.start, pulses: @fired.pulses, seen: @fired.pulses.size }
}

pub view Playground() {
  live end = run(@fired.start, @fired.pulses)
  live older = max(@fired.pulses.size - most_dials, 0)

  <div class="bench">
    <header class="prompt">
      <p class="eyebrow">"Nothing here is scored"</p>
      <h2 id="prompt" tabindex="-1">"Fire a pulse, and watch"</h2>
      <p class="muted">"To start somewhere else, click a direction on the sphere."</p>
    </header>
    <Stage film={@fired} can_pick={true} on.pick={@fired = Film { start: value }}/>
    <div class="details">
      <Rack on.choose={fire(value)}/>
      <div class="row">
        <button disabled={@fired.pulses.is_empty()} on.click={undo()}>
          <Icon name={icons.undo_2}/>"Undo"
        </button>
        <button
          disabled={@fired.pulses.is_empty()}
          on.click={@fired = Film { start: @fired.start }}
        >
          "Clear"
        </button>
        <p role="status">"The arrow is at {@end.label}, which is {@end.ket}."</p>
      </div>
      <Circuit start={@fired.start.label} pulses={@fired.pulses} end={@end.label}/>
      if not @fired.pulses.is_empty() {
        <Dials start={run(@fired.start, @fired.pulses[..@older])} pulses={@fired.pulses[@older..]}/>
      }
    </div>
  </div>
}
