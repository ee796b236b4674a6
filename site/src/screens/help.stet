// The lab's conventions, and the keys that work just now.
import widgets/dialog
import widgets/shortcuts { Command }
import ../keyboard { Action }
import ../parts/dials { Dial }
import ../rules/bloch { Pulse }

pub view Help(commands: List<Command<Action>>, on.close) {
  <dialog.Dialog class="help" aria-label="How pulses turn the arrow" on.close={on.close()}>
    <div class="stack">
      <div class="row">
        <h2>"How pulses turn"</h2>
        <button class="end" on.click={on.close()}>"Close"</button>
      </div>
      <p>
        "A pulse’s letter is the axis that stays still. A positive angle follows the right hand: "
        "with your thumb toward the + end of that axis, your fingers curl the way the arrow goes. "
        "Seen from that end, it’s counterclockwise."
      </p>
      <div class="dials">
        <Dial from={:plus_y} pulse={Pulse { axis: :x, turn: :plus }}/>
        <Dial from={:plus_z} pulse={Pulse { axis: :y, turn: :plus }}/>
        <Dial from={:plus_x} pulse={Pulse { axis: :z, turn: :plus }}/>
      </div>
      <p>
        "Pulses act from left to right. An arrow along a pulse’s own axis doesn’t move. "
        "A dashed axis points away from you. To look round the sphere, drag it, or tab to it and "
        "use the arrow keys."
      </p>
      if not commands.is_empty() {
        <h3 class="eyebrow">"Keys for this screen"</h3>
        <shortcuts.Sheet commands={commands}/>
      }
    </div>
  </dialog.Dialog>
}
