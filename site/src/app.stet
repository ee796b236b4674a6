import icons { Icon }
import site
import widgets/dialog
import widgets/shortcuts
import widgets/tabs
import widgets/tooltips
import ./keyboard
import ./screens/drill { Drill }
import ./screens/help { Help }
import ./screens/logbook { Logbook }
import ./screens/playground { Playground }
import ./student

// The released page can be served from any folder.
const config = site.Config { base: "./" }

// Erasing is the one change to the logbook that isn't a move, and no handler does it unasked.
claim before student.erase() { dialog.confirm returned true }

table Screen | title: Str {
  drill      | "Drill"
  playground | "Playground"
  logbook    | "Logbook"
}

var screen = Screen.drill
var shows_help = false
var listener = shortcuts.Listener()

live commands = match @screen {
  :drill => keyboard.drill_commands(student.progress.step)
  :playground => keyboard.pulse_commands()
  :logbook => []
}

fn obey(event: KeyEvent) {
  pressed = @listener.press(event, @commands) else return

  // A letter that's still held would answer the next question before it had been read.
  if event.repeat and pressed != :undo { return }
  is_playing = @screen == :playground
  match pressed {
    :point(end) => student.play(:point(end))
    :add(pulse) => if is_playing { playground.fire(pulse) } else { student.choose(pulse) }
    :undo => if is_playing { playground.undo() } else { student.unchoose() }
    :fire => student.fire()
  }
}

fn go_to_playground() {
  @screen = :playground
  Window.focus("prompt")
}

view Page() {
  <main class="page" on.keydown={obey(event)}>
    <header class="masthead">
      <h1>"Where the Qubit Points"</h1>
      <tabs.Tabs
        id="screens"
        aria-label="Screens"
        items={Screen.all}
        selected={@screen}
        on.select={@screen = value}
      >
        view label(tab) { {tab.title} }
      </tabs.Tabs>
      <button class="ghost" on.click={@shows_help = true}><Icon name={icons.hand}/>"Help"</button>
    </header>
    if student.is_unreadable {
      <p class="alert warning">
        "Your saved progress couldn’t be read, so the drill has started over."
      </p>
    }
    <tabs.Panel id="screens">
      match @screen {
        :drill => <Drill on.explore={go_to_playground()}/>
        :playground => <Playground/>
        :logbook => <Logbook
          on.watch={
            playground.replay(value)
            go_to_playground()
          }
        />
      }
    </tabs.Panel>
    if @shows_help {
      <Help commands={@commands} on.close={@shows_help = false}/>
    }
    <dialog.ConfirmDialog/>
    <tooltips.Tooltips/>
  </main>
}
