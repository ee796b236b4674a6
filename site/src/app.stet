import widgets/dialog
import widgets/tabs
import ./screens/drill { Drill }
import ./screens/logbook { Logbook }
import ./screens/playground { Playground }
import ./student

table Screen | title: Str {
  drill      | "Drill"
  playground | "Playground"
  logbook | "Logbook"
}

var screen = Screen.drill

view Page() {
  <main class="page">
    <header class="masthead">
      <h1>"Where the Qubit Points"</h1>
      <tabs.Tabs
        id="screens"
        aria-label="Screens"
        items={Screen.all}
        selected={@screen}
        on.select={@screen = value}
      >
        view label(tab) { {tab.title} }
      </tabs.Tabs>
    </header>
    if student.is_unreadable {
      <p class="alert warning">
        "Your saved progress couldn’t be read, so the drill has started over."
      </p>
    }
    <tabs.Panel id="screens">
      match @screen {
        :drill => <Drill on.explore={@screen = :playground}/>
        :playground => <Playground/>
        :logbook => <Logbook on.watch={playground.replay(value); @screen = :playground}/>
      }
    </tabs.Panel>
    <dialog.ConfirmDialog/>
  </main>
}
