// Opens the page and works its controls, for the page tests. Answering it is up to the pupil.
import test_tabs { BrowserTab, open_tab }
import ./pupil { Quirk, keep_answering }

pub const switch = "Start from |0⟩"

const progress_key = "where-the-qubit-points"

pub fn open_drill(is_switched_on: Bool = false) -> BrowserTab {
  tab = open_tab("/")
  if is_switched_on { tab.click(switch) }
  tab
}

// Answers the first round's questions with the quirk, which leads to a lesson on it.
pub fn open_lesson(quirk: Quirk, is_switched_on: Bool = false) -> BrowserTab {
  tab = open_drill(is_switched_on: is_switched_on)
  keep_answering(tab, quirk: quirk)
  expect tab.is_visible("Now I’ll try")
  tab
}

// Goes on from that lesson to the first question of practice.
pub fn open_practice(quirk: Quirk, is_switched_on: Bool = false) -> BrowserTab {
  tab = open_lesson(quirk, is_switched_on: is_switched_on)
  tab.click("Now I’ll try")
  tab
}

pub fn open_playground() -> BrowserTab {
  tab = open_tab("/")
  tab.click("Playground")
  tab
}

pub fn saved_progress(tab: BrowserTab) -> Text? { tab.stored(:local, progress_key) }

// The page takes this for another tab's write.
pub fn put_progress(tab: BrowserTab, progress: Text?, is_heard: Bool = true) {
  tab.store(:local, progress_key, progress, is_heard: is_heard)
}
