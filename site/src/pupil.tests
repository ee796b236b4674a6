// A pupil who reads the page and answers it. It shares no code with the page's rules.
import test_tabs { BrowserTab, css }

pub type Quirk =
  | no_quirk
  | flips(Text)
  | flips_both(Text, Text)
  | left_hand
  | ignores_minus
  | swaps(Text, Text)
  | reads_backward
  | always_flips
  | stops_short
  // This pupil has the quirk about one axis, and reads the other two axes' pulses correctly.
  | only_about(Text, Quirk)
  // This one has the quirk, but recalls the true answer for this start and these pulses.
  | recalls(Text, List<Text>, Quirk)

// Where each +90° pulse sends the four directions that it moves.
fn cycle(axis: Str) -> List<Text> {
  match axis {
    "X" => ["+y", "+z", "−y", "−z"]
    "Y" => ["+z", "+x", "−z", "−x"]
    else => ["+x", "+y", "−x", "−y"]
  }
}

fn turn(arrow: Str, pulse: Str, quirk: Quirk) -> Text {
  if quirk is :only_about(letter, inner) {
    return turn(arrow, pulse, if pulse.starts_with(letter) { inner } else { :no_quirk })
  }

  var axis: Text = pulse[..1]
  var steps = if pulse.ends_with("+90°") { 1 } else if pulse.ends_with("180°") { 2 } else { 3 }
  if steps == 3 and quirk == :ignores_minus { steps = 1 }
  if steps == 2 and quirk == :stops_short { steps = 1 }
  if steps == 2 and quirk == :always_flips {
    return if arrow.starts_with("+") { arrow.replace("+", "−") } else { arrow.replace("−", "+") }
  }

  if quirk == :left_hand or quirk == :flips(pulse) { steps = 4 - steps }
  if quirk is :flips_both(a, b) and (pulse == a or pulse == b) { steps = 4 - steps }
  if quirk is :swaps(a, b) {
    axis = if axis == a { b } else if axis == b { a } else { axis }
  }

  at = cycle(axis).find(arrow) else return arrow
  cycle(axis)[(at + steps) % 4]
}

pub fn work_out(start: Str, pulses: [Text], quirk: Quirk = :no_quirk) -> Text {
  if quirk is :recalls(seen_start, seen_pulses, inner) {
    is_seen = start == seen_start and pulses == seen_pulses
    return work_out(start, pulses, quirk: if is_seen { :no_quirk } else { inner })
  }

  var arrow: Text = start
  ordered: List<Text> = if quirk == :reads_backward { pulses.reversed() } else { pulses }
  for pulse in ordered { arrow = turn(arrow, pulse, quirk) }
  arrow
}

// The start and the pulses of the prediction that's on the screen.
pub fn asked(tab: BrowserTab) -> (Text, List<Text>) {
  (tab.texts(css(".prompt .state"))[0], tab.texts(css(".prompt .pulse")))
}

// The start and the goal, if the page is asking for pulses.
pub fn journey(tab: BrowserTab) -> (Text, Text)? {
  words = heading(tab).words().list().map(word => "{word}")
  if words[0] == "Steer" { (words[2], words[4]) } else { none }
}

pub fn heading(tab: BrowserTab) -> Text { tab.texts(css(".prompt h2"))[0] }

pub fn is_asking(tab: BrowserTab) -> Bool { tab.count(css(".go-on")) == 0 }

pub fn answer(tab: BrowserTab, quirk: Quirk = :no_quirk) {
  if journey(tab) is some((start, goal)) {
    rack = tab.texts(css(".rack button"))
    routes = [1, 3].flat_map(times => rack.map(pulse => List.filled(times, pulse)))
    fire(
      tab,
      routes.first_where(route => work_out(start, route, quirk) == goal) else panic("no route"),
    )
  } else {
    (start, pulses) = asked(tab)
    tab.click(work_out(start, pulses, quirk: quirk))
  }
}

pub fn fire(tab: BrowserTab, pulses: [Text]) {
  for pulse in pulses { tab.click(pulse) }
  tab.click("Fire the pulses")
}

// Answers until the page stops asking, or until it has given `most` answers.
pub fn keep_answering(tab: BrowserTab, quirk: Quirk = :no_quirk, most: Int = 30) {
  for _ in 0..most {
    if not is_asking(tab) { return }
    answer(tab, quirk: quirk)
    tab.click("Next")
  }
}

// When a pupil drops their quirk.
pub type Learning = learns_nothing | learns_from_the_lesson | learns_from_a_miss

fn has_learned(tab: BrowserTab, learning: Learning) -> Bool {
  match learning {
    :learns_nothing => false
    :learns_from_the_lesson => tab.count(css(".ladder")) > 0
    :learns_from_a_miss => tab.is_visible("Misses: 1 of 3")
  }
}

// Plays on to the round's result. Each question, review and lesson gets a look, and so does that.
pub fn watch_round(tab: BrowserTab, quirk: Quirk, learning: Learning, look: fn()) {
  loop {
    look()
    if tab.is_visible("Start a new round") { return }
    if is_asking(tab) {
      answer(tab, quirk: if has_learned(tab, learning) { :no_quirk } else { quirk })
    } else {
      tab.click(css(".go-on"))
    }
  }
}

pub fn finish_round_unchanged(tab: BrowserTab, quirk: Quirk) {
  watch_round(tab, quirk, :learns_nothing, () => {})
}
