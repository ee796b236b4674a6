// Reads the drawing and the logbook back, for the page tests.
import test_tabs { BrowserTab, css }

// Where the six dots are before any drag. These were worked out by hand, for a sphere of radius 188
// that's seen from 35° round and 20° up.
pub const dots: List<(Text, F64, F64)> = [
  ("+x", 192.2, 352.7), ("−x", 407.8, 247.3),
  ("+y", 454.0, 336.9), ("−y", 146.0, 263.1),
  ("+z", 300.0, 123.3), ("−z", 300.0, 476.7),
]

pub fn points_of(tab: BrowserTab, selector: Str) -> List<(F64, F64)> {
  path = tab.attribute(css(selector), "d") else panic("that isn't a path")
  words = path
    .replace("M", " ")
    .replace("L", " ")
    .replace("Z", "")
    .split(' ')
    .list()
    .map(word => "{word}")
  numbers = words.filter_map(word => word.to_float())
  List.filled_by(numbers.size / 2, i => (numbers[2 * i], numbers[2 * i + 1]))
}

// The first point of an arrowhead's path is its tip.
pub fn tip_of(tab: BrowserTab, arrow: Str) -> (F64, F64) { points_of(tab, "{arrow} .head")[0] }

// The dot that the arrow is drawn on, if it's on one.
pub fn drawn(tab: BrowserTab, arrow: Str = ".arrow") -> Text? {
  (x, y) = tip_of(tab, arrow)
  dots.first_where(dot => (dot.1 - x).hypot(dot.2 - y) < 0.5).map(dot => dot.0)
}

// Where the logbook says that each answer started, from the oldest on.
pub fn logged_starts(tab: BrowserTab) -> List<Text> {
  tab.click("Logbook")
  starts = tab.texts(css("tbody .circuit li:first-child")).reversed()
  tab.click("Drill")
  starts
}

pub fn were_all_from_ground(tab: BrowserTab) -> Bool {
  Set.of(logged_starts(tab)) == Set.of(["+z"])
}
