import test_tabs { BrowserTab, css, open_tab }
import ../drawing/paths { Point }
import ../queue/helpers { calm_hour, steady }
import ../queue/totals { Minute }

// Four hours that are simple enough to work out by hand.
//
//   00:00  calm, at 100 jobs a minute
//   01:00  a surge builds a backlog of 3,000
//   01:10  it drains by 100 a minute
//   01:30  the last 1,000 are discarded
//   01:31  calm
//   03:30  the workers slow down, and 2,400 are waiting at the end
pub const two_pileups = calm_hour
  + steady(10, 500, 200)
  + steady(20, 100, 200)
  + steady(1, 100, 100, discarded: 1000)
  + steady(119, 100, 100)
  + steady(30, 100, 20)

// Jobs pile up because the discards stop, though no more arrive and no fewer are finished.
pub const unclear_pileup =
  steady(60, 100, 50, discarded: 50) + steady(20, 90, 50) + steady(16, 0, 50) + steady(9, 50, 50)

// The first line is on Tuesday 5 January, at midnight unless another hour is given.
pub fn as_table(minutes: [Minute], first_hour: Int = 0) -> Text {
  var text = "time,queued,finished,discarded\n"
  for at, minute in minutes {
    if minute.is_in_hole { continue }
    hour = first_hour + at / 60
    text.add("2027-01-{(5 + hour / 24).zero_pad(2)} {hour % 24}:{(at % 60).zero_pad(2)},")
    text.add("{minute.queued},{minute.finished},{minute.discarded}\n")
  }

  text
}

pub fn open_with(minutes: [Minute], starting_backlog: Int = 0) -> BrowserTab {
  tab = open_tab("/")
  paste_counts(tab, minutes, starting_backlog)
  tab
}

pub fn paste_counts(tab: BrowserTab, minutes: [Minute], starting_backlog: Int = 0) {
  paste_table(tab, as_table(minutes), starting_backlog)
}

pub fn paste_table(tab: BrowserTab, text: Str, starting_backlog: Int = 0) {
  tab.click("Paste counts")
  tab.click("Clear")
  tab.paste("Counts", text)
  tab.type("Jobs already waiting before the first line", "{starting_backlog}")
  tab.click("Draw the curves")
}

pub fn show_all(tab: BrowserTab) {
  if not tab.is_disabled("Show all") { tab.click("Show all") }
}

pub fn set_workers(tab: BrowserTab, tenths: Int) { tab.type("Workers", "{tenths}") }

pub fn workers_shown(tab: BrowserTab) -> Text { tab.texts(css("#workers strong")).join("") }

// The caliper's time, backlog and wait.
pub fn reading(tab: BrowserTab) -> List<Text> { tab.texts(css("#readout h2, .readings dd")) }

// Points at the place that's this fraction of the way across an element.
pub fn point_across(tab: BrowserTab, selector: Str, fraction: F64) {
  box = tab.bounding_box(css(selector))
  tab.point_at(css(selector), box.width * fraction, box.height / 2.0)
}

pub fn move_caliper(tab: BrowserTab, mark: Int) {
  tab.press_in("Caliper", "home")
  for _ in 0..mark / 60 { tab.press("PageUp") }
  for _ in 0..mark % 60 / 10 { tab.press("shift+right") }
  for _ in 0..mark % 10 { tab.press("right") }
}

// Reads back the corners of a path that's on the page.
pub fn points_of(tab: BrowserTab, selector: Str) -> List<Point> {
  path = tab.attribute(css(selector), "d") else panic("that isn't a path")
  numbers = path
    .replace("M", " ")
    .replace("L", " ")
    .replace("Z", " ")
    .replace(",", " ")
    .words()
    .list()
    .map(word => word.to_float() else panic("that isn't a number"))
  List.filled_by(numbers.size / 2, at => Point { x: numbers[2 * at], y: numbers[2 * at + 1] })
}

// Returns the marks that a shape runs between, on a chart that shows this many minutes from mark 0.
pub fn extent(tab: BrowserTab, selector: Str, minutes: F64) -> List<F64> {
  (chart, shape) = (tab.bounding_box("Caliper"), tab.bounding_box(css(selector)))
  [shape.x, shape.x + shape.width].map(x => ((x - chart.x) / chart.width * minutes).round())
}
