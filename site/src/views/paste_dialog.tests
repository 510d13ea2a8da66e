import test_tabs { css, open_tab }
import ../queue/helpers as queue_helpers { calm_hour, steady }
import ./helpers { as_table, open_with, paste_counts, two_pileups }

with test_tabs

test "a mistake is pointed out, and the counts can be drawn once it's mended" {
  tab = open_tab("/")
  tab.click("Paste counts")
  expect tab.is_disabled("Draw the curves")
  tab.type("Counts", "1000,2\n4,five")
  expect tab.texts(css(".preview p"))
    == ["Line 2: “five” isn't a whole number from 0 to a billion."]
  expect tab.is_disabled("Draw the curves")
  tab.type("Counts", "1000,2,1\n4,5,2")
  expect tab.texts(css(".preview p")) == [
    "Read 2 minutes: 1,004 queued, 7 finished and 3 discarded.",
    "There's no time column, so the first line is called 00:00.",
  ]
  tab.click("Draw the curves")
  expect tab.texts(css("#title")) == ["Your counts"]
}

test "a negative starting backlog is refused, and Cancel changes nothing" {
  tab = open_with(two_pileups, starting_backlog: -5)
  tab.click("Cancel")
  expect tab.texts(css("#title")) == ["Sample week"]
  expect tab.stored(:local, "pasted") is none
}

test "pasted counts outlast a look at a sample, and a reload" {
  tab = open_with(two_pileups, starting_backlog: 7)
  tab.click("Samples")
  tab.click("Sample week")
  expect tab.texts(css("#title")) == ["Sample week"]
  tab.reload()
  expect tab.texts(css("#title")) == ["Your counts"]
  tab.click("Paste counts")
  expect tab.value("Counts") == as_table(two_pileups)
  expect tab.value("Jobs already waiting before the first line") == "7"
  tab.click("Clear")
  expect tab.value("Counts") == ""
    and tab.value("Jobs already waiting before the first line") == "0"
}

test "a starting backlog that's changed in an older tab doesn't replace newer counts" {
  older = open_with(two_pileups)
  newer = open_tab("/")
  paste_counts(newer, steady(5, 7, 6), starting_backlog: 3)
  older.type("Starting backlog", "50")
  older.press("enter")
  expect older.texts(css(".term strong")) == ["28,000", "24,600", "1,000", "2,450"]
  newer.reload()
  expect newer.texts(css(".term strong")) == ["35", "30", "0", "8"]
}

test "saved counts that can't be read give way to the sample" {
  tab = open_tab("/")
  tab.store(:local, "pasted", `{"text":"1,x","starting_backlog":0}`)
  tab.reload()
  expect tab.texts(css("#title")) == ["Sample week"]
}

test "a dropped file is read, unless it isn't text" {
  tab = open_tab("/")
  tab.click("Paste counts")
  tab.add_file("jobs.csv", "text/csv", "3,2,1".bytes)
  tab.add_file("jobs.xlsx", "application/zip", [0xff, 0xfe, 0x80])
  tab.drop_files(css(".drop-zone"), ["jobs.csv"])
  tab.drop_files(css(".drop-zone"), ["jobs.xlsx"])
  expect tab.is_visible("That file isn't UTF-8 text.")
  expect tab.value("Counts") == "3,2,1"
}

test "the keyboard can leave the field without losing the counts" {
  tab = open_tab("/")
  tab.click("Paste counts")
  tab.paste("Counts", "3,2,1")
  tab.press("escape")
  tab.press("tab")
  expect tab.is_focused("Open a CSV file") and tab.value("Counts") == "3,2,1"
  tab.press("escape")
  expect tab.is_focused("Paste counts")
}

test "a file keeps the last counts' starting backlog" {
  tab = open_with(steady(20, 100, 200), starting_backlog: 2000)
  tab.click("Paste counts")
  tab.add_file("calm.csv", "text/csv", as_table(calm_hour).bytes)
  tab.drop_files(css(".drop-zone"), ["calm.csv"])
  expect tab.value("Jobs already waiting before the first line") == "2000"
  tab.click("Draw the curves")
  expect tab.texts(css("tbody :is(td, th)"))
    == ["Tue 5 Jan, 00:00", "Began earlier", "1 h so far", "2,000 jobs", "at least 20 min", "0"]
}

test "of two files that are dropped together, only the first is read" {
  tab = open_tab("/")
  tab.click("Paste counts")
  tab.add_file("first.csv", "text/csv", "3,2,1".bytes)
  tab.add_file("second.csv", "text/csv", "9,8,0".bytes)
  tab.drop_files(css(".drop-zone"), ["first.csv", "second.csv"])
  expect tab.texts(css(".preview .success"))
    == ["Read 1 minute: 3 queued, 2 finished and 1 discarded."]
}

test "one known word decides what a heading means, and the notes name only what's ignored" {
  tab = open_tab("/")
  tab.click("Paste counts")
  tab.paste("Counts", "time,queued,sent,not delivered\n14:00,100,90,3\n14:01,100,95,4")
  expect tab.texts(css(".preview p")) == [
    "Read 2 minutes: 200 queued, 7 finished and 0 discarded.",
    "There's no discarded column, so none are counted.",
    "Ignored: sent.",
  ]
}
