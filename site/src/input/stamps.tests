test "each way of writing a moment gives the same minute" {
  text = each(
    "2027-01-05T14:05:00Z",
    "2027-01-05 14:05",
    "2027-01-05 14:05:59.250 UTC",
    "2027-01-05 15:05:00+01",
    "2027-01-05T10:35-03:30",
    "2027-01-05 19:50:00 +0545",
    "1799157900",
    "1799157959",
    "1799157900000",
  )
  expect parse(text)?.minute == 1_799_157_900 / 60
  expect parse(text)?.form == :dated
}

test "a time needs no date" {
  expect parse("9:05") == Stamp { form: :time_of_day, minute: 545 }
  expect parse("17") == Stamp { form: :minute_number, minute: 17 }
}

test "what could be misread is refused" {
  expect parse(
    each(
      "",
      "noon",
      "25:00",
      "-3",
      "2:05 PM",
      "2027-01-05 2:05 PM",
      "01/05/2027 14:05",
      "2027-02-30 10:00",
      "9999-12-31 23:59",
      "202701051405",
      "2027-01-05",
    )
  ) is none
}

test "a time of day runs on past midnight, but a small step back is a step back" {
  late = Stamp { form: :time_of_day, minute: 1439 }
  expect Stamp { ..late, minute: 0 }.minutes_since(late) == 1
  expect Stamp { ..late, minute: 1437 }.minutes_since(late) == -2
}
