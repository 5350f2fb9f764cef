test "a day's start is a local time and an offset" {
  expect DayStart.read("00:00Z") == DayStart {}
  expect DayStart.read("06:00-05:00") == DayStart { local: 360, offset: -300 }
  expect DayStart.read("07:30+01:00") == DayStart { local: 450, offset: 60 }
  expect DayStart.read("23:59-00:30") == DayStart { local: 1439, offset: -30 }
}

test "a day's start is refused unless it's HH:MM and an offset" {
  text = each(
    "",
    "Z",
    "06:00",
    "6:00Z",
    "24:00Z",
    "06:60Z",
    "06:00:00Z",
    "06:00ZZ",
    "06:00 Z",
    "+6:00Z",
    "06:00+",
    "06:00+05",
    "06:00+0530",
    "06:00+24:00",
    "06:00-05:60",
    "06:00+-5:00",
    "06:0é",
    "06:00+05:00:00",
    "06:00−05:00",
  )
  expect DayStart.read(text) is none
}

test "a day's start reads back as it's written" (start: DayStart) {
  expect DayStart.read("{start}") == start
}

test "a day and a slot each include their first moment, and a day has its local date" {
  (start, moment, day, slot) = each(
    ("00:00Z", "2026-06-01T00:09:59.999999999Z", "2026-06-01", 0),
    ("00:00Z", "2026-06-01T00:10:00Z", "2026-06-01", 1),
    ("00:00Z", "1969-12-31T23:59:59.5Z", "1969-12-31", 143),
    ("06:00-05:00", "2026-06-01T10:59:59.999999999Z", "2026-05-31", 143),
    ("06:00-05:00", "2026-06-01T11:00:00Z", "2026-06-01", 0),
    ("00:00+05:45", "2026-05-31T18:24:00Z", "2026-06-01", 0),
    ("22:00-05:00", "2026-06-02T03:00:00Z", "2026-06-01", 0),
    ("23:59-23:59", "0000-01-01T00:00:00Z", "-000001-12-30", 0),
    ("00:00+01:00", "9999-12-31T23:00:00Z", "+010000-01-01", 0),
  )
  calendar = Calendar { start: DayStart.read(start) else panic("it's well formed"), interval: 10 }
  timestamp = time.Timestamp.parse(moment)
  expect (day_name(calendar.day(timestamp)), calendar.slot(timestamp)) == (day, slot)
}
