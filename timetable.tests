import ./tests/helpers { start }

test "windows are found by their ends, and not by their due times" {
  var timetable = Timetable<Text>.new(lead: 0s)
  timetable.put("opens first", Schedule { due: start + 9s, early: 8s })
  timetable.put("due first", Schedule { due: start + 3s, late: 9s })
  timetable.put("closes first", Schedule { due: start + 5s })
  expect timetable.most_urgent() == ("closes first", start + 5s)
  expect timetable.find_opened(start + 1s - 1us) is none
  expect timetable.find_opened(start + 1s) == "opens first"
}

test "a timer that's replaced or removed leaves nothing in the indexes" {
  var timetable = Timetable<Text>.new(lead: each(0s, 1s))
  timetable.put("tea", Schedule { due: start })
  timetable.put("tea", Schedule { due: start + 5s })
  expect timetable.find_opened(start) is none
  expect timetable.remove("tea") == Schedule { due: start + 5s }
  expect timetable.most_urgent() is none and timetable.find_opened(start + 1h) is none
}
