fn day_before(time_zone: Str, arrival: Str) -> Text {
  moment = time.parse(arrival) else panic("not a time")
  "{Calendar { time_zone }.day_before(moment).date}"
}

test "a night lasts from noon to noon" {
  expect day_before("UTC", "2027-03-07T11:59:59Z") == "2027-03-06"
  expect day_before("UTC", "2027-03-07T12:00:00Z") == "2027-03-07"
  expect day_before("UTC", "2027-03-07T23:00:00Z") == "2027-03-07"
  expect day_before("UTC", "2027-03-08T02:00:00Z") == "2027-03-07"
  expect day_before("UTC", "2028-03-01T02:00:00Z") == "2028-02-29"
  expect day_before("UTC", "9999-12-31T23:00:00Z") == "9999-12-31"
}

test "noon is the salon's own, even when its clocks change" {
  expect day_before("Pacific/Auckland", "2027-03-07T10:00:00Z") == "2027-03-07"
  expect day_before("America/Los_Angeles", "2027-03-08T13:00:00Z") == "2027-03-07"
  expect day_before("Europe/Paris", "2027-03-27T10:30:00Z") == "2027-03-26"
  expect day_before("Europe/Paris", "2027-03-28T10:30:00Z") == "2027-03-28"
}

fn march(day: Int) -> Date { Date.of(2027, 3, day) else panic("not a day in March") }

test "a salon is closed on its weekdays and its dates, in any order, and on no others" {
  calendar = Calendar {
    time_zone: "UTC",
    closed_weekdays: [:sunday, :monday],
    closed_dates: [march(11), march(3), march(3)],
  }

  closed = march(1).through(march(14)).filter(date => calendar.is_closed(date))
  expect closed == [march(1), march(3), march(7), march(8), march(11), march(14)]
}

test "the open days between two dates leave out both, and each closed day once" {
  calendar = Calendar {
    time_zone: "UTC",
    closed_weekdays: [:sunday, :sunday],
    closed_dates: [march(11), march(7), march(3), march(3), march(20)],
  }

  expect calendar.open_days_between(march(1), march(15)) == 9
  expect calendar.open_days_between(march(4), march(6)) == 1
  expect calendar.open_days_between(march(5), march(each(1, 4, 5, 6))) == 0
}
