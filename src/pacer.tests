import tasks

test "1,000 requests are due at once, and then the latest one every tenth of a second" {
  var requests = RequestPacer.new()
  for day in 1..=1002 {
    requests.put("day {day}")
    expect (requests.take_if_due() == "day {day}") == (day <= 1000)
  }

  _ = tasks.sleep(100ms)
  expect requests.take_if_due() == "day 1002"

  requests.put("day 7")
  expect requests.take_if_due() is none
  expect requests.take_now() == "day 7"
  expect not requests.has_untold()
}
