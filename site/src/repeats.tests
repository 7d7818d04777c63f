// The test browser can't make a third click, or a slow second one, so the events are made by hand.
fn press(time_stamp: F64 = 1000.0, client_x: F64 = 100.0, click_count: Int = 0) -> PointerEvent {
  PointerEvent { time_stamp, client_x, client_y: 200.0, click_count }
}

test "a third click is a later one but not a second, and a key's click is neither" {
  clicks = [0, 1, 2, 3, 4].map(count => press(click_count: count))
  expect clicks.map(is_later_click) == [false, false, true, true, true]
  expect clicks.map(is_second_click) == [false, false, true, false, false]
}

test "a double click goes on for half a second and 30 pixels, or while the browser counts it" {
  last = Release(press())
  expect last.is_double_clicked_by(press(time_stamp: 1500.0, client_x: 130.0))
  expect not last.is_double_clicked_by(press(time_stamp: 1501.0, click_count: 1))
  expect not last.is_double_clicked_by(press(client_x: 131.0, click_count: 1))
  expect last.is_double_clicked_by(press(time_stamp: 3000.0, click_count: each(2, 3)))
}

test "a burst is over at half a second, and a fingertip is 50 pixels" {
  last = Release(press())
  expect last.is_in_burst_with(1499.0) and not last.is_in_burst_with(1500.0)
  expect last.is_within_a_fingertip_of(press(client_x: 150.0))
  expect not last.is_within_a_fingertip_of(press(client_x: 151.0))
}
