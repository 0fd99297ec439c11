test "a freeze begins in a redraw, and ends 0.3 s after the last redraw that was waiting" {
  var watch = Watch.new(), start = Clock.monotonic()
  watch.note(:redraw_began, start)
  watch.note(:took_nothing_for(399ms), start + 399ms)
  expect watch.status_at(start + 399ms) is :busy

  watch.note(each(Event.took_nothing_for(400ms), :was_too_small), start + 400ms)
  expect watch.status_at(start + 400ms) is :frozen
  watch.note(:redraw_ended, start + 1s)

  // This one begins in the thaw, and outlasts it.
  watch.note(:redraw_began, start + 1299ms)
  expect watch.status_at(start + 2s) is :frozen
  watch.note(:redraw_ended, start + 2s)
  expect watch.status_at(start + 2299ms) is :frozen
  expect watch.status_at(start + 2300ms) is :caught_up
}

test "a redraw may take any time, and leaves no freeze behind" {
  var watch = Watch.new(), start = Clock.monotonic()
  watch.note(:redraw_began, start)
  expect watch.status_at(start + 1m) is :busy
  watch.note(:redraw_ended, start + 1m)
  expect watch.status_at(start + 1m) is :caught_up
}
