import ./units { WindAngle }

fn sample_at(time: SampleTime) -> Sample {
  wind = TrueWind { speed: 10, angle: WindAngle { degrees: 90, side: :starboard }, direction: 90 }
  Sample { time, wind, heading: 0, set: 0, drift: 0 }
}

fn GustWindow.times(self) -> List<Int> { @samples.map(sample => Int(sample.time)) }

test "through a long race, only the samples in the window are kept" {
  var window = GustWindow()
  for time in 0..10_000 { window.accept(sample_at(time), 3, 3, Clock.monotonic()) }
  expect window.times() == [9997, 9998, 9999]
  window.accept(sample_at(9_999_999_999), 3, 3, Clock.monotonic())
  expect window.times() == [9_999_999_999]
}

test "however many samples share a second, just one and its highest gust are kept" {
  var window = GustWindow()
  for count in 0..10_000 {
    window.accept(sample_at(count / 100), 3, 3, Clock.monotonic())
  }

  expect window.times() == [97, 98, 99] and window.late_gusts.keys() == [97, 98, 99]
}

test "an earlier time is only taken for a reset after more than ten seconds" {
  began = Clock.monotonic()
  var window = GustWindow()
  for time in [98, 100] { window.accept(sample_at(time), 60, 600, began) }
  window.accept(sample_at(99), 60, 600, began + 10s)
  expect window.accept(sample_at(100), 60, 600, began + 10s + 1us) fails :old_sample
  expect window.times() == [98, 100]
  window.accept(sample_at(99), 60, 600, began + 10s + 1us)
  expect window.times() == [99] and window.late_gusts.is_empty()
}

test "the mean only starts afresh once the feed has lapsed and its window has passed" {
  (mean_seconds, longest_wait) = each((60, 60s), (3, 10s))
  excess = each(0s, 1us)
  began = Clock.monotonic()
  var window = GustWindow()
  window.accept(sample_at(100), mean_seconds, 600, began)
  window.accept(sample_at(100), mean_seconds, 600, began + 5s)
  window.accept(sample_at(101), mean_seconds, 600, began + longest_wait + excess)
  expect window.times() == [100, 101] and (window.mean_from > 100) == (excess > 0s)
}
