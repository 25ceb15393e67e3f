import ./units { WindAngle }
import ./wind { TrueWind }

fn sample_at(time: SampleTime) -> Sample {
  wind = TrueWind { speed: 10, angle: WindAngle { degrees: 90, side: :starboard }, direction: 90 }
  Sample { time, wind, heading: 0, set: 0, drift: 0 }
}

fn FeedState.wind(self) -> RecentWind { @recent else panic("a sample has been accepted") }

fn FeedState.times(self) -> List<Int> { @wind().samples.map(sample => Int(sample.time)) }

test "through a long race, only the samples in the window are kept" {
  var feed = FeedState()
  for time in 0..10_000 { feed.accept(sample_at(time), 3, 3, Clock.monotonic()) }
  expect feed.times() == [9997, 9998, 9999]
  feed.accept(sample_at(9_999_999_999), 3, 3, Clock.monotonic())
  expect feed.times() == [9_999_999_999]
}

test "however many samples share a second, just one and its highest gust are kept" {
  var feed = FeedState()
  for count in 0..10_000 { feed.accept(sample_at(count / 100), 3, 3, Clock.monotonic()) }

  expect feed.times() == [97, 98, 99] and feed.wind().late_gusts.keys() == [97, 98, 99]
}

test "an earlier time is only taken for a reset after more than ten seconds" {
  began = Clock.monotonic()
  var feed = FeedState()
  for time in [98, 100] { feed.accept(sample_at(time), 60, 600, began) }
  feed.accept(sample_at(99), 60, 600, began + 10s)
  expect feed.accept(sample_at(100), 60, 600, began + 10s + 1us) fails :old_sample
  expect feed.times() == [98, 100]
  feed.accept(sample_at(99), 60, 600, began + 10s + 1us)
  expect feed.times() == [99] and feed.wind().late_gusts.is_empty()
}

test "the mean only starts afresh once the feed has lapsed and its window has passed" {
  (mean_seconds, longest_wait) = each((60, 60s), (3, 10s))
  excess = each(0s, 1us)
  began = Clock.monotonic()
  var feed = FeedState()
  feed.accept(sample_at(100), mean_seconds, 600, began)
  feed.accept(sample_at(100), mean_seconds, 600, began + 5s)
  feed.accept(sample_at(101), mean_seconds, 600, began + longest_wait + excess)
  expect feed.times() == [100, 101] and (feed.wind().mean_from > 100) == (excess > 0s)
}
