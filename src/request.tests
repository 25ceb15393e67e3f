import ./recent_wind { Sample }
import ./wind

// The claims begin with a Reading and a Mark, so this checks that they're the ones that were sent.
test "each reading is taken from its own field, in any order" (
  sent: Reading,
  mark: Mark,
  is_reversed: Bool,
) {
  side = if sent.apparent_angle.side is :port { "P" } else { "S" }
  var words: List<Text> = [
    "awa={sent.apparent_angle.degrees}{side}",
    "aws={sent.apparent_speed}",
    "bsp={sent.boat_speed}",
    "hdg={sent.heading}",
    "set={sent.set}",
    "drift={sent.drift}",
    "brg={mark.bearing}",
  ]
  if mark.distance is some(miles) { words.push("dist={miles}") }
  if is_reversed { words.reverse() }
  line = "TARGET 1 {words.join(" ")}"
  expect parse(line) is some(asked)
    and asked.fields().reading() == sent
    and asked.fields().mark() == mark
}

test "a sample has the true wind that a reading of the same instruments would" (
  sent: Reading,
  time: SampleTime,
) {
  felt =
    "awa={sent.apparent_angle.degrees}{sent.apparent_angle.side.letter} aws={sent.apparent_speed}"
  line = "FEED 1 drift={sent.drift} set={sent.set} hdg={sent.heading} bsp={sent.boat_speed} {felt} t={time}"
  expect parse(line) is some(asked)
    and Sample(asked.fields().time(), asked.fields().reading()) == Sample {
      time,
      wind: wind.true_wind(sent.apparent_angle, sent.apparent_speed, sent.boat_speed, sent.heading),
      heading: sent.heading,
      set: sent.set,
      drift: sent.drift,
    }
}
