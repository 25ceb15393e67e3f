import json

fn sample() -> Polar {
  Polar {
    winds: [10, 20],
    rows: [Row { angle: 40, speeds: [5, 7] }, Row { angle: 100, speeds: [8, 13] }],
  }
}

test "a measured point is given back as it is" {
  expect sample().speed(40, 10) == 5 and sample().speed(40, 20) == 7
  expect sample().speed(100, 10) == 8 and sample().speed(100, 20) == 13
}

test "speeds are interpolated in wind, in angle and in both" {
  expect sample().speed(40, 12.5) == 5.5
  expect sample().speed(60, 10) == 6
  expect sample().speed(70, 15) == 8.25
}

test "a speed is rounded to the nearest hundredth" {
  expect sample().speed(40, 10.02) == 5 and sample().speed(40, 10.03) == 5.01
}

test "speed falls to nothing in a calm, and stays level above the table" {
  expect sample().speed(100, 0) == 0 and sample().speed(100, 5) == 4
  expect sample().speed(100, each(20.01, 400)) == 13
}

test "there's no speed at an angle that wasn't measured" {
  expect sample().speed(each(0, 39, 101, 180), 10) is none
}

test "a table that can't be read between its points is refused" {
  text = each(
    `{"winds":[],"rows":[{"angle":40,"speeds":[]}]}`,
    `{"winds":[10],"rows":[]}`,
    `{"winds":[0],"rows":[{"angle":40,"speeds":[5]}]}`,
    `{"winds":[10,10],"rows":[{"angle":40,"speeds":[5,6]}]}`,
    `{"winds":[10],"rows":[{"angle":40,"speeds":[5]},{"angle":40,"speeds":[5]}]}`,
    `{"winds":[10],"rows":[{"angle":40,"speeds":[5,6]}]}`,
    `{"winds":[10],"rows":[{"angle":181,"speeds":[5]}]}`,
    `{"winds":[10],"rows":[{"angle":40,"speeds":[-5]}]}`,
  )
  expect json.decode<Polar>(text) fails json.Error { .. }
}
