// The claims end with a TargetAdvice, so these check that it's the one that's sent.
import ./course { Zigzag }

// No two of its values are alike, so none can stand in for another.
fn zigzag_text(change: Change) -> Text {
  first = Steering { heading: 7, angle: WindAngle { degrees: 43, side: :starboard }, target: 6.5 }
  second = Steering { heading: 98, angle: WindAngle { degrees: 48, side: :port }, target: 5.25 }
  plan = Plan {
    combination: "jib",
    change,
    route: :zigzag(Zigzag { first, second, share: 61 }),
    made_good: 4.1,
  }

  wind = TrueWind { speed: 12, angle: WindAngle { degrees: 55, side: :starboard }, direction: 50 }
  target_fields(3, TargetAdvice { wind, outcome: :sail(plan) }, unsaved: [])
}

test "each value of the advice goes into its own field of the reply" {
  expect zigzag_text(:pays(90))
    == "rev=3 twa=55S tws=12.00 twd=050 course=zigzag steer=007 angle=43S target=6.50 share=61 "
      + "next_steer=098 next_angle=48P next_target=5.25 made_good=4.10 sails=jib "
      + "change=pays saves=90"
}

test "a change that pays with no time to show for it has no saving" {
  expect zigzag_text(:pays(none)).ends_with(" sails=jib change=pays")
}
