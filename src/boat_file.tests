import json

const sample = `
  {
    "no_go_degrees": 35, "usual_leg_miles": 10,
    "sails": [
      {"name": "main", "max_wind": 25, "change_seconds": 30},
      {"name": "reef", "reef_of": "main", "max_wind": 40, "change_seconds": 20}
    ],
    "combinations": [
      {"name": "full", "sails": ["main"],
       "polar": {"winds": [10], "rows": [{"angle": 90, "speeds": [6]}]}},
      {"name": "small", "sails": ["reef"],
       "polar": {"winds": [10], "rows": [{"angle": 90, "speeds": [5]}]},
       "port_polar": {"winds": [10], "rows": [{"angle": 90, "speeds": [4]}]}}
    ]
  }
  `

fn read_with(before: Str, after: Str) -> Boat {
  resolve(json.decode_strict<BoatFile>(sample.replace(before, after)))
}

test "a combination gets its sails, and a table for each tack" {
  [full, small] = resolve(json.decode_strict<BoatFile>(sample)).combinations[..] else panic("two")
  expect full.sails == [Sail { name: "main", max_wind: 25, change_seconds: 30 }]
  expect full.polar(each(:port, :starboard)).speed(90, 10) == 6
  expect small.sails.map(sail => (sail.cloth(), sail.max_wind)) == [("main", 40)]
  expect small.polar(:starboard).speed(90, 10) == 5 and small.polar(:port).speed(90, 10) == 4
}

test "names that clash or lead nowhere are refused" {
  expect read_with(`"name": "reef"`, `"name": "main"`) fails Mistake.repeated_name("main")
  expect read_with(`"small"`, `"full"`) fails Mistake.repeated_name("full")
  expect read_with(`["main"]`, `["mizzen"]`) fails Mistake.unknown_sail("mizzen")
  expect read_with(`"reef_of": "main"`, `"reef_of": "jib"`) fails Mistake.unknown_sail("jib")
  expect read_with(`"reef_of": "main"`, `"reef_of": "reef"`) fails Mistake.bad_reef("reef")
}

test "a combination needs a sail, and can't fly the same cloth twice" {
  sails = each(`[]`, `["main", "main"]`, `["main", "reef"]`)
  expect read_with(`["main"]`, sails) fails Mistake.bad_sail_list("full")
}

test "a name that would garble a reply is refused" {
  name = each("", "a b", "a=b", "a,b", "a".repeat(25))
  expect read_with("small", name) fails json.Error { path: "combinations[1].name", .. }
}

test "a sail's wind limit can't be left out" {
  expect read_with(`"max_wind": 25,`, "") fails json.Error { .. }
}

test "a boat with too much or too little is refused" {
  file = json.decode_strict<BoatFile>(sample)
  expect resolve(BoatFile { ..file, sails: List.filled(49, file.sails[0]) }) fails :too_many_sails
  combinations = List.filled(each(0, 129), file.combinations[0])
  expect resolve(BoatFile { ..file, combinations }) fails :wrong_number_of_combinations
}

fn windows_with(fields: Str) -> (Int, Int) {
  boat = read_with(`"no_go_degrees"`, "{fields} \"no_go_degrees\"")
  (boat.mean_seconds, boat.gust_seconds)
}

test windows_with {
  ""                                         => (60, 600)
  `"gust_seconds": 60,`                      => (60, 60)
  `"mean_seconds": 1, "gust_seconds": 3600,` => (1, 3600)
}
