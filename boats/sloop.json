{
  "no_go_degrees": 35,
  "zigzag_gain_percent": 1,
  "usual_leg_miles": 10,
  "sails": [
    {"name": "main", "max_wind": 28, "change_seconds": 30},
    {"name": "reefed-main", "reef_of": "main", "max_wind": 38, "change_seconds": 30},
    {"name": "trysail", "max_wind": 65, "change_seconds": 240},
    {"name": "genoa", "max_wind": 18, "change_seconds": 45},
    {"name": "jib", "max_wind": 35, "change_seconds": 45},
    {"name": "storm-jib", "max_wind": 65, "change_seconds": 90},
    {"name": "spinnaker", "max_wind": 24, "change_seconds": 75}
  ],
  "combinations": [
    {
      "name": "genoa",
      "sails": ["main", "genoa"],
      "polar": {
        "winds": [6, 10, 14, 20],
        "rows": [
          {"angle": 36, "speeds": [3.6, 5.3, 6.1, 6.3]},
          {"angle": 42, "speeds": [4.6, 6.4, 7.0, 7.1]},
          {"angle": 52, "speeds": [5.4, 7.1, 7.6, 7.7]},
          {"angle": 70, "speeds": [5.9, 7.5, 8.0, 8.3]},
          {"angle": 90, "speeds": [6.0, 7.7, 8.4, 8.9]},
          {"angle": 120, "speeds": [5.0, 7.1, 8.2, 9.3]},
          {"angle": 150, "speeds": [3.6, 5.7, 7.2, 8.7]},
          {"angle": 180, "speeds": [3.0, 4.9, 6.5, 8.1]}
        ]
      }
    },
    {
      "name": "jib",
      "sails": ["main", "jib"],
      "polar": {
        "winds": [6, 10, 14, 20, 28],
        "rows": [
          {"angle": 36, "speeds": [3.1, 4.8, 5.9, 6.5, 6.5]},
          {"angle": 42, "speeds": [4.0, 5.9, 6.8, 7.3, 7.3]},
          {"angle": 52, "speeds": [4.8, 6.6, 7.4, 7.9, 8.0]},
          {"angle": 70, "speeds": [5.3, 7.1, 7.8, 8.4, 8.8]},
          {"angle": 90, "speeds": [5.4, 7.2, 8.1, 8.9, 9.6]},
          {"angle": 120, "speeds": [4.4, 6.6, 7.8, 9.0, 10.6]},
          {"angle": 150, "speeds": [3.2, 5.2, 6.8, 8.4, 10.0]},
          {"angle": 180, "speeds": [2.7, 4.5, 6.1, 7.8, 9.2]}
        ]
      }
    },
    {
      "name": "spinnaker",
      "sails": ["main", "spinnaker"],
      "polar": {
        "winds": [6, 10, 14, 20, 24],
        "rows": [
          {"angle": 80, "speeds": [5.8, 7.4, 7.8, 7.9, 7.9]},
          {"angle": 100, "speeds": [6.4, 8.0, 8.7, 9.3, 9.6]},
          {"angle": 120, "speeds": [6.1, 7.9, 8.9, 10.4, 11.4]},
          {"angle": 140, "speeds": [5.2, 7.4, 8.5, 10.5, 12.2]},
          {"angle": 160, "speeds": [3.8, 6.0, 7.6, 9.3, 10.8]},
          {"angle": 180, "speeds": [3.2, 5.2, 6.9, 8.5, 9.7]}
        ]
      }
    },
    {
      "name": "reefed",
      "sails": ["reefed-main", "jib"],
      "polar": {
        "winds": [10, 20, 28, 35],
        "rows": [
          {"angle": 38, "speeds": [4.6, 6.5, 6.8, 6.5]},
          {"angle": 44, "speeds": [5.5, 7.1, 7.4, 7.2]},
          {"angle": 60, "speeds": [6.4, 7.9, 8.3, 8.3]},
          {"angle": 90, "speeds": [6.7, 8.6, 9.6, 10.0]},
          {"angle": 120, "speeds": [6.0, 8.6, 10.3, 11.6]},
          {"angle": 150, "speeds": [4.7, 8.0, 9.6, 11.2]},
          {"angle": 180, "speeds": [4.1, 7.3, 8.8, 10.2]}
        ]
      }
    },
    {
      "name": "storm",
      "sails": ["trysail", "storm-jib"],
      "polar": {
        "winds": [10, 25, 40, 60],
        "rows": [
          {"angle": 48, "speeds": [2.8, 5.0, 5.6, 4.5]},
          {"angle": 60, "speeds": [3.6, 6.0, 6.8, 5.8]},
          {"angle": 90, "speeds": [4.2, 7.0, 8.3, 8.0]},
          {"angle": 135, "speeds": [3.5, 6.8, 9.0, 10.0]},
          {"angle": 180, "speeds": [2.7, 5.9, 8.2, 9.5]}
        ]
      }
    }
  ]
}
