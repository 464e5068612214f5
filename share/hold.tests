expect Hold.read("1:30") == Hold { seconds: 90 }
expect Hold.read("45s") == Hold { seconds: 45 }
expect Hold.read(" 2 m") == Hold { seconds: 120 }
expect Hold.read("60:00") == Hold { seconds: 3600 }
expect clock(0) == "0:00" and clock(65) == "1:05" and clock(3600) == "60:00"

test "a time that's unclear, too short, too long or off the steps isn't read" {
  text =
    each("", "30", "1:5", "1:60", ":30", "-1:00", "0:00", "0:07", "60:05", "9999999999999999999m")
  expect Hold.read(text) is none
}

test "a time reads back as it's written" (hold: Hold) { expect Hold.read("{hold}") == hold }
