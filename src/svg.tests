const minute = Playback { ticks: 60, speed: 10.0 }

test "an animation holds its last value through the pause" {
  keys = [Key { time: 0, value: "0" }, Key { time: 30, value: "8" }]
  expect minute.animate("width", keys, :smooth)
    == "<animate attributeName='width' dur='10.000s' repeatCount='indefinite' calcMode='linear' "
      + "keyTimes='0.00000;0.30000;1' values='0;8;8'/>"
}

test "only what lasts to the end is seen without animation" {
  expect minute.during(0, 30, "").starts_with("<g visibility='hidden'>")
  expect minute.during(10, 30, "").contains("values='hidden;visible;hidden;hidden'")
  expect minute.during(30, 60, "").starts_with("<g visibility='visible'>")
}

test "the ticks of a long run keep their own times" {
  keys = [0, 9_999_998, 9_999_999].map(time => Key { time, value: "1" })
  expect Playback { ticks: 9_999_960, speed: 10.0 }.animate("x", keys, :smooth)
    .contains(";0.9999998000;0.9999999000;1'")
}

expect [3.0, 86.6025, -0.001, -1.5].map(number) == ["3", "86.6", "0", "-1.5"]
