import ./helpers { fact }

test "a reading lasts until the last fact that gives it is gone" {
  var names: List<Text> = ["tractor"]
  var holds = Evidence(Pattern([:word("hold"), :variable("tractor"), :anything], false, edit names))
  brakes = fact("hold T7 brakes")
  lights = fact("hold T7 lights")
  reading = Reading { key: holds.pattern.key(["T7"]), new_values: [] }

  expect holds.set(fact("tractor T7"), true) is none
  expect holds.set(brakes, true) == reading
  expect holds.set(lights, true) is none
  expect holds.set(brakes, false) is none
  expect holds.has(reading) and holds.new_values(reading.key).size == 1
  expect holds.set(lights, false) == reading
  expect not holds.has(reading)
}
