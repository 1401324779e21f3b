import ./samples

// The message for the sample plan, once some of its JSON is replaced.
fn refusal(original: Str, replacement: Str) -> Text {
  source = json.encode(samples.two_pupils()).replace(original, replacement)
  _ = Plan.from_json(source) catch e { return "{e}" }
  "accepted"
}

test "a plan reads back as it was written" (plan: Plan) {
  expect Plan.from_json(json.encode(plan)) == plan
}

test "a mistake in the JSON is refused, with its place" {
  expect refusal(`"obstacles"`, `"obstacle"`)
    == "line 1: obstacle isn't allowed here. Did you mean obstacles?"
  expect refusal(`"max_turn":90`, `"max_turn":181`) == `"limits.max_turn": must be 0 to 180`
  expect refusal(`"eye_height":150`, `"eye_height":1.5`)
    == `"teacher.eye_height": must be a whole number`
  expect refusal(`"to":500`, `"to":300`) == "\"board.on\": needs `from` to be less than `to`"
  expect refusal(`"Bikash"`, `" "`) == `"pupils[1].name": can't be blank`
}

test "a board needs a height" {
  expect refusal(`"top":200`, `"top":100`) == "\"board.on\": needs `bottom` to be less than `top`"
}

test "a field that's left out has the default that README.md gives" {
  on = `"on": {"wall": "front", "from": 0, "to": 9, "bottom": 0, "top": 9}`
  parts: List<Text> = [
    `{"room": {"width": 9, "depth": 9, "height": 9}, "limits": {"max_distance": 9, "max_turn": 9}`,
    `"teacher": {"x": 1, "y": 1, "eye_height": 1}`,
    `"board": {` + on + `}, "windows": [{"name": "W", ` + on + `}]`,
    `"obstacles": [{"name": "P", "x": 1, "y": 1, "width": 1, "depth": 1}]`,
    `"seats": [{"name": "A", "x": 1, "y": 1}]`,
    `"pupils": [{"name": "Asha", "seat": "A", "eye_height": 1}]}`,
  ]
  plan = Plan.from_json(parts.join(","))
  expect plan.limits.classmates_percent == 75 and plan.seats[0].facing == 0
  expect plan.windows[0].bright and not plan.board.shiny
  expect plan.obstacles[0].bottom == 0 and plan.obstacles[0].top is none
  expect plan.pupils[0].max_distance is none and plan.pupils[0].max_turn is none
}
