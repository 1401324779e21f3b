import ./samples

// The message for the sample plan, once some of its JSON is replaced.
fn refusal(original: Str, replacement: Str) -> Text {
  source = json.encode(samples.two_pupils()).replace(original, replacement)
  _ = Plan.from_json(source) catch e { return "{e}" }
  "accepted"
}

test "a plan reads back as it was written" (plan: Plan) {
  expect Plan.from_json(json.encode(plan)) == plan
}

test "a mistake in the JSON is refused, with its place" {
  expect refusal(`"obstacles"`, `"obstacle"`)
    == "line 1: obstacle isn't allowed here. Did you mean obstacles?"
  expect refusal(`"max_turn":90`, `"max_turn":181`) == `"limits.max_turn": must be 0 to 180`
  expect refusal(`"eye_height":150`, `"eye_height":1.5`)
    == `"teacher.eye_height": must be a whole number`
  expect refusal(`"to":500`, `"to":300`) == "\"board.on\": needs `from` to be less than `to`"
  expect refusal(`"Bikash"`, `" "`) == `"pupils[1].name": can't be blank`
}
