const demo: [u8] = embed "../../demo/playbook.json"

// Returns the message with which the demo's playbook is refused after one change to it.
fn refusal(from: Str, to: Str) -> Text {
  _ = Playbook.from_json(demo.replace(from, to)) catch e { return "{e}" }
  "accepted"
}

test "each reward gets the fade table that it names" {
  playbook = Playbook.from_json(demo)
  expect playbook.actions.map(action => action.reward.fade.size) == [4, 4, 3, 3, 3]
  expect playbook.actions.map(action => action.reward.max_count else 0) == [1, 0, 3, 5, 0]
  expect playbook.extra_roles?.points == 10
}

test "an action is found whatever its case" {
  playbook = Playbook.from_json(demo)
  expect playbook.find_action("webinar") == 1
  expect playbook.find_action(" Pricing Page") == 2
  expect playbook.find_action("pricing") is none
}

test "a mistake in a playbook is refused, with its place" {
  expect refusal(`"fast": [`, `"quick": [`) == `there's no table "fast" in fades`
  expect refusal(`"webinar"`, `"Demo Request"`) == `the action "Demo Request" is listed twice`
  expect refusal(`"max_count": 1`, `"max_cuont": 1`)
    == `"actions.*": line 31: max_cuont isn't allowed here. Did you mean max_count?`
  expect refusal(`"max_count": 1`, `"max_count": 0`)
    == `"actions.*.max_count, line 31": must be at least 1`
  expect refusal(`"points": 15`, `"points": -15`)
    == `"actions.*.points, line 32": must be 0 to 1000000`
  expect refusal(`"percent": 20`, `"percent": 60`)
    == `"fades.*, line 22": percent can't rise from one step to the next`
  expect refusal(`"min_score": 30`, `"min_score": 10`)
    == `"bands": min_score must rise from each band to the next`
  expect refusal(`"at_least": 50`, `"at_least": 5000`)
    == `"profile.criteria[2]": at_least is above at_most`
  expect refusal(`"one_of": ["US", "CA"],`, "")
    == `"profile.criteria[3]": needs either one_of, or else at_least or at_most`
}

// With a cap of 1 on each, "demo" and "Demo" once scored 80 between them.
test "a playbook that's built in code can't have one action twice" {
  reward = Reward {
    points: 40,
    fade: Playbook.from_json(demo).actions[0].reward.fade,
    max_count: 1,
  }

  actions = ["demo", "call", each("demo", "Demo", " demo ")].map(name => Action { name, reward })
  expect Actions.of(actions) is none
  expect Actions.of(copy actions[..2]) is not none
}
