import sim
import tasks
import ./samples { demo_playbook, playbook_json }

// Returns the message with which the demo's playbook is refused after one change to it.
fn refusal(from: Str, to: Str) -> Text {
  _ = Playbook.from_json(playbook_json.replace(from, to)) catch e { return "{e}" }
  "accepted"
}

test "each reward gets the fade table that it names" {
  playbook = demo_playbook()
  expect playbook.actions.map(action => action.reward.fade.size) == [4, 4, 3, 3, 3]
  expect playbook.actions.map(action => action.reward.max_count else 0) == [1, 0, 3, 5, 0]
  expect playbook.extra_roles?.points == 10
}

test "an action is found whatever its case" {
  playbook = demo_playbook()
  expect playbook.find_action("webinar") == 1
  expect playbook.find_action(" Pricing Page") == 2
  expect playbook.find_action("pricing") is none
}

test "a mistake in a playbook is refused, with its place" {
  expect refusal(`"fast": [`, `"quick": [`) == `there's no table "fast" in fades`
  expect refusal(`"webinar"`, `"Demo Request"`) == `the action "Demo Request" is listed twice`
  expect refusal(`"max_count": 1`, `"max_cuont": 1`)
    == `"actions.*": line 31: max_cuont isn't allowed here. Did you mean max_count?`
  expect refusal(`"max_count": 1`, `"max_count": 0`)
    == `"actions.*.max_count, line 31": must be at least 1`
  expect refusal(`"points": 15`, `"points": -15`)
    == `"actions.*.points, line 32": must be 0 to 1000000`
  expect refusal(`"percent": 20`, `"percent": 60`)
    == `"fades.*, line 22": percent can't rise from one step to the next`
  expect refusal(`"min_score": 30`, `"min_score": 10`)
    == `"bands": min_score must rise from each band to the next`
  expect refusal(`"at_least": 50`, `"at_least": 5000`)
    == `"profile.criteria[2]": at_least is above at_most`
  expect refusal(`"one_of": ["US", "CA"],`, "")
    == `"profile.criteria[3]": needs either one_of, or else at_least or at_most`
}

// With a cap of 1 on each, "demo" and "Demo" once scored 80 between them.
test "a playbook that's built in code can't have one action twice" {
  reward = Reward { points: 40, fade: demo_playbook().actions[0].reward.fade, max_count: 1 }

  actions = ["demo", "call", each("demo", "Demo", " demo ")].map(name => Action { name, reward })
  expect Actions.of(actions) is none
  expect Actions.of(copy actions[..2]) is not none
}

test "a playbook that's built in code can't have an action with a blank name" {
  var actions: List<Action> = demo_playbook().actions
  actions[each(0..5)].name = each("", " ", "\t\n", "\u{a0}")
  expect Actions.of(actions) is none
}

test "a playbook may have outreach, either part of it, or none" {
  rest_days: Str = `"rest_days": {"no answer": 2, "spoke": 14, "said no": 90}`
  wake_on: Str = `"wake_on": ["demo request"]`
  whole = demo_playbook()
  expect whole.rests.map(rest => "{rest.outcome} {rest.days}")
    == ["no answer 2", "spoke 14", "said no 90"]
  expect whole.actions.map(action => action.wakes) == [true, false, false, false, false]
  expect Playbook.from_json(playbook_json.replace(`["demo request"]`, `[" Demo Request"]`)) == whole

  quiet = whole.actions.map(action => Action { ..action, wakes: false })
  expect Playbook.from_json(playbook_json.replace("{rest_days}, ", ""))
    == Playbook { ..whole, rests: [] }
  expect Playbook.from_json(playbook_json.replace(", {wake_on}", ""))
    == Playbook { ..whole, actions: quiet }
  expect Playbook.from_json(
    playbook_json.replace(",\n  \"outreach\": \{{rest_days}, {wake_on}}", "")
  ) == Playbook { ..whole, actions: quiet, rests: [] }
}

test "a mistake in a playbook's outreach is refused" {
  expect refusal(`"spoke": 14`, `"spoke": 0`)
    == `"outreach.rest_days.*, line 38": must be at least 1`
  expect refusal(`"spoke"`, `" "`) == "an outcome needs a name"
  for name in ["Opt Out", "call back ", "CUSTOMER", "Spoke"] {
    expect refusal(`"said no"`, "\"{name}\"")
      == "the outcome \"{name}\" is built in, or is listed twice"
  }

  expect refusal(`"said no"`, `"spoke"`) == `"outreach.rest_days.*, line 38": appears twice`
  expect refusal(`["demo request"]`, `["trial"]`) == `wake_on has "trial", which isn't in actions`
  expect refusal(`"wake_on"`, `"wakes_on"`).contains("wakes_on isn't allowed here")
}

test "a playbook that's built in code can't have a bad outcome" {
  rests = ["spoke", each("", "Spoke ", "opt out")].map(outcome => Rest { outcome, days: 1 })
  expect Rests.of(rests) is none
  expect Rests.of(copy rests[..1]) is not none
}

test "an action may have a fast track, whose band matches whatever its case" {
  whole = demo_playbook()
  expect whole.actions.all(action => action.fast_track is none)

  var expected = copy whole
  expected.actions[4].fast_track = FastTrack { band: " Warm ", days: 1 }
  tracked =
    playbook_json.replace(`"points": 0`, `"fast_track": {"band": " Warm ", "days": 1}, "points": 0`)
  expect Playbook.from_json(tracked) == expected
  expect start_of(whole.bands, " Warm ") == 30
}

fn track_refusal(track: Str) -> Text {
  refusal(`"max_count": 1`, "\"max_count\": 1, \"fast_track\": {track}")
}

test "a mistake in a fast track is refused, and so is one on extra_roles" {
  expect track_refusal(`{"band": "boiling", "days": 7}`)
    == `a fast track has the band "boiling", which isn't in bands`
  expect track_refusal(`{"band": "hot", "days": 0}`)
    == `"actions.*.fast_track.days, line 31": must be at least 1`
  expect track_refusal(`{"band": "hot"}`) == `"actions.*.fast_track.days, line 31": is needed`
  expect track_refusal(`{"days": 7}`) == `"actions.*.fast_track.band, line 31": is needed`
  expect track_refusal(`{"band": "hot", "days": 7, "points": 5}`).ends_with("isn't allowed here")
  expect refusal(`"extra_roles": {`, `"extra_roles": {"fast_track": {"band": "hot", "days": 7}, `)
    == "extra_roles can't have a fast track"
}

fn with_fast_track_to(band: Str) -> Playbook {
  var playbook = demo_playbook()
  playbook.actions[0].fast_track = FastTrack { band, days: 7 }
  playbook
}

test "a playbook that's built in code can't have a fast track to an unknown band" {
  sim.allow_panics(1)
  expect tasks.isolated(() => with_fast_track_to("HOT")) succeeds
  expect tasks.isolated(() => with_fast_track_to("boiling")) fails tasks.StopReport { .. }
}
