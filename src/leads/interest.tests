import ./samples { careers_page, demo_playbook, demo_request, email_open, pricing_page, webinar }

fn event(day: DayNumber, action: Size, take role: Text? = none) -> Event {
  Event { day, action, role }
}

fn interest(events: [Event], day: DayNumber) -> Int {
  interest_on(signals_of(demo_playbook(), events), day)
}

test "points fade by the action's own table" {
  events = [event(0, demo_request), event(0, pricing_page)]
  expect [0, 7, 14, 30, 60, 90].map(day => interest(events, day)) == [48, 44, 31, 16, 6, 0]
}

test "only the newest repeats count, in whatever order they were given" {
  events = [0, 20, 1, 10, 19].map(day => event(day, pricing_page))
  expect interest(events, 20) == 8 + 8 + 4
}

test "an action with no cap counts every time" {
  expect interest(List.filled(10, event(0, webinar)), 0) == 150
}

test "an action's points are added up before they're rounded down" {
  expect interest(List.filled(3, event(0, email_open)), 7) == 1
}

test "each role after the first earns a bonus, up to its cap" {
  events = ["a", "b", "c", "d", "e"].map(role => event(0, demo_request, role))
  expect [1, 2, 3, 4, 5].map(count => interest(events[..count], 0)) == [40, 50, 60, 70, 70]
}

test "the same role, no role and an action that's worth nothing earn no bonus" {
  first = event(0, demo_request, "finance")
  expect interest([first, event(0, demo_request, "finance")], 0) == 40
  expect interest([first, event(0, demo_request)], 0) == 40
  expect interest([first, event(0, careers_page, "design")], 0) == 40
}

test "the bonus fades with the role that went quiet, however busy the other is" {
  quiet = event(0, demo_request, "finance")
  busy = [event(0, demo_request, "design"), event(10, demo_request, "design")]
  expect interest(busy + [quiet], 10) == 40 + 5
}

test "roles that were last active on the same day are listed by name" {
  events = [event(0, webinar, "legal"), event(0, webinar, "design"), event(1, webinar, "sales")]
  expect signals_of(demo_playbook(), events).last()?.source == :roles(["sales", "design", "legal"])
}
