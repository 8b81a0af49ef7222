import ./interest { Event }
import ./samples { demo_playbook, demo_request, email_open, pricing_page }

fn signals(events: [Event]) -> List<Signal> { interest.signals_of(demo_playbook(), events) }

fn repeats(name: Str, counted: Size, over_cap: Size, latest: DayNumber) -> Reason {
  :action(Repeats { name, counted, over_cap, latest: time.Date.from_day_number(latest) })
}

test "contributions come strongest first, and leave out what has faded" {
  pricing = [0, 38, 39, 40, 40].map(day => Event { day, action: pricing_page, role: "finance" })
  others = [
    Event { day: 0, action: demo_request, role: "legal" },
    Event { day: 0, action: email_open },
    Event { day: 37, action: demo_request, role: "design" },
  ]

  expect contributions(signals(pricing + others), 100, 40) == [
    Contribution { reason: repeats("demo request", 1, 1, 37), points: 40 },
    Contribution { reason: repeats("pricing page", 3, 1, 40), points: 24 },
    Contribution { reason: :roles(Roles { names: ["finance", "design"] }), points: 10 },
  ]
}

test "the ceiling is listed as what it takes away" {
  demo = signals([Event { day: 0, action: demo_request }])
  earned = Contribution { reason: repeats("demo request", 1, 0, 0), points: 40 }
  expect contributions(demo, 25, 0) == [earned, Contribution { reason: :fit_ceiling, points: -15 }]
  expect contributions(demo, 40, 0) == [earned]
  expect [0, 25, 40, 41].map(fit => score_on(demo, fit, 0)) == [0, 25, 40, 40]
}

test "a company with no activity has no contributions" {
  expect contributions([], 100, 0).is_empty() and score_on([], 100, 0) == 0
}
