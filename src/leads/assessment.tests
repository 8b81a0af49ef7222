import ./fade
import ./playbook { FastTrack }
import ./samples { careers_page, demo_playbook, demo_request, pricing_page, webinar }

fn date(day: DayNumber) -> Date { Date.from_day_number(day) }

// These are worth 63 points, then 59 after 7 days, 42 after 14, 22 after 30 and 8 after 60.
fn busy_day() -> List<Event> {
  [demo_request, webinar, pricing_page].map(action => Event { day: 0, action })
}

test "a company gets a band, its strongest reasons and the days of its decline" {
  result = assess(demo_playbook(), 100, busy_day(), date(0))
  expect (result.band, result.score) == ("hot", 63)
  expect result.strongest_reasons(2).map(part => part.points) == [40, 15]
  expect result.decline == Decline { drops_on: date(7), drops_to: "warm", cold_on: date(60) }
}

test "a poor fit holds the band down, and isn't a reason to call" {
  result = assess(demo_playbook(), 29, busy_day(), date(0))
  expect (result.band, result.score, result.interest) == ("cool", 29, 63)
  expect result.strongest_reasons(9).map(part => part.points) == [40, 15, 8]
  expect result.decline == Decline { drops_on: date(60), drops_to: "cold", cold_on: date(60) }
}

test "a drop can skip a band" {
  events = List.filled(11, Event { day: 0, action: webinar })
  var playbook = demo_playbook()
  playbook.actions[webinar].reward.fade = [fade.Step { under_days: 3, percent: 100 }]
  expect assess(playbook, 100, events, date(0)).decline?.drops_to == "cold"
}

test "a cold company has no decline" {
  result = assess(demo_playbook(), 100, busy_day(), date(60))
  expect (result.band, result.score) == ("cold", 8) and result.decline is none
}

test "later activity neither scores nor pushes earlier activity past a cap" {
  with_later = busy_day() + [Event { day: 5, action: demo_request }]
  expect assess(demo_playbook(), 100, with_later, date(4))
    == assess(demo_playbook(), 100, busy_day(), date(4))
}

test "when one fast track ends, a lower one that lasts longer takes over" {
  var playbook = demo_playbook()
  playbook.actions[pricing_page].fast_track = FastTrack { band: "hot", days: 1 }
  playbook.actions[careers_page].fast_track = FastTrack { band: "warm", days: 200 }
  events = [pricing_page, careers_page].map(action => Event { day: 0, action })
  expect assess(playbook, 100, events, date(0)).decline
    == Decline { drops_on: date(1), drops_to: "warm", cold_on: date(200) }
}

test "a fast track may outlast the calendar" {
  var playbook = demo_playbook()
  playbook.actions[webinar].fast_track = FastTrack { band: "hot", days: Int.max_value() }
  expect assess(playbook, 100, busy_day(), date(0)) fails forecast.NoSuchDay {}
  expect assess(playbook, 9, busy_day(), date(1000)).interest == 60
}
