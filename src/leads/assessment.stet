// Puts a company's score, band, reasons and forecast together.
import time { Date, DayNumber }
import ./bands { Band, Bands, level_of }
import ./forecast
import ./interest { Event, Signal }
import ./playbook { Playbook }
import ./scoring { Contribution, exact_score }

// Where a company stands on one day, and what will happen if it does nothing more.
pub data Assessment {
  band: Text,
  score: Int,
  interest: Int,  // what the score would be with no ceiling
  contributions: List<Contribution>,
  decline: Decline?,  // none if it's cold already
}

pub data Decline { drops_on: Date, drops_to: Text, cold_on: Date }

// Returns the contributions that raise the score most, at most `count` of them.
pub fn Assessment.strongest_reasons(self, count: Size) -> List<Contribution> {
  spec gains = @contributions.filter(part => part.points > 0)

  claim result.is_prefix_of(gains) and result.size == min(count, gains.size)

  copy @contributions.filter(part => part.points > 0).first_items(count)
}

// Fails only if the company would still not be cold on the last day that has a date.
pub fn assess(playbook: Playbook, fit: Int, events: [Event], today: Date) -> Assessment {
  require fit >= 0

  claim if succeeds { 0 <= result.score <= fit }
  claim if succeeds {
    result.contributions.sum(part => part.points) == result.score
  }

  claim if succeeds {
    result.band == playbook.bands[level_of(playbook.bands, result.score)].name
  }

  // The interest is all that's gained, and the ceiling takes away only what's above the fit.
  claim if succeeds {
    result.interest == scoring.gains(result.contributions)
      and result.score == min(result.interest, fit)
  }

  claim if succeeds { scoring.is_strongest_first(result.contributions) }

  // However often an action is repeated, it's listed once and earns no more than its cap allows.
  // It's listed by its name in the playbook, where `Actions` rules out a second spelling.
  claim if succeeds { scoring.has_no_repeats(result.contributions) }
  claim if succeeds {
    every part in result.contributions { is_within_cap(part, playbook) }
  }

  // A fast track that's in force brings the interest up to its band.
  claim if succeeds {
    every event in events {
      every band in playbook.bands {
        if is_fast_track_in_force(event, band, playbook, today) {
          result.interest >= band.min_score
        }
      }
    }
  }

  // Extra points are earned only while one is in force, and stop at the start of its band. So
  // several never add up.
  claim if succeeds and result.contributions.any(part => part.reason is :fast_track) {
    any event in events {
      any band in playbook.bands {
        is_fast_track_in_force(event, band, playbook, today) and result.interest == band.min_score
      }
    }
  }

  day = today.day_number()
  proof interest.interest_follows_the_fast_tracks(
    playbook,
    events.filter(event => event.day <= day),
    day,
  )
  assess_signals(playbook.bands, signals_known_on(playbook, events, day), fit, day)
}

spec fn is_fast_track_in_force(event: Event, band: Band, playbook: Playbook, today: Date) -> Bool {
  event.day <= today.day_number() and event.fast_tracks_to(band, playbook, today.day_number())
}

spec fn is_within_cap(part: Contribution, playbook: Playbook) -> Bool {
  match part.reason {
    :action(repeats) => any action in playbook.actions {
      action.name == repeats.name and action.reward.allows(part.points)
    }
    :roles(_) => playbook.extra_roles is some(reward) and reward.allows(part.points)
    :fast_track => part.points > 0
    :fit_ceiling => part.points < 0
  }
}

// Activity that's dated after `day` hasn't happened yet, so it's in neither the score nor the
// forecast.
fn signals_known_on(playbook: Playbook, events: [Event], day: DayNumber) -> List<Signal> {
  interest.signals_of(playbook, events.filter(event => event.day <= day))
}

fn assess_signals(bands: Bands, signals: [Signal], fit: Int, today: DayNumber) -> Assessment {
  require fit >= 0

  claim fails == (exact_score(signals, fit, forecast.last_day) >= bands[1].min_score)
  claim if succeeds {
    result.score == exact_score(signals, fit, today)
      and result.interest == interest.exact_interest(signals, today)
      and result.contributions.sum(part => part.points) == result.score
      and result.band == bands[level_of(bands, result.score)].name
      and (result.decline is none) == (result.score < bands[1].min_score)
  }

  claim if succeeds {
    result.contributions == scoring.contributions(signals, fit, today)
  }

  claim if succeeds and result.decline is some(decline) {
    is_forecast(decline, bands, signals, fit, level_of(bands, result.score))
  }

  proof interest.interest_never_grows(signals, today, forecast.last_day)
  score = scoring.score_on(signals, fit, today)
  level = level_of(bands, score)
  Assessment {
    band: bands[level].name,
    score,
    interest: interest.interest_on(signals, today),
    contributions: scoring.contributions(signals, fit, today),
    decline: if level == 0 { none } else { decline_from(level, bands, signals, fit, today) },
  }
}

// Says that `decline` is what happens to a company whose band is at `level`.
spec fn is_forecast(
  decline: Decline,
  bands: Bands,
  signals: [Signal],
  fit: Int,
  level: Int,
) -> Bool {
  dropped = exact_score(signals, fit, decline.drops_on.day_number())
  0 <= level < bands.size
    and falls_below(signals, fit, bands[level].min_score, decline.drops_on)
    and falls_below(signals, fit, bands[1].min_score, decline.cold_on)
    and any lower in 0..level {
      bands[lower].name == decline.drops_to
        and bands[lower].min_score <= dropped < bands[lower + 1].min_score
    }
}

spec fn falls_below(signals: [Signal], fit: Int, threshold: Int, on: Date) -> Bool {
  every day: DayNumber {
    (exact_score(signals, fit, day) < threshold) == (day >= on.day_number())
  }
}

fn decline_from(
  level: Size,
  bands: Bands,
  signals: [Signal],
  fit: Int,
  today: DayNumber,
) -> Decline {
  proved require fit >= 0 and 0 < level < bands.size
  proved require exact_score(signals, fit, today) >= bands[level].min_score

  claim fails == (exact_score(signals, fit, forecast.last_day) >= bands[1].min_score)
  claim if succeeds { is_forecast(result, bands, signals, fit, level) }

  drop_day = forecast.first_day_below(signals, fit, bands[level].min_score, today)
  cold_day = forecast.first_day_below(signals, fit, bands[1].min_score, today)
  Decline {
    drops_on: Date.from_day_number(drop_day),
    drops_to: bands[level_of(bands, scoring.score_on(signals, fit, drop_day))].name,
    cold_on: Date.from_day_number(cold_day),
  }
}

// This is the forecast as a user meets it: assess a company today, and again on a later day, with
// no activity in between.
pub proof fn the_forecast_comes_true(
  playbook: Playbook,
  fit: Int,
  events: [Event],
  today: Date,
  later: Date,
) {
  spec first_day = today.day_number()
  spec later_day = later.day_number()

  require fit >= 0, first_day <= later_day
  require every event in events { event.day <= first_day or event.day > later_day }

  claim if assess(playbook, fit, events, today) returns before {
    if assess(playbook, fit, events, later) returns after {
      after.score <= before.score and came_true(before, after, later, playbook.bands[0].name)
    }
  }

  filter_same(events, event => event.day <= first_day, event => event.day <= later_day)
  interest.interest_never_grows(signals_known_on(playbook, events, first_day), first_day, later_day)
}

pub spec fn came_true(before: Assessment, after: Assessment, later: Date, cold: Text) -> Bool {
  decline = before.decline else return before.band == cold and after.band == cold
  (after.band == before.band) == (later.day_number() < decline.drops_on.day_number())
    and (later != decline.drops_on or after.band == decline.drops_to)
    and (after.band == cold) == (later.day_number() >= decline.cold_on.day_number())
}
