// How the command shows leads.
import printf
import unicode
import ./leads/leads { Assessment, Call, Fit, Held, Lead, Reason }

const reasons_shown = 3

// Returns a table with a row for each company.
pub fn ranking(leads: [Lead]) -> Text {
  var rows: List<List<Text>> = [
    ["Company", "Band", "Score", "Fit", "Drops on", "Cold on", "Strongest reasons"],
  ]
  for lead in leads { rows.push(ranking_row(lead)) }
  unicode.format_table(rows, [:left, :left, :right, :right])
}

fn ranking_row(lead: Lead) -> List<Text> {
  standing = lead.assessment
  [
    lead.company,
    standing.band,
    "{standing.score}",
    "{lead.fit.points}",
    standing.decline.map(decline => "{decline.drops_on}") else "-",
    standing.decline.map(decline => "{decline.cold_on}") else "-",
    reasons_in_brief(standing),
  ]
}

pub fn call_list(calls: [Call]) -> Text {
  var rows: List<List<Text>> = [
    ["Company", "Band", "Score", "Call", "Role", "Why", "Strongest reasons"],
  ]
  for call in calls {
    standing = call.lead.assessment
    rows.push([
      call.lead.company,
      standing.band,
      "{standing.score}",
      call.email,
      call.role else "-",
      call.why.name.replace("_", " "),
      reasons_in_brief(standing),
    ])
  }

  unicode.format_table(rows, [:left, :left, :right])
}

pub fn held_list(holds: [Held]) -> Text {
  var rows: List<List<Text>> = [["Company", "Band", "Score", "Why", "Back on"]]
  for hold in holds {
    standing = hold.lead.assessment
    rows.push([
      hold.lead.company,
      standing.band,
      "{standing.score}",
      hold.why.name.replace("_", " "),
      hold.back_on.map(day => "{day}") else "-",
    ])
  }

  unicode.format_table(rows, [:left, :left, :right])
}

fn reasons_in_brief(standing: Assessment) -> Text {
  brief_terms(standing).map(term => "{term.title} {signed(term.points)}").join(", ")
}

data Term { title: Text, points: Int }

// The weaker reasons are lumped together, so that even this short list adds up to the score.
fn brief_terms(standing: Assessment) -> List<Term> {
  claim result.sum(term => term.points) == standing.contributions.sum(part => part.points)

  strongest = standing.strongest_reasons(reasons_shown)
  var terms = strongest.map(part => Term { title: title(part.reason), points: part.points })
  gains = standing.contributions.sum(part => max(part.points, 0))
  others = gains - strongest.sum(part => part.points)
  if others > 0 { terms.push(Term { title: "others", points: others }) }

  prove standing.contributions.filter(part => part.points > 0).sum(part => part.points) == gains
  prove strongest.sum(part => part.points) <= gains
  prove terms.sum(term => term.points) == gains
  for at, part in standing.contributions {
    invariant terms.sum(term => term.points)
      == gains + standing.contributions[..at].sum(done => min(done.points, 0))

    if part.points < 0 {
      terms.push(Term { title: title(part.reason), points: part.points })
    }
  }

  terms
}

// Returns a company's band and forecast, and every part of its score and its fit.
pub fn explanation(lead: Lead) -> Text {
  standing = lead.assessment
  var heading = "{lead.company} is {standing.band}."
  if standing.decline is some(decline) {
    heading.add(" With no new activity, it ")
    if decline.drops_on != decline.cold_on {
      heading.add("drops to {decline.drops_to} on {decline.drops_on}, and ")
    }

    heading.add("goes cold on {decline.cold_on}.")
  }

  "{printf.replace_control_chars(heading)}\n\n{score_table(standing)}\n{fit_table(lead.fit)}"
}

fn score_table(standing: Assessment) -> Text {
  var rows: List<List<Text>> = [["Score", "{standing.score}"]]
  for part in standing.contributions {
    rows.push(["  {title(part.reason)}", signed(part.points), details(part.reason)])
  }

  unicode.format_table(rows, [:left, :right])
}

fn fit_table(fit: Fit) -> Text {
  var rows: List<List<Text>> = [["Fit", "{fit.points}"], ["  base", signed(fit.base)]]
  for met in fit.matches {
    rows.push(["  {met.attribute}", signed(met.points), met.value])
  }

  shortfall = fit.points - fit.base - fit.matches.sum(met => met.points)
  if shortfall > 0 {
    rows.push(["  floor", signed(shortfall), "a fit is never below 0"])
  }

  unicode.format_table(rows, [:left, :right])
}

fn details(reason: Reason) -> Text {
  match reason {
    :action(repeats) => {
      capped = if repeats.over_cap > 0 { ", {repeats.over_cap} over the cap" } else { "" }
      "{repeats.counted} counted{capped}, last on {repeats.latest}"
    }
    :roles(roles) => roles.names.join(", ")
    :fast_track => "brings the points up to the start of its band"
    :fit_ceiling => "a score is never above the fit"
  }
}

fn signed(points: Int) -> Text {
  claim result.to_int() == points

  if points > 0 { "+{points}" } else { "{points}" }
}

fn title(reason: Reason) -> Text {
  match reason {
    :action(repeats) => repeats.name
    :roles(roles) => "{roles.names.size} roles"
    :fast_track => "fast track"
    :fit_ceiling => "fit ceiling"
  }
}
