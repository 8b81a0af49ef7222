// How the command shows leads.
import unicode
import ./leads/assessment { Assessment }
import ./leads/book { Lead }
import ./leads/scoring { Reason }

const reasons_shown = 3

// Returns the call list, with a row for each company.
pub fn ranking(leads: [Lead]) -> Text {
  var rows: List<List<Text>> = [
    ["Company", "Band", "Score", "Fit", "Drops on", "Cold on", "Strongest reasons"],
  ]
  for lead in leads { rows.push(ranking_row(lead)) }
  unicode.format_table(rows, [:left, :left, :right, :right])
}

fn ranking_row(lead: Lead) -> List<Text> {
  standing = lead.assessment
  [
    lead.company,
    standing.band,
    "{standing.score}",
    "{lead.fit.points}",
    standing.decline.map(decline => "{decline.drops_on}") else "-",
    standing.decline.map(decline => "{decline.cold_on}") else "-",
    reasons_in_brief(standing),
  ]
}

// The weaker reasons are lumped together, so that even this short list adds up to the score.
fn reasons_in_brief(standing: Assessment) -> Text {
  strongest = standing.strongest_reasons(reasons_shown)
  var terms = strongest.map(part => "{title(part.reason)} {signed(part.points)}")
  others = standing.interest - strongest.sum(part => part.points)
  if others > 0 { terms.push("others {signed(others)}") }
  for part in standing.contributions {
    if part.points < 0 { terms.push("{title(part.reason)} {signed(part.points)}") }
  }

  terms.join(", ")
}

fn signed(points: Int) -> Text {
  if points > 0 { "+{points}" } else { "{points}" }
}

fn title(reason: Reason) -> Text {
  match reason {
    :action(repeats) => repeats.name
    :roles(names) => "{names.size} roles"
    :fit_ceiling => "fit ceiling"
  }
}
