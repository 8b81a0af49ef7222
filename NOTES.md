# Notes

## Open questions about the spec
None.

## Rules that must always hold
1. No amount of activity lifts a company past the ceiling set by its fit.
2. The contributions that I'm shown add up exactly to the whole-number score.
3. With no new activity, a company changes band on the predicted day and no sooner, and the same
   goes for the day that it goes cold.
4. A company that does nothing never gains, and one that does more never loses.
5. Repeating an action earns no more than its cap allows.
6. Colleagues' activity counts toward their own company and no other, and none of it is left out
   without my being told.
7. The same accepted contacts, activities and outreach give the same leads and lists, whether each
   contact was added before or after their activity and outreach.
8. A contact, an activity, an outreach row or a whole sheet that's refused changes nothing.
9. However often an activity with an id is given, it counts once.
10. Whoever I'm told to ring is a single bare address that I gave, and hasn't opted out. A customer
    is never up for a call.
11. With nothing new, a held company comes back on the day given and no sooner.
12. Neither the order of outreach rows nor a repeated row changes the call list or the held list.
13. Fast tracks never add up. However many are in force, their extra points take a company no
    further than the start of the highest of their bands.
14. With no fast track in force, every answer is what it would be if the playbook had none.

## Other rules that a user would notice
- The fit is itself the ceiling, and adds no points. A perfect company with no interest is cold.
- No action takes points away.
- A cap is for each company, and not for each contact.
- Both dates are given: the first day in any lower band, and the first day in the lowest.
- The bonus for roles follows its own fade table, so it may outlast the activity that earned it.
- Equal scores are ranked by fit, then by the interest that the ceiling hides, and then by name,
  whatever its case. A letter with an accent comes after z.
- Companies, addresses, roles, actions, outcomes, columns and a profile's words match whatever their
  case and outer spaces. Nothing looser matches: "Acme Inc" isn't "Acme", "CFO" isn't "Finance", and
  eu.acme.example isn't acme.example. Case is Unicode's, so ß matches ss, even in a domain.
- A contact's own company comes before their domain, even in a later row of theirs whose company is
  blank. A domain belongs to one company.
- An address can't end in a curly apostrophe (’) either. An invisible character is one that Unicode
  calls a format character or ignorable by default, or the blank Braille pattern.
- An address's lower case is Unicode's, so a capital Σ at the end of a word becomes ς. Ties between
  people go by the form that's matched, in which ß is ss. A role is shown in that form.
- A contact is refused first for their address, and then for their company.
- A contact who names an unlisted company, one address with two companies or roles, a company that's
  listed twice and an unknown action are always refused, even with `--skip-unmatched`. Rows are
  taken in order, so one that was skipped isn't compared with later ones. To ignore an action, give
  it 0 points.
- A playbook can't have an action with a blank name, or two whose names match. `from_json` refuses
  one. In code it panics, as bad bands or fades do, and `Actions.of` returns none instead.
- A blank role, and an action with 0 points, earn no bonus for roles.
- The most recently active role is the one that earns no bonus.
- A fast track's points are interest like any other. So the fit's ceiling takes away what's above
  it, and what it hides counts when equal scores are ranked.
- A fast track's points are outside its action's cap and fade. It may outlast the action's own
  points, and it doesn't make an action with 0 points earn the bonus for roles.
- A fast track to the lowest band is accepted, and earns nothing.
- A fast track doesn't wake a resting company. Only `wake_on` does.
- An activity is refused first for an unknown action, then for another activity's id, and then as
  unmatched. One that's skipped or refused doesn't use up its id.
- A row of empty cells is passed over.
- A header's cells are checked for stray quotes too. A cell has several lines if it has a line feed.
- Activity dated after the day being scored is in neither the score nor the forecast, and the
  command says how much of it there is in the whole folder, leaving out repeats.
- A blank attribute meets no criterion. A missing column, or text where the profile needs a whole
  number, is refused. So is a column that's there twice, and an attribute of the profile's that's
  passed to `add_company` with two different values.
- A contribution of 0 isn't listed, and nor is an activity that has faded to nothing.
- A cold company has no drop date.
- If a company wouldn't go cold by 9999-12-31, its lead, the whole ranking and both lists of
  `calls` are refused, and the failure names it. If there are several, one is named.
- Points and thresholds in a playbook are at most 1,000,000, so that no sum can overflow.
- An outreach row may leave off its `until` cell, if that's the last column. Any other row of the
  wrong length is refused.
- Back on ignores rows and activity that are dated after the day, as the day of going cold does.
- An outreach row is refused first for its outcome, then for its `until`, then for an address that
  isn't bare, and then as unmatched. One that's dated after the day is checked like any other.
- A row that's dated after the day, and isn't an opt-out, makes no customer and lapses no call back.
  The count of those rows includes repeats.
- A row on the same date as a call back doesn't lapse it, and nor does a colleague's row.
- An opt-out lapses that person's call backs, but their other rows still rest the company or make it
  a customer.
- A `wake_on` action wakes a company even if it's worth no points, or has faded.
- A contact can be named with no activity. Someone who isn't a contact needs activity up to the day,
  or a call back that's due.
- Neither a rest nor a fast track has an upper limit on its days.
