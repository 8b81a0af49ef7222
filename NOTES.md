# Notes

## Open questions about the spec
None.

## Rules that must always hold
1. No amount of activity lifts a company past the ceiling set by its fit.
2. The contributions that I'm shown add up exactly to the whole-number score.
3. Each day that I'm given comes true, and no sooner. With no new activity, that's the day that a
   company changes band and the day that it goes cold. With no new outreach either, it's the day
   that a held company comes back.
4. A company that does nothing never gains, and one that does more never loses.
5. Repeating an action earns no more than its cap allows.
6. Colleagues' activity counts toward their own company and no other, and none of it is left out
   without my being told.
7. The same accepted contacts, activities and outreach give the same leads and lists, whether each
   contact was added early or late, and however the outreach rows are ordered or repeated.
8. A contact, an activity, an outreach row or a whole sheet that's refused changes nothing.
9. However often an activity with an id is given, it counts once.
10. Whoever I'm told to ring is a single bare address that I gave, and hasn't opted out. A customer
    is never up for a call.
11. Fast tracks never add up. Their extra points take a company no further than the start of the
    highest band among those in force, and with none in force, they change no answer.

## Other rules that a user would notice
These are the ones that neither SPEC.md nor README.md gives.

### Scores
- Points and thresholds in a playbook are at most 1,000,000, so that no sum can overflow, and no
  action takes points away. Neither a rest nor a fast track has an upper limit on its days.
- The bonus for roles follows its own fade table, so it may outlast the activity that earned it. The
  most recently active role is the one that earns none. A blank role earns none, and nor does an
  action with 0 points, even if it has a fast track.
- A fast track's points are outside its action's cap and fade, so they may outlast the action's own.
  One to the lowest band is accepted, and earns nothing.
- A contribution of 0 isn't listed, and nor is an activity that has faded to nothing.
- A blank attribute meets no criterion.

### Calls
- A `wake_on` action wakes a company even if it's worth no points, or has faded.
- Someone who has opted out still rests their company, or makes it a customer, by their other rows.
- Someone who isn't a contact can be named only for activity up to the day, or a call back that's
  due.
- What's left out for being after the day is left out of the forecast, "Back on" and the lapsing of
  call backs too, but is checked like any other row. Its count is for the whole folder, and includes
  repeated outreach rows but not repeated activities.

### Matching
- Nothing looser than case and outer spaces matches, in names, domains, columns or a profile's
  words: "Acme Inc" isn't "Acme", and eu.acme.example isn't acme.example.
- Case is Unicode's. So ß matches ss, even in a domain, and in an address that's shown, a capital Σ
  at the end of a word becomes ς. Ties between companies or people go by the form that's matched, in
  which ß is ss and a letter with an accent comes after z. A role is shown in that form.
- A contact keeps their company in a later row of theirs whose company is blank.
- An address can't end in a curly apostrophe (’) either. An invisible character is one that Unicode
  calls a format character or ignorable by default, or the blank Braille pattern.

### Refusals
- These are refused even with `--skip-unmatched`:
  - a company that's listed twice, or a domain that's another company's
  - a contact who names an unlisted company, or one address with two companies or roles
  - an unknown action or outcome. To ignore an action, give it 0 points
  - a column that's missing or is there twice, or text where the profile needs a whole number
- A row with several mistakes is refused for the first in this order:
  - a contact: their address, and then their company
  - an activity: an unknown action, another activity's id, and then being unmatched
  - an outreach row: its outcome, its `until`, an address that isn't bare, and then being unmatched
- Rows are taken in order. One that's skipped or refused isn't compared with later ones, and doesn't
  use up its id.
- A row has to be as long as its header, and one of empty cells is passed over. In outreach.csv, a
  row may leave off its `until` if that's the last column, and one of empty cells may be any length.
- A header's cells are checked for stray quotes too. A cell has several lines if it has a line feed.
- In code, `Actions.of` returns none for the actions that would make a playbook panic.
