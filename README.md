# Sales Lead Bands

This is a library, with a small command that drives it, that tells a sales team which companies to
call first.

The team describes its ideal customer, and gives points to actions such as asking for a demo. A
company's *interest* is the points that its people have earned, which fade as the days pass. Its
*fit* is how well it matches the ideal customer. Its *score* is the lower of the two, so the fit is
a ceiling and adds no points. The score puts the company in a *band*, such as hot, warm or cold.
Given the calls that the team has made, the program also says whom to ring today.

Read [Limits](#limits) before you rely on its answers.

## Ranking the companies
From the top of this project, build the command and run it on the sample data in [demo/](demo):

    stet build
    tmp/main rank demo --on 2027-01-06

It prints every company, in the order to call them:

    Company          Band  Score  Fit  Drops on    Cold on     Strongest reasons
    Acme Freight     hot      80  100  2027-01-12  2027-02-27  demo request +40, pricing page +16, 3 roles +12, others +12
    Birch Labs       warm     30   90  2027-01-11  2027-02-13  webinar +26, pricing page +4
    Corner Bakery    cool     25   25  2027-03-03  2027-03-03  demo request +40, pricing page +24, fit ceiling -39
    Elm Analytics    cool     10   65  2027-01-13  2027-01-13  webinar +6, pricing page +4
    Dunmore Systems  cold      0  100  -           -
    Rival Inc        cold      0    0  -           -           demo request +40, fit ceiling -40

With no new activity, "Drops on" is the company's first day in any lower band, and "Cold on" is its
first day in the lowest. A company that's cold already has neither. Equal scores are ranked by fit,
then by interest, and then by name.

To see every part of one company's score and fit, run this:

    tmp/main explain demo "Corner Bakery" --on 2027-01-06

Without `--on`, the day is today in your time zone. Activity that's dated after the day is left out,
and standard error says how much. `--json` prints the same answer for another program.

An address that belongs to no company stops the run, unless you pass `--skip-unmatched`, which lists
each such row on standard error. The exit code is 1 for a mistake in the data, 2 for a bad option or
a file that can't be read, and 3 if output or a warning was lost.

## Whom to call today
The command `calls` takes the same options, and also reads the calls so far from outreach.csv:

    tmp/main calls demo --on 2027-01-06

It prints the call list:

    Company          Band  Score  Call                 Role         Why        Strongest reasons
    Dunmore Systems  cold      0  dee@dunmore.example  executive    call back
    Acme Freight     hot      80  ann@acme.example     operations   woken      demo request +40, pricing page +16, 3 roles +12, others +12
    Birch Labs       warm     30  jonas@birch.example  engineering  follow up  webinar +26, pricing page +4

Each row of outreach.csv has one of these outcomes:

| Outcome | What it does |
|-|-|
| One in the playbook's `rest_days` | Rests the company for that many days, starting on its date |
| `call back` | Rests the company up to the day before `until`, and is due from then on. It lapses, with its rest, once that address has a later-dated row or opts out |
| `customer` | Keeps the company off the list for good, whatever is due |
| `opt out` | That person is never named, though their activity still scores |

An opt-out counts whatever its date. Other rows after the day are left out, and standard error says
how many. A company that isn't a customer is listed for the first of these that applies:

| Why | When | Who is named |
|-|-|-|
| `call back` | One is due, even if the company is cold or resting | That person. Of several, the earliest `until`, and then the first address |
| `woken` | It's resting and isn't cold, but someone who hasn't opted out did a `wake_on` action, dated after every call whose rest covers the day | The best of those people |
| `follow up`, or `new` if it has no rows but opt-outs | It's neither cold nor resting, and has someone to name | The best of its contacts and others with activity |

The best person is the one whose own activity is worth most that day, with its fast tracks and with
no ceiling. Ties go to the first address. Call backs come first, from the earliest `until`, and
otherwise the order is `rank`'s.

An address is given as you wrote it, but in lower case and without its outer spaces. If you wrote it
in several ways that match, such as with ß and with ss, it's the first by Unicode's character
numbers among its contact rows. If it has none, it's the first among its accepted activity and
outreach of any date, leaving out repeats.

With `--held`, the command shows every other company that isn't cold:

    Company        Band  Score  Why       Back on
    Corner Bakery  cool     25  resting   2027-01-16
    Elm Analytics  cool     10  customer  -

"Why" is the first that applies of `customer`, `resting` and `nobody to call`. "Back on" is the
first day that the company would be listed with no new activity or outreach, or `-` if it never
would.

In JSON, a call has `lead` as `rank` prints it, `email`, `role`, `why`, and for a call back `until`.
A held company has `lead`, `why` and `back_on`. What the table shows as `-` is left out.

## Your own data
Copy [demo/](demo) to start. It has a playbook and four sheets. The files are UTF-8, and dates look
like 2027-01-31. Names and addresses match whatever their case and outer spaces, and columns that
the program doesn't know are ignored.

| File | Columns |
|-|-|
| companies.csv | `company`, each attribute that the profile asks about, and optionally `domains`, with spaces between |
| contacts.csv | `email`, `company` and `role`. A blank company is found by the address's domain |
| activity.csv | `date`, `email`, `action`, and optionally `activity_id`. Someone who isn't a contact is matched by domain |
| outreach.csv | `date`, `email`, `outcome`, and optionally `until`, which a call back needs and no other row may have. Addresses are matched as for activity. Only `calls` reads it |

An address has to be a **single bare address**. Without its outer spaces, that has exactly one @,
with something on each side. It has no space, control or invisible character, and none of
`< > ( ) [ ] , ; : "`. It doesn't end in a full stop or an apostrophe. A contact or an outreach row
with any other address, such as `Bo <bo@fir.example>` or a blank, stops the run, even with
`--skip-unmatched`. An activity with one is unmatched. The library refuses the same.

A lone `"` in two rows, such as a ditto mark, makes one cell of all that's between them. So in any
column of the four sheets, a cell of several lines whose very first or last character is a comma
stops the run, even with `--skip-unmatched`.

If exports may overlap, give each activity an id. A row with the id, date, address and action of an
accepted one is a repeat, and counts toward nothing. Standard error says how many there were. The
same id with another date, address or action stops the run, even with `--skip-unmatched`. Ids are
compared across all companies, without their outer spaces, and their case matters.

[playbook.json](demo/playbook.json) has what the team decides:

- `bands` go from the lowest, which starts at 0 and is what "cold" means, to the highest. No name
  may be blank, and no two may match, whatever their case and outer spaces.
- `profile` gives the fit, which is the highest score that a company can have. It's `base` plus the
  points of each criterion that the company meets, and never below 0. A criterion has `one_of` for
  words, or `at_least` and `at_most` for whole numbers. Its points may be negative.
- `fades` are tables. Activity that's less than `under_days` old keeps `percent` of its points, by
  the first step that fits. After the last step, it's worth nothing.
- `actions` each have `points` and a `fade`. With `max_count`, only that many of a company's newest
  count. An action's faded points are added up, and then rounded down. Any action may also have a
  `fast_track`, as shown below. No name may be blank, and no two may match.
- `extra_roles`, which is optional, is earned in the same way by each job role after the first, and
  fades from that role's latest activity.
- `outreach` is optional, and so is each of its parts. `rest_days` gives each of the team's outcomes
  a rest of 1 day or more. None may be blank, or match another or one of the three that are built
  in. `wake_on` lists the actions that wake a resting company.

## Fast tracks
To make a demo request hot for a week, give the action a `fast_track` with a `band` and its `days`:

    "demo request": {"points": 40, "fade": "slow", "max_count": 1, "fast_track": {"band": "hot", "days": 7}}

For that many days, starting on the activity's date, the company earns whatever extra points bring
its points up to that band's `min_score`. If it has enough already, it earns none. Each new activity
starts the days afresh, and of several fast tracks in force, the one with the highest band counts.
An action that's worth no points may have one too.

The extra points are one contribution, which comes last among equals, as in `demo request +40, fast
track +20`. In JSON, its reason is `{"type": "fast_track"}`. They count as interest, so the fit
is still the ceiling.

The band matches whatever its case and outer spaces. A playbook is refused if a fast track has an
unknown band, is under 1 day, lacks either part or is on `extra_roles`.

## Limits
These could surprise a sales team.

### Who is called
- **A contact who's moved to another company takes their outreach along,** even a `customer` row.
  The old company can then be listed as `new`, and the other is held as a customer.
- **Any later row for a person ends their call back,** even "no answer", and a cold company is then
  on neither list. A row of the same day doesn't end one, so it can't correct one either. Nor does a
  colleague's row end one.
- **A demo request on the day of a call doesn't wake the company,** which may go cold before its
  rest ends.
- **A `customer` row with a mistyped later year is left out,** so the company can still be called.
  The warning gives only a count of such rows.
- **Two people on the same fast track can tie,** though one has done more. The first address is then
  named.
- **A bare address that doesn't match is another person.** An opt-out for `bo@fir.example` doesn't
  cover `bo+news@fir.example`, `b.lee@fir.example` or `'bo@fir.example`, and one for `İpek@` doesn't
  cover `ipek@`. An address such as `noreply@fir.example` can be named like any other.
- **An opt-out that was skipped or refused as unmatched is forgotten.** In the library, it has to be
  recorded again once its contact is added.

### What is counted
- **With a blank id or none, every row counts.** Such rows that are pasted twice count twice, with
  no warning.
- **"Activity ID" is an unknown column,** so repeats under that header count with no warning. The
  header has to be `activity_id`, in any case.
- **A cell with two values meets no criterion for either.** So the industry `Software;Competitor`
  earns nothing for software, and loses nothing for being a competitor.
- **Any text counts as a role.** Placeholders such as "n/a" earn the bonus for roles, and "CFO" and
  "VP Finance" are two roles.
- **A fast track doesn't always reach its band.** A company whose fit is below the band's start
  stays at its fit.
- **Stray quotes can still join rows with no warning,** if they aren't beside a comma, as in
  `"ditto` and `ditto"` in the last column.
- **One endless forecast stops the run.** If a company wouldn't go cold by 9999-12-31, then its own
  lead, the ranking and both lists of `calls` are refused. The message names one such company.

### Speed
- **Thousands of separate criteria are slow.** With 50,000 companies, a criterion for each of 5,000
  towns takes 20 seconds or more. One criterion with many words isn't slow, so group the words that
  earn the same points.
- Otherwise, ranking 50,000 companies with a million activities takes about 3 seconds and 240 MB, or
  400 MB with ids and half a million repeats. With 200,000 outreach rows, `calls` takes about 3
  seconds and 300 MB.

## The library
Add it to a Stet program with `stet add PATH/src/leads sales/leads`. It reads no files and no clock.

    import sales/leads { Book, Playbook }

    var book = Book.new(Playbook.from_json(playbook_json))
    book.add_company("Acme", [("industry", "Software"), ("employees", "200"), ("country", "US")])
    book.add_contact("ann@acme.example", "Acme", "Finance")
    book.record(today, "ann@acme.example", "demo request")
    for lead in book.rank(today) { Console.print("{lead.company} is {lead.assessment.band}") }

    for call in book.calls(today) { Console.print("Ring {call.email}") }
    book.record_outreach(today, "ann@acme.example", "spoke")
    for hold in book.held(today) { Console.print("{hold.lead.company} is {hold.why.name}") }

A contact may be added after their activity and outreach. Those then count toward their company,
with their role, as if they'd been added first. Anything that was refused as unmatched has to be
recorded again.

`record` takes an id as an optional last argument, and returns `:added` or `:repeat`.
`book.repeat_count` is the number of repeats so far, including those read from CSV.

`record_outreach` takes a call back's `until` as its last argument. `count_outreach_after` is the
number of rows that a day's lists leave out. A playbook that's built in code has `rests`, and
`wakes: true` on each action that wakes a company. An action's fast track is written
`fast_track: FastTrack { band: "hot", days: 7 }`, and its points have the reason `:fast_track`.

[demo/example.stet](demo/example.stet) is a whole program. [leads.stet](src/leads/leads.stet) lists
the types, and [sheets.stet](src/leads/sheets.stet) fills a Book from CSV text. A sheet that's
refused changes nothing, so you can mend it and load it again. Skipping an unmatched row doesn't
refuse its sheet.

## What's proved
`stet prove` checks these rules for every playbook and all activity and outreach, whenever the
library gives an answer. The proofs start from a playbook that's already been read. In them, a
person is one address, and addresses and names match as Stet's `unicode.name_key` decides. The next
section says what they leave out.

These are true of each lead that `rank` or `lead` returns:
- It's the assessment of that company's own fit and activity, on the day that was asked for.
- Its score is never above its fit, and its band is the one that the score falls in.
- Its contributions add up exactly to its score, and come strongest first. Those that gain points
  add up to its interest, and its score is the lower of its interest and its fit.
- With no new activity, its score never rises. It drops to the predicted band on the predicted day
  and no sooner, and the same goes for the day that it goes cold. Activity that's already recorded
  with a later date counts as new.
- An action, the bonus for roles and the fast track are each listed at most once. One that has a
  cap earns at most that many times its points.
- While a fast track is in force, the company's interest is at least the start of that band, though
  its fit may hold its score lower. Extra points are listed only then, and bring its interest
  exactly to the start of the highest such band.

These are true of a Book:
- `rank` lists each company once: by score, then by fit, then by interest, and then by name,
  whatever its case.
- If `rank` or `lead` fails because a company can't be given a cold day, it names such a company.
- An activity that's accepted, and isn't a repeat, is added once, with its date and action, to its
  own address and no other. Adding a contact neither loses nor doubles any address's activity.
- An activity whose id was accepted before is a repeat if it has the same date, address and action,
  and is otherwise refused. A repeat changes only `repeat_count`. A blank id never makes a repeat.
- A company's activity is that of the addresses that belong to it now, each with the role that it
  has now. An address belongs to its contact's company, or else to its domain's.
- An activity is refused only if its action is unknown, its id is another activity's, or its address
  isn't bare or belongs to no company.
- A contact or an outreach row is refused as unmatched only if its address is bare, and belongs to
  no company.
- A company keeps the name and domains that it was given, and a contact keeps their company and
  role. Adding one never takes a domain or a contact from another company. Roles are kept in the
  form that's used to match them: in lower case, and with ß as ss.
- An outreach row is refused just if its outcome is unknown, its `until` is wrong, or its address
  isn't bare or belongs to no company. Otherwise it's kept, with its date, address, outcome and
  `until`.
- A company, a contact, an activity or an outreach row that's refused leaves the Book as it was.
- `count_after` is the number of activities that are dated after the day.

These are true of the lists that `calls` and `held` return:
- An address whose opt-out was accepted is never named, whatever the opt-out's date. A company with
  a `customer` row up to the day is never on the call list.
- Whoever is named is a single bare address.
- A company is on the call list just if one of the reasons in "Whom to call today" applies, and has
  the first that does. The person who's named belongs to it.
- A company is held just if it's neither cold nor on the call list.
- With no activity or outreach dated in between, a held company is on the call list on its "Back on"
  day and no sooner, or never if it has none.

These are true of the sheets and the command:
- A sheet of any of the four kinds that's refused, for any reason, leaves the Book as it was, with
  the same ids in use and the same count of repeats.
- Each row that's read from CSV is offered to the Book. One that's refused either refuses its sheet
  or is returned as skipped, and none is skipped unless you asked for that.
- The numbers in `rank`'s short list of reasons add up to the same total as the contributions.

## What's only tested
`stet test --scripts` tries these on examples, and many of them on generated cases too. None of them
is proved.

- **Reading the playbook.** The tests check that playbook.json's caps, fast tracks, waking actions
  and other settings are read correctly.
- **A company's fit.** A slow model checks which criteria a company meets. Other tests check that an
  attribute that's given two different values is refused.
- **The exact points.** A second model follows one company day by day. It checks that all of the
  activity up to the day is scored, the bonus for roles, and each reason's `counted`, `over_cap`,
  `latest` and names of roles. The same cases check that doing more never lowers a score, that a
  fast track comes last among equals, and that fast tracks change nothing unless one is in force.
- **Several companies together.** A third model has domains, ids and unmatched people, in any order
  and spelling. It checks which refusal each row gets, and each company's figures. The same cases
  check that the leads are the same in every detail, whenever each contact is added.
- **Whom to ring.** A fourth model checks who is named, even for a call back, and their role. It
  checks the order of both lists, that no company is there twice, why one is held, and the count of
  rows after the day. The same cases check that neither list changes with the order of the rows, a
  repeated row, a late contact or a fast track that isn't in force.
- **Addresses.** The tests check which addresses count as bare, that whoever is named is spelled as
  you gave them, and which of several spellings is chosen. They also check that a cell with several
  addresses never credits one company with another's people.
- **Reading the sheets.** The tests check finding the rows and their cells, refusing stray quotes,
  skipping only unmatched people, and that exports with ids may overlap. They also check that an
  accepted sheet does just what its rows would do one by one.
- **What the command prints.** That includes its tables, its JSON, its warnings and skipped rows,
  and that the printed numbers add up.
- **Forecasts.** One is refused only if it would be after the year 9999.
- **Size.** One script runs a million activities through the command. Another checks that long lists
  in the playbook, such as 500 actions or 5,000 words, take `rank` at most a few times as long as
  short ones.
- **Using the library.** A script adds it to a new project, and runs the example above.
- **That nothing panics.** Indexes and sums are checked as the program runs, and so is that whoever
  is named has a spelling.

A playbook is also checked as the program runs. That covers its bands, fade tables, outcomes and
ranges, that each fast track's band is listed, and that no action's name is blank or matches
another's. `from_json` refuses a bad playbook, and code that builds one panics.

## Finding your way in the code
[SPEC.md](SPEC.md) is the owner's brief. [NOTES.md](NOTES.md) has the rules that must always hold,
and the finer points that this page leaves out.

| Where | What's there |
|-|-|
| [src/leads/book.stet](src/leads/book.stet) | The Book, with a file in book/ for each of its jobs. Start with [ranking.stet](src/leads/book/ranking.stet) |
| [src/leads/assessment.stet](src/leads/assessment.stet) | One company's score, band, reasons and forecast |
| [src/leads/account.stet](src/leads/account.stet) | Whether one company is up for a call, and whom to ring there |
| [src/main.stet](src/main.stet), [src/report.stet](src/report.stet) | The command, and its tables |
| Each .tests file in src/leads | The library's tests, which share [samples.tests](src/leads/samples.tests) |
| [src/tests/](src/tests) | The command's tests, on a simulated machine |
| [test/](test) | Scripts that try the built command |

A change has to pass `stet prove --thorough` and `stet test --thorough --scripts`.
