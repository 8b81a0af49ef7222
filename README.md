# Sales Lead Bands

A library, and a small command, that tell a sales team which companies to call first. It combines
colleagues' activity, lets the points fade, and holds each score under the company's fit. Each
company gets a band, its strongest reasons, and the days on which it will drop and go cold.

## The command

    stet build
    tmp/main rank demo --on 2027-01-06

prints

    Company          Band  Score  Fit  Drops on    Cold on     Strongest reasons
    Acme Freight     hot      80  100  2027-01-12  2027-02-27  demo request +40, pricing page +16, 3 roles +12, others +12
    Birch Labs       warm     30   90  2027-01-11  2027-02-13  webinar +26, pricing page +4
    Corner Bakery    cool     25   25  2027-03-03  2027-03-03  demo request +40, pricing page +24, fit ceiling -39
    Elm Analytics    cool     10   65  2027-01-13  2027-01-13  webinar +6, pricing page +4
    Dunmore Systems  cold      0  100  -           -
    Rival Inc        cold      0    0  -           -           demo request +40, fit ceiling -40

To see every part of one company's score and fit:

    tmp/main explain demo "Corner Bakery" --on 2027-01-06

Without `--on`, the day is today in your time zone. `--json` prints the same for another program.
An address that belongs to no company stops the run, unless you pass `--skip-unmatched`, which lists
each such row on standard error. The exit code is 1 for a mistake in the data, 2 for a bad option or
a file that can't be read, and 3 if output was lost.

## The folder
Copy [demo/](demo) to start. The files are UTF-8, and dates look like 2027-01-31.

| File | Columns |
|-|-|
| companies.csv | `company`, each attribute that the profile asks about, and optionally `domains`, with spaces between |
| contacts.csv | `email`, `company` and `role`. A blank company is found by the address's domain |
| activity.csv | `date`, `email` and `action`. Someone who isn't a contact is matched by domain |

[playbook.json](demo/playbook.json) has what the team decides:

- `bands` go from the lowest, which starts at 0 and is what "cold" means, to the highest.
- `profile` gives the fit, which is the highest score that a company can have. It's `base` plus the
  points of each criterion that the company meets, and never below 0. A criterion has `one_of` for
  words, or `at_least` and `at_most` for whole numbers. Its points may be negative.
- `fades` are tables. Activity that's less than `under_days` old keeps `percent` of its points, by
  the first step that fits. After the last step, it's worth nothing.
- `actions` each have `points` and a `fade`. With `max_count`, only that many of a company's newest
  count. An action's faded points are added up, and then rounded down.
- `extra_roles`, which is optional, is earned in the same way by each job role after the first, and
  fades from that role's latest activity.

## The library
Add it to a Stet program with `stet add PATH/src/leads sales/leads`. It reads no files and no clock.

    import sales/leads { Book, Playbook }

    var book = Book.new(Playbook.from_json(playbook_json))
    book.add_company("Acme", [("industry", "Software"), ("employees", "200"), ("country", "US")])
    book.add_contact("ann@acme.example", "Acme", "Finance")
    book.record(today, "ann@acme.example", "demo request")
    for lead in book.rank(today) { Console.print("{lead.company} is {lead.assessment.band}") }

[demo/example.stet](demo/example.stet) is a whole program. [leads.stet](src/leads/leads.stet) lists
the types, and [sheets.stet](src/leads/sheets.stet) fills a Book from CSV text.

## What's proved
These hold for every playbook and all activity, in calls that return:

- A company's score is never above its fit, and its band is the one that the score falls in.
- Its contributions add up exactly to its score.
- If it's assessed again on a later day, with no activity in between, its score is no higher. Its
  band is the same until the predicted day, is the predicted band on that day, and is the lowest
  from the predicted cold day and no sooner.
- Once an action's repeats are gathered, they're worth at most its cap times its points.
- A company, a contact or an activity that's refused leaves the Book as it was.

## What's only tested
- The exact points, which repeats are kept, the bonus for roles, and that doing more never lowers a
  score. Generated cases are compared with a separate day-by-day model.
- Matching a company to the profile, crediting activity to the right company, the order of the list,
  reading the files, and what the command prints.
- That nothing panics. Indexes and sums are checked at run time.
- Size: a script ranks 50,000 companies with a million activities, which takes about 2 seconds and
  200 MB.
