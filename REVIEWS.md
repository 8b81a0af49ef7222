# Reviews

## 2027-01-06, at bea0822
Two bugs, both in whom `calls` names. None in scores, bands, dates or fast tracks.

Each case below runs `calls FOLDER --on 2027-01-06`. Unless it says otherwise, the folder has:
- The demo's playbook, with `"fast_track": {"band": "hot", "days": 7}` on `demo request`.
- One company, `Fir Systems,fir.example,Software,200,US`.
- One activity, `2027-01-06,bo@fir.example,demo request`, and no contacts or outreach.

### Bugs
1. **Someone who has opted out is named, if their contact's cell holds more than the bare address.**
   - Input: the contact `bo@fir.example; bo@home.example,Fir Systems,Owner`, and the outreach row
     `2027-01-06,bo@fir.example,opt out,`.
   - Right answer: Bo isn't named, or the contact is refused. The opt-out was accepted, and rule 10
     in NOTES.md says that someone who has opted out is never named. NOTES.md says that such a cell
     isn't split, but makes no exception to that rule.
   - What it did: it lists Fir Systems as `new`, and says to call `bo@fir.example; bo@home.example`.
     It exits with 0 and gives no warning. The contact `Bo Lee <bo@fir.example>` is named in the same
     way. With the bare address as the contact, the company is rightly held as `nobody to call`.
2. **An address with ß is given out as a different address.**
   - Input: the company's domain is `weiß.example`, the contact is `bo@weiß.example,,Außendienst`,
     and the demo request is from that address.
   - Right answer: `bo@weiß.example`. NOTES.md lets ß match ss, but doesn't say that an address is
     respelled, and `Call` promises only lower case. The two domains can have different owners, so a
     program that mails the answer could reach a stranger. Nor would it find Bo in contacts.csv.
   - What it did: `--json` gives `"email":"bo@weiss.example","role":"aussendienst"`, with no warning.
     That address is in none of the files. The table and `Book.calls` respell addresses too.

### For the owner to decide
These follow README.md and NOTES.md, but could hurt a user. Each was seen.
- **An opt-out can miss its person.** One for `mailto:bo@fir.example` is accepted as someone else at
  that domain, and Bo is named with no warning. So is one with a name or a zero-width space before
  the address. With `--skip-unmatched`, one for `Bo <bo@fir.example>` is skipped with a warning, and
  Bo is named. In the library, one that's refused before its contact is added is forgotten.
- **A demo request may get no call.** With `2027-01-06,al@fir.example,said no,`, on the day of Bo's
  request, the company is hot but `resting`, and Back on is `-`: it goes cold before the rest ends.
  And with an empty `wake_on`, a `spoke` on the day before holds it for the whole hot week.
- **A demo request may not be hot.** With `Food,6` in place of `Software,200`, the fit is 25, and the
  company is cool: `demo request +40, fast track +20, fit ceiling -35`.
- **Fast tracks make people tie.** If Bo also attends a webinar, and Al asked for a demo on
  2027-01-01, Al is named for having the first address, though Bo earned 55 to Al's 40.
- **A colleague's call never lapses a call back.** One for Al that fell due on 2025-02-01 is still
  listed on the day after Bo said no.
- **A contact's address can be any text.** The contact `n/a,Fir Systems,Owner` is named once Bo opts
  out, so the company isn't held as `nobody to call`.
- **A customer with a mistyped year is called.** A `customer` row dated 2072 leaves the company on
  the list as `new`. The warning counts the row, but doesn't say which it is.
- **Rows count twice with no warning** if they're pasted twice and the id column is headed
  `Activity ID`, since that column is ignored.
- **One endless forecast stops the whole ranking,** as with a fast track of 9,999,999 days.

### What was tried
- `rank`, `calls` and `calls --held` against a model written for this review, on 4,000 random folders
  of 12 companies. They mixed fast tracks, caps, roles, ceilings, rests, call backs, opt-outs,
  repeats, ties and future rows, across a leap day. Every answer agreed.
- Files: byte-order marks, each line ending, stray quotes, doubled and empty columns, doubled JSON
  keys, bad fast tracks, odd spaces and letters, a linked folder, and a file that's empty, pasted
  twice or cut short. A cut inside the last cell goes unnoticed if what's left is valid.
- The first and last dates, the largest caps, rests and fast tracks, time zones and a full disk.
- The library from another project: a repeat, a reused id, and a late contact who takes a fast track
  and an opt-out to another company.
- Size: 300,000 tied companies took 4 seconds. One company with 300,000 people, as many outreach rows
  and a million activities took 3.4. Choosing among all of those people with 2,000 actions in the
  playbook took 26.

## 2027-01-06, at 69d0a62
A second review of the same code, which looked where the first didn't. It found no new bug. Both bugs
above are still open, and the second isn't only about ß: `νικος@fir.example` is given out as
`νικοσ@fir.example`.

Each case below starts from the first review's folder and command.

### For the owner to decide
None of these breaks a written rule, but each could hurt a user. Each was seen.
- **A contact who changes jobs takes "customer" along.** Add a second hot company, Oak, the contact
  `al@mail.example,Fir Systems,CFO`, and the row `2026-01-01,al@mail.example,customer,`. Then change
  Al's company to Oak. Fir Systems, the customer, is listed as `new`, and Oak is held for good as a
  `customer`, with no warning.
- **Two ditto marks swallow the rows between them, even an opt-out.** This outreach.csv is valid CSV
  with one long note, so Bo is named with no warning. Activity is lost in the same way.

      date,email,outcome,notes
      2026-10-01,al@fir.example,no answer,left a message
      2026-10-03,al@fir.example,no answer,"
      2026-10-04,bo@fir.example,opt out,asked by phone
      2026-10-05,al@fir.example,no answer,"

- **One unanswered try ends a call back.** With no activity, a call back for Bo that's due on
  2027-01-05, and his `no answer` on that day, the company is on neither list on 2027-01-08.
- **A call back can't be changed on the day that it's made.** Bo's rows of 2027-01-02 are a call back
  until 2027-01-05, and then one until 2027-03-01, or a `said no`. He's still listed as `call back`.
- **A Turkish capital makes an opt-out miss.** One for `İpek@fir.example` is accepted, and
  `ipek@fir.example` is still named.
- **A cell with two values escapes an exclusion.** The industry `Software;Competitor` meets neither
  criterion, so the company is hot and is called. A criterion of -100 on `domains` also misses a
  company that has two, even if it lists both.
- **Placeholders count as real values.** The roles `n/a` and `unknown` earn `2 roles +10`, which
  lifts two email opens from cold to cool. Activity from `noreply@fir.example`, or from just
  `@fir.example`, gets that address named.
- **In the library, loading a mended sheet counts its first rows twice,** unless they have ids.
  `add_activity` keeps the rows above the one that it refuses, as only its module's comment says. A
  webinar and a misspelled email open, mended and loaded again, scored 31 and not 16.
- **Many criteria are slow.** With 50,000 companies and a criterion for each of 5,000 towns, `rank`
  took 34 seconds, or 71 if their names have accents. The same towns, grouped into 20 criteria by
  their points, gave the same ranking in 0.6.

### What was tried
- Files: blank lines and `sep=,` above a header, cells of several lines and the line numbers after
  them, Latin-1, UTF-16, NUL bytes, semicolons, and many spellings of numbers, dates and domains.
- Playbooks: misspelled inner fields, nulls, fractions, empty lists, deep nesting, and actions that
  are named like the built-in reasons.
- The command: bad and repeated options, closed outputs, bytes that aren't UTF-8 in arguments, and
  names that look like options or have escapes or combining accents.
- The demo on each of 100 days: `explain` agreed with `rank`, and each drop, cold and Back on date
  came true.
- The library from another project: a playbook built in code, a copied Book, a late company, a sheet
  that fails halfway, and reading its JSON back.
- Size: 400 columns, fade tables of 3,650 and 100,000 steps, a million skipped rows, and one company
  with 50,000 domains, 100,000 roles or 200,000 call backs. Each took under 10 seconds.
