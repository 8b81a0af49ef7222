# Reviews

## 2027-01-06, at bea0822
Two bugs, both in whom `calls` names. None in scores, bands, dates or fast tracks.

Each case below runs `calls FOLDER --on 2027-01-06`. Unless it says otherwise, the folder has:
- The demo's playbook, with `"fast_track": {"band": "hot", "days": 7}` on `demo request`.
- One company, `Fir Systems,fir.example,Software,200,US`.
- One activity, `2027-01-06,bo@fir.example,demo request`, and no contacts or outreach.

### Bugs
1. **Someone who has opted out is named, if their contact's cell holds more than the bare address.**
   - Input: the contact `bo@fir.example; bo@home.example,Fir Systems,Owner`, and the outreach row
     `2027-01-06,bo@fir.example,opt out,`.
   - Right answer: Bo isn't named, or the contact is refused. The opt-out was accepted, and rule 10
     in NOTES.md says that someone who has opted out is never named. NOTES.md says that such a cell
     isn't split, but makes no exception to that rule.
   - What it did: it lists Fir Systems as `new`, and says to call `bo@fir.example; bo@home.example`.
     It exits with 0 and gives no warning. The contact `Bo Lee <bo@fir.example>` is named in the same
     way. With the bare address as the contact, the company is rightly held as `nobody to call`.
2. **An address with ß is given out as a different address.**
   - Input: the company's domain is `weiß.example`, the contact is `bo@weiß.example,,Außendienst`,
     and the demo request is from that address.
   - Right answer: `bo@weiß.example`. NOTES.md lets ß match ss, but doesn't say that an address is
     respelled, and `Call` promises only lower case. The two domains can have different owners, so a
     program that mails the answer could reach a stranger. Nor would it find Bo in contacts.csv.
   - What it did: `--json` gives `"email":"bo@weiss.example","role":"aussendienst"`, with no warning.
     That address is in none of the files. The table and `Book.calls` respell addresses too.

### For the owner to decide
These follow README.md and NOTES.md, but could hurt a user. Each was seen.
- **An opt-out can miss its person.** One for `mailto:bo@fir.example` is accepted as someone else at
  that domain, and Bo is named with no warning. So is one with a name or a zero-width space before
  the address. With `--skip-unmatched`, one for `Bo <bo@fir.example>` is skipped with a warning, and
  Bo is named. In the library, one that's refused before its contact is added is forgotten.
- **A demo request may get no call.** With `2027-01-06,al@fir.example,said no,`, on the day of Bo's
  request, the company is hot but `resting`, and Back on is `-`: it goes cold before the rest ends.
  And with an empty `wake_on`, a `spoke` on the day before holds it for the whole hot week.
- **A demo request may not be hot.** With `Food,6` in place of `Software,200`, the fit is 25, and the
  company is cool: `demo request +40, fast track +20, fit ceiling -35`.
- **Fast tracks make people tie.** If Bo also attends a webinar, and Al asked for a demo on
  2027-01-01, Al is named for having the first address, though Bo earned 55 to Al's 40.
- **A colleague's call never lapses a call back.** One for Al that fell due on 2025-02-01 is still
  listed on the day after Bo said no.
- **A contact's address can be any text.** The contact `n/a,Fir Systems,Owner` is named once Bo opts
  out, so the company isn't held as `nobody to call`.
- **A customer with a mistyped year is called.** A `customer` row dated 2072 leaves the company on
  the list as `new`. The warning counts the row, but doesn't say which it is.
- **Rows count twice with no warning** if they're pasted twice and the id column is headed
  `Activity ID`, since that column is ignored.
- **One endless forecast stops the whole ranking,** as with a fast track of 9,999,999 days.

### What was tried
- `rank`, `calls` and `calls --held` against a model written for this review, on 4,000 random folders
  of 12 companies. They mixed fast tracks, caps, roles, ceilings, rests, call backs, opt-outs,
  repeats, ties and future rows, across a leap day. Every answer agreed.
- Files: byte-order marks, each line ending, stray quotes, doubled and empty columns, doubled JSON
  keys, bad fast tracks, odd spaces and letters, a linked folder, and a file that's empty, pasted
  twice or cut short. A cut inside the last cell goes unnoticed if what's left is valid.
- The first and last dates, the largest caps, rests and fast tracks, time zones and a full disk.
- The library from another project: a repeat, a reused id, and a late contact who takes a fast track
  and an opt-out to another company.
- Size: 300,000 tied companies took 4 seconds. One company with 300,000 people, as many outreach rows
  and a million activities took 3.4. Choosing among all of those people with 2,000 actions in the
  playbook took 26.
