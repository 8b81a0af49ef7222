// Takes in what came of the team's calls.
part of book

// Records what came of a call. The outcome is one of the playbook's rests, or else "call back",
// "customer" or "opt out". A call back needs an `until`, and no other outcome has one. Calls may be
// recorded in any order, and count toward the same company as that address's activity.
pub fn Book.record_outreach(edit self, date: Date, email: Str, outcome: Str, until: Date? = none)
    fails Refusal {
  spec key = name_key(outcome)
  spec is_known =
    key == "call back" or key == "customer" or key == "opt out" or (old @rest_days).has(key)
  spec has_right_until = if key == "call back" {
    until is some(due) and due.day_number() > date.day_number()
  } else {
    until is none
  }

  // A row is refused only for its outcome, its `until` or its address. Unmatched is the one refusal
  // that can be skipped, so it's never given for a row that has another mistake.
  spec is_well_formed = is_known and has_right_until and is_bare(spelling_of(email))
  claim succeeds == (is_well_formed and (old self).owner(address_of(email)) is not none)
  claim if fails :unmatched(_) { is_well_formed }
  claim if fails { identical(self, old self) }

  // It's kept as it was given, and nothing else changes.
  claim if succeeds {
    @outreach.last() is some(added)
      and @outreach == old @outreach + [added]
      and added.address == address_of(email)
      and added.day == date.day_number()
      and match added.outcome {
        :rest(days) => @rest_days.get(key) == days
        :call_back(due) => key == "call back" and until?.day_number() == due
        :customer => key == "customer"
        :opt_out => key == "opt out"
      }
      and (added.outcome is :opt_out) == (key == "opt out")
      and (added.outcome is :customer) == (key == "customer")
  }

  claim identical(self, Book { ..old self, outreach: @outreach, other_spellings: @other_spellings })

  checked = @check_outreach(date, email, outcome, until)
  put_outreach(edit @outreach, edit @other_spellings, checked)
}

// No outreach row is refused because of another.
internal type OutreachBatch { rows: List<Row> = [], spellings: Spellings = Spellings.new() }

internal fn OutreachBatch.new() -> OutreachBatch { OutreachBatch {} }

internal fn OutreachBatch.add(
  edit self,
  book: Book,
  date: Date,
  email: Str,
  outcome: Str,
  until: Date?,
) fails Refusal {
  claim if fails { identical(self, old self) }
  claim if succeeds {
    book.check_outreach(date, email, outcome, until) returns added
      and @rows == old @rows + [added.row]
  }

  checked = book.check_outreach(date, email, outcome, until)
  put_outreach(edit @rows, edit @spellings, checked)
}

internal fn Book.take_outreach(edit self, take batch: OutreachBatch) {
  claim @outreach == old @outreach + old batch.rows
  claim identical(self, Book { ..old self, outreach: @outreach, other_spellings: @other_spellings })

  @outreach.append(take batch.rows)
  @other_spellings.add_all(take batch.spellings)
}

type CheckedOutreach { row: Row, spelling: Text? }
  claim @spelling is not some(kept) or @row.address.is_spelled(kept)

fn Book.check_outreach(self, date: Date, email: Str, outcome: Str, until: Date?) -> CheckedOutreach
    fails Refusal {
  known_outcome = @outcome_of(outcome, date, until)
  given = Email.new(email)
  refuse_unless_bare(given)
  row = Row { address: given.address, day: date.day_number(), outcome: known_outcome }
  if @find_owner(row.address) is none { fail Refusal.unmatched(email) }
  spelling = @spelling_to_keep(row.address, given.spelling)
  CheckedOutreach { row, spelling }
}

fn put_outreach(edit rows: List<Row>, edit spellings: Spellings, take checked: CheckedOutreach) {
  CheckedOutreach { row, spelling } = take checked
  if take spelling is some(kept) { spellings.add(row.address, kept) }
  rows.push(row)
}

fn Book.outcome_of(self, name: Str, date: Date, until: Date?) -> Outcome fails Refusal {
  key = name_key(name)
  outcome: Outcome = match BuiltIn.all.first_where(built_in => built_in.key == key) {
    some(:call_back) => {
      due = until else fail Refusal.bad_until
      if due.day_number() <= date.day_number() { fail Refusal.bad_until }
      return :call_back(due.day_number())
    }
    some(:customer) => :customer
    some(:opt_out) => :opt_out
    none => :rest(@rest_days.get(key) else fail Refusal.unknown_outcome(name))
  }

  if until is not none { fail Refusal.stray_until }
  outcome
}
