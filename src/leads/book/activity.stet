// Takes in what people did.
part of book

// A deed has no role, since that may only be learned later. `action` is a position in the playbook.
type Deed { day: DayNumber, action: Size }
type Activity { address: Address, deed: Deed }

// A repeat has the id, date, address and action of an accepted activity, and counts toward nothing.
pub type Recorded = added | repeat

// Credits an action to the contact's company. Someone who isn't a contact is matched by their
// domain, with no role, until they become one. Activity may be recorded in any order.
// However often one with an `id` is given, it counts once. With a blank id, it counts each time.
pub fn Book.record(
  edit self,
  date: Date,
  email: Str,
  action_name: Str,
  id: Str = "",
) -> ignorable Recorded fails Refusal {
  spec action_at = (old @playbook).find_action(action_name)
  spec owner = if is_bare(spelling_of(email)) { (old self).owner(address_of(email)) } else { none }
  spec earlier = (old @activities_by_id).get(unicode.trim(id))
  spec is_conflict = earlier is some(first)
    and (first.address != address_of(email)
      or first.deed.day != date.day_number()
      or action_at != first.deed.action)

  // Activity is refused only for an unknown action, another activity's id or an address that
  // belongs to no company, in that order. One that isn't bare belongs to none.
  claim succeeds == (action_at is not none and not is_conflict and owner is not none)
  claim (fails :unknown_action(_)) == (action_at is none)
  claim (fails :conflicting_id(_)) == (action_at is not none and is_conflict)
  claim (fails :unmatched(_)) == (action_at is not none and not is_conflict and owner is none)
  claim if fails { identical(self, old self) }

  // If its id was accepted before, it only adds to the count of repeats.
  claim if succeeds { (result == :repeat) == (earlier is not none) }
  claim if succeeds and result == :repeat {
    @repeat_count == old @repeat_count + 1
      and identical(self, Book { ..old self, repeat_count: @repeat_count })
  }

  // Otherwise its own address gains that one deed.
  claim if succeeds and result == :added and action_at is some(action) {
    @repeat_count == old @repeat_count
      and @deeds_of(address_of(email))
        == (old self).deeds_of(address_of(email)) + [Deed { day: date.day_number(), action }]
  }

  claim if succeeds and action_at is some(action) {
    deed = Deed { day: date.day_number(), action }
    kept_id(@activities_by_id, old @activities_by_id, id, Activity {
      address: address_of(email),
      deed,
    })
  }

  // Nothing else changes.
  claim every other: Address {
    other == address_of(email) or @deeds_of(other) == (old self).deeds_of(other)
  }

  claim every other: Text {
    owner == other or @companies.get(other) == (old @companies).get(other)
  }

  claim @has_companies_of(old self)
  claim identical(self, Book {
    ..old self,
    companies: @companies,
    activities_by_id: @activities_by_id,
    repeat_count: @repeat_count,
    other_spellings: @other_spellings,
  })

  checked = @check_activity(date, email, action_name, id) else {
    @repeat_count += 1
    return :repeat
  }

  @keep_deeds(checked.activity.address, [checked.activity.deed])
  put_id_and_spelling(edit @activities_by_id, edit @other_spellings, checked)
  :added
}

internal type ActivityBatch {
  deeds_by_address: Map<Address, List<Deed>> = Map(),
  activities_by_id: Map<Text, Activity> = Map(),
  repeat_count: Size = 0,
  spellings: Spellings = Spellings.new(),
}
  claim every id, activity in @activities_by_id {
    not id.is_empty() and any deed in @deeds_of(activity.address) { deed == activity.deed }
  }

internal fn ActivityBatch.new() -> ActivityBatch { ActivityBatch {} }

spec fn ActivityBatch.deeds_of(self, address: Address) -> [Deed] {
  @deeds_by_address.get(address) else []
}

// Says that the batch's addresses all belong to companies, and that its ids are new to the book.
internal spec fn ActivityBatch.fits(self, book: Book) -> Bool {
  (every address, _ in @deeds_by_address { book.owner(address) is not none })
    and every id, _ in @activities_by_id { not book.activities_by_id.has(id) }
}

internal fn ActivityBatch.add(
  edit self,
  book: Book,
  date: Date,
  email: Str,
  action_name: Str,
  id: Str,
) fails Refusal {
  spec is_repeat =
    book.activities_by_id.has(unicode.trim(id)) or (old @activities_by_id).has(unicode.trim(id))

  claim if (old self).fits(book) { @fits(book) }
  claim if fails { identical(self, old self) }
  claim if succeeds { book.playbook.find_action(action_name) is not none }
  claim if succeeds and is_repeat {
    @repeat_count == old @repeat_count + 1
      and identical(self, ActivityBatch { ..old self, repeat_count: @repeat_count })
  }

  // Otherwise its own address gains that one deed, which its id stands for from now on.
  claim if succeeds and not is_repeat and book.playbook.find_action(action_name) is some(action) {
    deed = Deed { day: date.day_number(), action }
    @repeat_count == old @repeat_count
      and @deeds_of(address_of(email)) == (old self).deeds_of(address_of(email)) + [deed]
      and kept_id(@activities_by_id, old @activities_by_id, id, Activity {
        address: address_of(email),
        deed,
      })
  }

  claim every other: Address {
    other == address_of(email) or @deeds_of(other) == (old self).deeds_of(other)
  }

  checked = book.check_activity(date, email, action_name, id, self) else {
    @repeat_count += 1
    return
  }

  @deeds_by_address.get_or_insert(checked.activity.address, []).push(checked.activity.deed)
  put_id_and_spelling(edit @activities_by_id, edit @spellings, checked)
}

internal fn Book.take_activity(edit self, take batch: ActivityBatch) {
  proved require batch.fits(self)

  claim every address: Address {
    @deeds_of(address) == (old self).deeds_of(address) + (old batch).deeds_of(address)
  }

  claim has_both(@activities_by_id, old @activities_by_id, old batch.activities_by_id)
  claim @repeat_count == old @repeat_count + old batch.repeat_count
  claim @has_companies_of(old self)
  claim identical(self, Book {
    ..old self,
    companies: @companies,
    activities_by_id: @activities_by_id,
    repeat_count: @repeat_count,
    other_spellings: @other_spellings,
  })

  for address, deeds in batch.deeds_by_address {
    invariant every key: Address {
      @deeds_of(key)
        == (old self).deeds_of(key) + if _rest.has(key) { [] } else { batch.deeds_of(key) }
    }

    @keep_deeds(address, deeds)
  }

  put_all(edit @activities_by_id, take batch.activities_by_id)
  @repeat_count += batch.repeat_count
  @other_spellings.add_all(take batch.spellings)
}

// `id` is trimmed, and may be blank.
type CheckedActivity { id: Text, activity: Activity, spelling: Text? }
  claim @spelling is not some(kept) or @activity.address.is_spelled(kept)

// Returns none for a repeat.
fn Book.check_activity(
  self,
  date: Date,
  email: Str,
  action_name: Str,
  id: Str,
  batch: ActivityBatch = ActivityBatch {},  // the rows above it, if it's in a sheet
) -> CheckedActivity? fails Refusal {
  spec action_at = @playbook.find_action(action_name)
  spec earlier =
    batch.activities_by_id.get(unicode.trim(id)) else @activities_by_id.get(unicode.trim(id))
  spec is_same = earlier is some(first)
    and first.address == address_of(email)
    and first.deed.day == date.day_number()
    and action_at == first.deed.action

  // The batch's ids are in use, just as the book's are.
  claim (fails :unknown_action(_)) == (action_at is none)
  claim (fails :conflicting_id(_))
    == (action_at is not none and earlier is not none and not is_same)
  claim (fails :unmatched(_))
    == (action_at is not none
      and (earlier is none or is_same)
      and (not is_bare(spelling_of(email)) or @owner(address_of(email)) is none))
  claim if succeeds { (result is none) == is_same }

  action =
    @action_positions.get(name_key(action_name)) else fail Refusal.unknown_action(action_name)
  given = Email.new(email)
  activity = Activity { address: given.address, deed: Deed { day: date.day_number(), action } }
  id_key = unicode.trim(id)
  known = batch.activities_by_id.get(id_key) else @activities_by_id.get(id_key)
  if known is some(first) and first != activity { fail Refusal.conflicting_id(id_key) }
  if not given.is_bare or @find_owner(activity.address) is none { fail Refusal.unmatched(email) }
  if known is not none { return none }
  spelling = @spelling_to_keep(activity.address, given.spelling)
  CheckedActivity { id: id_key, activity, spelling }
}

fn put_id_and_spelling(
  edit activities_by_id: Map<Text, Activity>,
  edit spellings: Spellings,
  take checked: CheckedActivity,
) {
  CheckedActivity { id, activity, spelling } = take checked
  if take spelling is some(kept) { spellings.add(activity.address, kept) }
  if not id.is_empty() { activities_by_id[id] = activity }
}

// This is the only way that deeds get into a Book, which keeps them with their company.
fn Book.keep_deeds(edit self, address: Address, deeds: [Deed]) {
  proved require @owner(address) is not none

  claim every key: Address {
    @deeds_of(key) == (old self).deeds_of(key) + if key == address { deeds } else { [] }
  }

  claim every key: Text {
    @owner(address) == key or @companies.get(key) == (old @companies).get(key)
  }

  claim @has_companies_of(old self)
  claim identical(self, Book { ..old self, companies: @companies })

  company_key = @find_owner(address) else panic("the address was checked")
  edit company = @companies.get(company_key) else panic("a contact's company is listed")
  company.deeds_by_address.get_or_insert(address, []).extend(deeds)
}

// All that's been recorded for an address.
spec fn Book.deeds_of(self, address: Address) -> [Deed] {
  key = @owner(address) else return []
  company = @companies.get(key) else return []
  company.deeds_by_address.get(address) else []
}

// Says that an id that isn't blank stands for this activity from now on, and no other id changes.
spec fn kept_id(
  now: Map<Text, Activity>,
  before: Map<Text, Activity>,
  id: Str,
  activity: Activity,
) -> Bool {
  key = unicode.trim(id)
  (key.is_empty() or now.get(key) == activity)
    and every other: Text { other == key or now.get(other) == before.get(other) }
}
