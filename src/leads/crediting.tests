// Tries rules 6 to 9 in NOTES.md on generated companies, contacts and activity, added in any order
// and typed in any case, against a model that keeps plain lists and compares no text.
import time { Date }
import ./bands { Band }
import ./book { Book }
import ./fade { Step }
import ./playbook { Action, Playbook, Reward }
import ./profile { Criterion, Profile }
import ./refusal { Refusal }
import ./samples { today }

// Birch's fit is low enough to be reached.
table Firm | fit: Int {
  acme     | 900_000
  birch    | 101
  cedar    | 800_000
}

// Some of these contain others, which isn't a match.
table Domain | text: Str {
  acme       | "acme.example"
  branch     | "eu.acme.example"
  lookalike  | "notacme.example"
}

table Kind | points: Int {
  visit    | 1
  call     | 100
}

// These differ only in case, so they're two ids.
table Id  | text: Str {
  small   | "x1"
  capital | "X1"
}

const role_points = 10_000

type User = ann | bo
type Role = finance | legal
type Spelling = plain | shouted

data Address { user: User, domain: Domain }
data Deed { address: Address, kind: Kind, is_tomorrow: Bool, id: Id? }

type Input = company(Firm, Domain?) | contact(Address, Firm?, Role?) | activity(Deed)

fn Spelling.padded(self, text: Str) -> Text {
  if self == :shouted { " {text} " } else { text }
}

fn Spelling.typed(self, text: Str) -> Text {
  if self == :shouted { @padded(text.upper_ascii()) } else { text }
}

fn Address.email(self) -> Text { "{@user.name}@{@domain.text}" }

fn Deed.date(self) -> Date {
  if @is_tomorrow { Date { ..today, day: 7 } } else { today }
}

fn reward(points: Int) -> Reward {
  Reward { points, fade: [Step { under_days: 9, percent: 100 }] }
}

fn empty_book() -> Book {
  criteria =
    Firm.all.map(firm => Criterion { attribute: "id", one_of: [firm.name], points: firm.fit })
  Book.new(Playbook {
    bands: [Band { name: "cold", min_score: 0 }, Band { name: "hot", min_score: 1 }],
    profile: Profile { criteria },
    actions: Kind.all.map(kind => Action { name: kind.name, reward: reward(kind.points) }),
    extra_roles: reward(role_points),
  })
}

// Returns "ok", "repeat" or the name of the refusal.
fn give(edit book: Book, input: Input, spelling: Spelling) -> Text {
  match input {
    :company(firm, domain) => {
      domains = [domain].filter_map(given => given.map(each => spelling.typed(each.text)))
      book.add_company(spelling.typed(firm.name), [("id", firm.name)], domains)
    }
    :contact(address, firm, role) => book.add_contact(
      spelling.typed(address.email()),
      spelling.typed(firm?.name else ""),
      spelling.typed(role?.name else ""),
    )
    :activity(deed) => {
      recorded = book.record(
        deed.date(),
        spelling.typed(deed.address.email()),
        spelling.typed(deed.kind.name),
        spelling.padded(deed.id?.text else ""),
      )
      if recorded == :repeat { return "repeat" }
    }
  } catch Refusal(refusal) {
    return refusal.name
  }

  "ok"
}

data Listed { firm: Firm, domain: Domain? }
data Member { address: Address, firm: Firm, role: Role? }
data Credit { firm: Firm, role: Role?, deed: Deed }
data Model { listed: List<Listed> = [], members: List<Member> = [], deeds: List<Deed> = [] }

fn Model.owner(self, domain: Domain) -> Firm? {
  @listed.first_where(each => each.domain == domain)?.firm
}

// This goes by the contacts as they are now, and not as they were when the deed was recorded.
fn Model.credit(self, deed: Deed) -> Credit? {
  member = @members.first_where(known => known.address == deed.address)
  firm = member?.firm else try @owner(deed.address.domain)
  Credit { firm, role: member?.role, deed }
}

fn Model.give(edit self, input: Input) -> Text {
  match input {
    :company(firm, domain) => {
      if @listed.any(each => each.firm == firm) { return "repeated_company" }
      if domain is some(given) and @owner(given) is not none { return "shared_domain" }
      @listed.push(Listed { firm, domain })
    }
    :contact(address, named, role) => {
      own = @members.first_where(known => known.address == address)?.firm
      firm = named else own else @owner(address.domain) else return "unmatched"
      if not @listed.any(each => each.firm == firm) { return "unknown_company" }
      member = Member { address, firm, role }
      if @members.any(known => known.address == address and known != member) {
        return "conflicting_contact"
      }

      @members.push(member)
    }
    :activity(deed) => {
      if deed.id is not none and @deeds.any(known => known.id == deed.id) {
        return if @deeds.has(deed) { "repeat" } else { "conflicting_id" }
      }

      if @credit(deed) is none { return "unmatched" }
      @deeds.push(deed)
    }
  }

  "ok"
}

// Returns each company's name, fit, interest and score, from the first to call.
fn Model.standings(self) -> List<(Text, Int, Int, Int)> {
  var rows = List<(Text, Int, Int, Int)>()
  credits = @deeds.filter_map(deed => @credit(deed))
  for Listed { firm, .. } in @listed {
    own = credits.filter(credit => credit.firm == firm and not credit.deed.is_tomorrow)
    roles = Role.all.count(role => own.any(credit => credit.role == role))
    interest = own.sum(credit => credit.deed.kind.points) + max(roles - 1, 0) * role_points
    rows.push((firm.name, firm.fit, interest, min(interest, firm.fit)))
  }

  rows.sorted_by(row => (-row.3, -row.1))
}

fn standings(book: Book) -> List<(Text, Int, Int, Int)> {
  book.rank(today).map(lead => {
    standing = lead.assessment
    (lead.company.lower_ascii(), lead.fit.points, standing.interest, standing.score)
  })
}

test "each activity counts toward its own company, or is refused" (
  inputs: List<(Input, Spelling)>,
) {
  var book = empty_book(), model = Model {}, answers = List<Text>()

  // Two generated inputs are seldom the same, so each is given again.
  for (input, spelling) in inputs + inputs.map(((again, _)) => (again, Spelling.plain)) {
    answer = model.give(input)
    answers.push(answer)
    expect give(edit book, input, spelling) == answer
    expect book.repeat_count == answers.count(each => each == "repeat")
    expect standings(book) == model.standings()
    expect book.count_after(today) == model.deeds.count(deed => deed.is_tomorrow)
  }

  for lead in book.rank(today) { expect book.lead(lead.company, today) == lead }
}

// Each firm has the domain that's at its own position.
fn book_of_firms() -> Book {
  var book = empty_book()
  for firm in Firm.all {
    book.add_company(firm.name, [("id", firm.name)], [Domain.all[Int(firm)].text])
  }

  book
}

test "the leads are the same whenever each contact is added" (inputs: List<(Input, Spelling)>) {
  var book = book_of_firms(), accepted = List<Input>()
  for (input, spelling) in inputs {
    if give(edit book, input, spelling) == "ok" { accepted.push(input) }
  }

  contacts = accepted.filter(input => input is :contact(_, _, _))
  activity = accepted.filter(input => input is :activity(_))
  for order in [contacts + activity, activity + contacts] {
    var reordered = book_of_firms()
    for input in order { expect give(edit reordered, input, :plain) == "ok" }
    for day in [today, Date { ..today, day: 7 }] { expect reordered.rank(day) == book.rank(day) }
  }
}

table Joint | text: Str {
  semicolon | ";"
  comma     | ", "
  space     | " "
  new_line  | "\n"
  word      | " and "
}

test "however many people are in a cell, no company gains from another's" (
  first: Address,
  others: List<(Joint, Address)>,
  as_contact: Bool,
) {
  var book = book_of_firms(), cell = first.email()
  for (joint, address) in others { cell.add("{joint.text}{address.email()}") }
  {
    if as_contact { book.add_contact(cell, "") }
    book.record(today, cell, "call")
  } catch Refusal(refusal) {
    expected: Refusal = if as_contact { :bad_email(cell) } else { :unmatched(cell) }
    expect refusal == expected and not others.is_empty()
    return
  }

  gainer = book.rank(today)[0]
  expect gainer.assessment.score > 0
  for address in [first] + others.map(other => other.1) {
    expect Firm.all[Int(address.domain)].name == gainer.company
  }
}
