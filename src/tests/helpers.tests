// What the command's tests share. They run the real main on a simulated machine.
import server/scenarios { CommandResult, run_command, write_file }
import ../leads/samples {
  activity_csv, companies_csv, companies_sheet, contacts_csv, fir_row, playbook_json,
}
import ../main

pub fn with_demo(scene: fn()) {
  files = [
    ("demo/playbook.json", playbook_json),
    ("demo/companies.csv", companies_csv),
    ("demo/contacts.csv", contacts_csv),
    ("demo/activity.csv", activity_csv),
  ]
  scenarios.run(
    main.main,
    autostart: false,
    files: files.map(((name, text)) => (name, text.bytes)),
    scene,
  )
}

// Replaces the demo's rows with one company, at which Bo has asked for a demo. That makes it warm,
// with 40 points.
pub fn with_fir(scene: fn()) {
  with_demo(() => {
    write_companies([fir_row])
    write_contacts([])
    write_activity([bo_demo])
    write_outreach([])
    scene()
  })
}

pub const bo_demo: Str = "2027-01-06,bo@fir.example,demo request"

// Each of these replaces one sheet's rows.

pub fn write_companies(rows: [Str]) { write_file("demo/companies.csv", companies_sheet(rows)) }

pub fn write_contacts(rows: [Str]) {
  write_file("demo/contacts.csv", "email,company,role\n{rows.join("\n")}\n")
}

pub fn write_activity(rows: [Str]) {
  write_file("demo/activity.csv", "date,email,action\n{rows.join("\n")}\n")
}

pub fn write_outreach(rows: [Str]) {
  write_file("demo/outreach.csv", "date,email,outcome,until\n{rows.join("\n")}\n")
}

// Each of these runs a command, and reads what it prints.

pub fn explain(company: Str) -> CommandResult {
  run_command("explain demo '{company}' --on 2027-01-06")
}

// Returns the band, the score and the reasons that rank prints for its first company.
pub fn standing(on: Str = "2027-01-06") -> Text {
  ranked = run_command("rank demo --on {on}")
  expect ranked.exit_code == 0
  words = ranked.stdout.lines()[1].words().list()
  "{words[2]} {words[3]}: {words[7..].join(" ")}"
}

// Returns a table's rows below its header, with the first `count` cells of each.
pub fn printed_rows(command: Str, count: Size) -> List<Text> {
  printed = run_command(command)
  expect printed.exit_code == 0
  printed.stdout.trim().lines()[1..].map(line => {
    cells = line.split_text("  ").filter(cell => not cell.is_empty())
    cells[..count].map(cell => cell.trim()).join(", ")
  })
}

pub fn listed(on: Str = "2027-01-06") -> List<Text> { printed_rows("calls demo --on {on}", 6) }
pub fn held(on: Str = "2027-01-06") -> List<Text> { printed_rows("calls --held demo --on {on}", 5) }

// Returns the message with which a command is refused, with or without --skip-unmatched.
pub fn refusal_of(command: Str) -> Text {
  refused = run_command("{command} demo --on 2027-01-06")
  expect refused.exit_code == 1 and refused.stdout == ""
  expect run_command("{command} demo --on 2027-01-06 --skip-unmatched") == refused
  refused.stderr.trim_prefix("lead-bands: ").trim()
}

// What the command prints for the demo, and for Fir Systems once Bo has opted out.

pub const demo_ranking = """
  Company          Band  Score  Fit  Drops on    Cold on     Strongest reasons
  Acme Freight     hot      80  100  2027-01-12  2027-02-27  demo request +40, pricing page +16, 3 roles +12, others +12
  Birch Labs       warm     30   90  2027-01-11  2027-02-13  webinar +26, pricing page +4
  Corner Bakery    cool     25   25  2027-03-03  2027-03-03  demo request +40, pricing page +24, fit ceiling -39
  Elm Analytics    cool     10   65  2027-01-13  2027-01-13  webinar +6, pricing page +4
  Dunmore Systems  cold      0  100  -           -
  Rival Inc        cold      0    0  -           -           demo request +40, fit ceiling -40

  """

pub const first_calls = """
  Company        Band  Score  Call                 Role         Why  Strongest reasons
  Acme Freight   hot      80  ann@acme.example     operations   new  demo request +40, pricing page +16, 3 roles +12, others +12
  Birch Labs     warm     30  jonas@birch.example  engineering  new  webinar +26, pricing page +4
  Corner Bakery  cool     25  pat@mail.example     owner        new  demo request +40, pricing page +24, fit ceiling -39
  Elm Analytics  cool     10  eli@elm.example      engineering  new  webinar +6, pricing page +4

  """

pub const nobody_at_fir: Text = "Fir Systems, warm, 40, nobody to call, -"
