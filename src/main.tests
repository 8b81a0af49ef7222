// These tests run the real main on a simulated machine that has the demo's files.
import server/scenarios { CommandResult, read_file, run_command, start_command, write_file }

const playbook_json: Str = embed "../demo/playbook.json"
const companies_csv: Str = embed "../demo/companies.csv"
const contacts_csv: Str = embed "../demo/contacts.csv"
const activity_csv: Str = embed "../demo/activity.csv"

fn with_demo(scene: fn()) {
  files = [
    ("demo/playbook.json", playbook_json),
    ("demo/companies.csv", companies_csv),
    ("demo/contacts.csv", contacts_csv),
    ("demo/activity.csv", activity_csv),
  ]
  scenarios.run(
    main,
    autostart: false,
    files: files.map(((name, text)) => (name, text.bytes)),
    scene,
  )
}

const demo_ranking = """
  Company          Band  Score  Fit  Drops on    Cold on     Strongest reasons
  Acme Freight     hot      80  100  2027-01-12  2027-02-27  demo request +40, pricing page +16, 3 roles +12, others +12
  Birch Labs       warm     30   90  2027-01-11  2027-02-13  webinar +26, pricing page +4
  Corner Bakery    cool     25   25  2027-03-03  2027-03-03  demo request +40, pricing page +24, fit ceiling -39
  Elm Analytics    cool     10   65  2027-01-13  2027-01-13  webinar +6, pricing page +4
  Dunmore Systems  cold      0  100  -           -
  Rival Inc        cold      0    0  -           -           demo request +40, fit ceiling -40

  """

test "rank prints the call list" with scenarios {
  with_demo(() => {
    expect run_command("rank demo --on 2027-01-06") == CommandResult { stdout: demo_ranking }
  })
}

test "activity after the day is left out, with a warning" with scenarios {
  with_demo(() => {
    write_file("demo/activity.csv", activity_csv + "2072-01-05,eli@elm.example,demo request\n")
    expect run_command("rank demo --on 2027-01-06") == CommandResult {
      stdout: demo_ranking,
      stderr: "lead-bands: left out 1 activity after 2027-01-06\n",
    }
  })
}

test "someone with no company stops the run, or on request is listed and skipped" with scenarios {
  with_demo(() => {
    write_file("demo/activity.csv", activity_csv + "2027-01-05,x@mail.example,webinar\n")
    problem = "activity.csv: line 20: \"x@mail.example\" belongs to no company\n"
    expect run_command("rank demo --on 2027-01-06")
      == CommandResult { exit_code: 1, stderr: "lead-bands: {problem}" }
    expect run_command("rank demo --on 2027-01-06 --skip-unmatched")
      == CommandResult { stdout: demo_ranking, stderr: "lead-bands: skipped {problem}" }
  })
}

test "a mistake in a file exits with 1, and a missing file or a bad option with 2" with scenarios {
  with_demo(() => {
    write_file("demo/playbook.json", playbook_json.replace(`"fast": [`, `"quick": [`))
    expect run_command("rank demo --on 2027-01-06") == CommandResult {
      exit_code: 1,
      stderr: "lead-bands: playbook.json: there's no table \"fast\" in fades\n",
    }

    expect run_command("rank nowhere --on 2027-01-06") == CommandResult {
      exit_code: 2,
      stderr: "lead-bands: \"nowhere/playbook.json\": no such file or folder\n",
    }

    expect run_command("rank demo --on 2027-02-30").exit_code == 2
  })
}

test "text from a file can't control the terminal" with scenarios {
  with_demo(() => {
    write_file("demo/companies.csv", companies_csv + "Evil\u{1b}[2J,,Food,1,US\n")
    expect run_command("rank demo --on 2027-01-06").stdout.contains("Evil\u{fffd}[2J")
    write_file("demo/contacts.csv", "email,company,role\nx@y,Odd\u{1b}[2J,\n")
    expect run_command("rank demo --on 2027-01-06").stderr.contains("Odd\u{fffd}[2J")
  })
}

test "a reader that goes away ends the tool with 141" with scenarios {
  with_demo(() => {
    process = start_command("rank demo --on 2027-01-06")
    process.close_output()
    expect process.wait_for_exit(1m) == 141
  })
}

fn explain(company: Str) -> CommandResult {
  run_command("explain demo '{company}' --on 2027-01-06")
}

test "explain shows every part of a score and a fit" with scenarios {
  with_demo(() => {
    expect explain("corner bakery").stdout == """
      Corner Bakery is cool. With no new activity, it goes cold on 2027-03-03.

      Score            25
        demo request  +40  1 counted, last on 2027-01-02
        pricing page  +24  3 counted, 1 over the cap, last on 2027-01-05
        fit ceiling   -39  a score is never above the fit

      Fit         25
        base     +15
        country  +10  US

      """
    acme = explain("Acme Freight").stdout
    expect acme.contains("it drops to warm on 2027-01-12, and goes cold on 2027-02-27.\n")
    expect acme.contains("  3 roles       +12  operations, finance, engineering\n")
    rival = explain("Rival Inc").stdout
    expect rival.starts_with("Rival Inc is cold.\n") and rival.contains("  floor       +40")
  })
}

test "explain refuses a company that isn't listed" with scenarios {
  with_demo(() => {
    expect explain("Acme")
      == CommandResult { exit_code: 1, stderr: "lead-bands: there's no company \"Acme\"\n" }
  })
}

test "both commands can print JSON" with scenarios {
  with_demo(() => {
    one = run_command("explain demo 'Corner Bakery' --on 2027-01-06 --json").stdout
    expect one
      == `{"company":"Corner Bakery","fit":{"points":25,"base":15,"matches":[`
        + `{"attribute":"country","value":"US","points":10}]},`
        + `"assessment":{"band":"cool","score":25,"interest":64,"contributions":[`
        + `{"reason":{"type":"action","name":"demo request","counted":1,"over_cap":0,`
        + `"latest":"2027-01-02"},"points":40},`
        + `{"reason":{"type":"action","name":"pricing page","counted":3,"over_cap":1,`
        + `"latest":"2027-01-05"},"points":24},`
        + `{"reason":{"type":"fit_ceiling"},"points":-39}],`
        + `"decline":{"drops_on":"2027-03-03","drops_to":"cold","cold_on":"2027-03-03"}}}`
        + "\n"

    every_lead = run_command("rank demo --on 2027-01-06 --json").stdout
    expect json.parse(every_lead).root().items().count() == 6 and every_lead.contains(one.trim())
    expect every_lead.contains(`{"type":"roles","names":["operations","finance","engineering"]}`)
  })
}

test "an export that's pasted twice counts once, with one warning" with scenarios {
  with_demo(() => {
    var rows = ""
    for at, row in activity_csv.trim().lines()[1..] { rows.add("{row},a{at + 1}\n") }
    write_file("demo/activity.csv", "date,email,action,activity_id\n{rows}")
    expect run_command("rank demo --on 2027-01-06") == CommandResult { stdout: demo_ranking }

    write_file("demo/activity.csv", "date,email,action,activity_id\n{rows}{rows}")
    expect run_command("rank demo --on 2027-01-06") == CommandResult {
      stdout: demo_ranking,
      stderr: "lead-bands: left out 18 repeated activities\n",
    }
  })
}

// Replaces the demo's activity with a webinar for each email and id.
fn write_webinars(rows: [(Str, Str)]) {
  lines = rows.map(((email, id)) => "2027-01-06,{email},webinar,{id}\n")
  write_file("demo/activity.csv", "date,email,action,activity_id\n" + lines.join(""))
}

test "an id's case matters and its outer spaces don't, and a blank one is none" with scenarios {
  with_demo(() => {
    dee: Str = "dee@dunmore.example"
    write_webinars([(dee, "x1"), (dee, " x1 "), (dee, "X1"), (dee, ""), (dee, "")])
    ranked = run_command("rank demo --on 2027-01-06")
    expect ranked.stdout.contains("\nDunmore Systems  hot      60  ")
    expect ranked.stderr == "lead-bands: left out 1 repeated activity\n" and ranked.exit_code == 0
  })
}

test "one id on two activities is refused, unless the first was skipped" with scenarios {
  with_demo(() => {
    write_webinars([("dee@dunmore.example", "x1"), ("who@nowhere.example", "x1")])
    expect run_command("rank demo --on 2027-01-06 --skip-unmatched") == CommandResult {
      exit_code: 1,
      stderr: "lead-bands: activity.csv: line 3: "
        + "the id \"x1\" is used already, with another date, address or action\n",
    }

    write_webinars([("who@nowhere.example", "x1"), ("dee@dunmore.example", "x1")])
    ranked = run_command("rank demo --on 2027-01-06 --skip-unmatched")
    expect ranked.stdout.contains("\nDunmore Systems  cool     15  ") and ranked.exit_code == 0
    expect ranked.stderr
      == "lead-bands: skipped activity.csv: line 2: \"who@nowhere.example\" belongs to no company\n"
  })
}

test "a company that never goes cold is named, and others can be explained" with scenarios {
  with_demo(() => {
    write_file(
      "demo/playbook.json",
      playbook_json.replace(`90, "percent": 15`, `3652424, "percent": 20`),
    )
    refused = CommandResult {
      exit_code: 1,
      stderr: "lead-bands: the company \"Acme Freight\" wouldn't go cold until after the year 9999\n",
    }

    expect run_command("rank demo --on 2027-01-06") == refused
    expect explain("acme freight") == refused
    expect explain("Birch Labs").stdout.starts_with("Birch Labs is warm.")
  })
}

test "bands whose names can't be told apart are refused" with scenarios {
  with_demo(() => {
    for (name, problem) in [
      ("", "a band needs a name"),
      (" ", "a band needs a name"),
      (" Cold", "two bands have the same name"),
    ] {
      write_file("demo/playbook.json", playbook_json.replace(`"hot"`, "\"{name}\""))
      expect run_command("rank demo --on 2027-01-06") == CommandResult {
        exit_code: 1,
        stderr: "lead-bands: playbook.json: \"bands\": {problem}\n",
      }
    }

    write_file("demo/playbook.json", playbook_json.replace(`"hot"`, `"Hot"`))
    expect run_command("rank demo --on 2027-01-06")
      == CommandResult { stdout: demo_ranking.replace(" hot ", " Hot ") }
  })
}

fn write_outreach(rows: [Str]) {
  write_file("demo/outreach.csv", "date,email,outcome,until\n{rows.join("\n")}\n")
}

const first_calls = """
  Company        Band  Score  Call                 Role         Why  Strongest reasons
  Acme Freight   hot      80  ann@acme.example     operations   new  demo request +40, pricing page +16, 3 roles +12, others +12
  Birch Labs     warm     30  jonas@birch.example  engineering  new  webinar +26, pricing page +4
  Corner Bakery  cool     25  pat@mail.example     owner        new  demo request +40, pricing page +24, fit ceiling -39
  Elm Analytics  cool     10  eli@elm.example      engineering  new  webinar +6, pricing page +4

  """

test "calls needs outreach.csv, which may have only a header" with scenarios {
  with_demo(() => {
    expect run_command("calls demo --on 2027-01-06") == CommandResult {
      exit_code: 2,
      stderr: "lead-bands: \"demo/outreach.csv\": no such file or folder\n",
    }

    expect run_command("rank demo --on 2027-01-06") == CommandResult { stdout: demo_ranking }
    write_outreach([])
    expect run_command("calls demo --on 2027-01-06") == CommandResult { stdout: first_calls }
    expect run_command("calls demo --held --on 2027-01-06")
      == CommandResult { stdout: "Company  Band  Score  Why  Back on\n" }
    expect run_command("rank demo --held").exit_code == 2
  })
}

// Returns a table's rows below its header, with the first `count` cells of each.
fn printed_rows(command: Str, count: Size) -> List<Text> {
  printed = run_command(command)
  expect printed.exit_code == 0
  printed.stdout.trim().lines()[1..].map(line => {
    cells = line.split_text("  ").filter(cell => not cell.is_empty())
    cells[..count].map(cell => cell.trim()).join(", ")
  })
}

fn listed(on: Str = "2027-01-06") -> List<Text> { printed_rows("calls demo --on {on}", 6) }
fn held() -> List<Text> { printed_rows("calls --held demo --on 2027-01-06", 5) }

const new_birch: Text = "Birch Labs, warm, 30, jonas@birch.example, engineering, new"
const new_corner: Text = "Corner Bakery, cool, 25, pat@mail.example, owner, new"
const new_elm: Text = "Elm Analytics, cool, 10, eli@elm.example, engineering, new"

test "a call rests its company, and one after the day is left out with a warning" with scenarios {
  with_demo(() => {
    write_outreach([
      "2027-01-05,raj@acme.example,no answer",
      "2027-01-04,jonas@birch.example,no answer",
      "2027-01-04,eli@elm.example,spoke",
      "2027-01-07,pat@mail.example,spoke",
    ])
    warning: Text = "lead-bands: left out 1 outreach row after 2027-01-06\n"
    expect listed() == [new_birch.replace("new", "follow up"), new_corner]
    expect run_command("calls demo --on 2027-01-06").stderr == warning
    expect run_command("calls demo --on 2027-01-06 --held") == CommandResult {
      stdout: """
        Company        Band  Score  Why      Back on
        Acme Freight   hot      80  resting  2027-01-07
        Elm Analytics  cool     10  resting  -

        """,
      stderr: warning,
    }

    expect listed("2027-01-07")[0]
      == "Acme Freight, hot, 80, ann@acme.example, operations, follow up"
    expect run_command("calls demo --on 2027-01-04").stderr
      == "lead-bands: left out 4 activities after 2027-01-04\n"
        + "lead-bands: left out 2 outreach rows after 2027-01-04\n"
  })
}

test "a demo request after every call that rests a company wakes it" with scenarios {
  with_demo(() => {
    var rows: List<Str> = [
      "2026-12-20,ann@acme.example,said no",
      "2027-01-02,pat@mail.example,spoke",
      "2027-01-01,rex@rival.example,spoke",
    ]
    write_outreach(rows)
    resting_corner: Text = "Corner Bakery, cool, 25, resting, 2027-01-16"
    expect listed()
      == ["Acme Freight, hot, 80, ann@acme.example, operations, woken", new_birch, new_elm]
    expect held() == [resting_corner]

    rows.push("2027-01-05,ann@acme.example,no answer")
    write_outreach(rows)
    expect held() == ["Acme Freight, hot, 80, resting, 2027-01-07", resting_corner]

    write_file("demo/activity.csv", activity_csv + "2027-01-06,new@acme.example,demo request\n")
    expect listed() == ["Acme Freight, hot, 80, new@acme.example, -, woken", new_birch, new_elm]
  })
}

test "a call back heads the list from its day, until that person is called again" with scenarios {
  with_demo(() => {
    var rows: List<Str> = [
      "2026-12-01,dee@dunmore.example,call back,2027-01-05",
      "2027-01-04,mei@acme.example,call back,2027-01-11",
      "2027-01-05,raj@acme.example,spoke",
    ]
    write_outreach(rows)
    dunmore: Text = "Dunmore Systems, cold, 0, dee@dunmore.example, executive, call back"
    resting_acme: Text = "Acme Freight, hot, 80, resting, 2027-01-11"
    expect listed() == [dunmore, new_birch, new_corner, new_elm]
    expect held() == [resting_acme]
    expect listed("2027-01-11")[..3] == [
      dunmore,
      "Acme Freight, hot, 67, mei@acme.example, engineering, call back",
      "Birch Labs, cool, 27, newcomer@birchlabs.example, -, new",
    ]

    rows.push("2027-01-06,dee@dunmore.example,no answer")
    write_outreach(rows)
    expect listed() == [new_birch, new_corner, new_elm]
    expect held() == [resting_acme]
  })
}

// Returns the demo's playbook as it was before it had `outreach`.
fn playbook_without_outreach() -> Text { playbook_json.cut_text(",\n  \"outreach\"").0 + "}" }

test "opt-outs and customers are never called, whatever the order or the playbook" with scenarios {
  with_demo(() => {
    rows: List<Str> = [
      "2027-02-01, ANN@acme.example ,Opt Out",
      "2026-12-01,ann@acme.example,call back,2027-01-05",
      "2027-01-03,pat@mail.example,opt out",
      "2027-01-05,eli@elm.example,customer",
      "2027-01-02,eli@elm.example,call back,2027-01-06",
    ]
    for playbook in [copy playbook_json, playbook_without_outreach()] {
      write_file("demo/playbook.json", playbook)
      for order in [rows, rows.reversed().flat_map(row => [row, row])] {
        write_outreach(order)
        expect listed()
          == ["Acme Freight, hot, 80, raj@acme.example, finance, follow up", new_birch]
        expect held()
          == ["Corner Bakery, cool, 25, nobody to call, -", "Elm Analytics, cool, 10, customer, -"]
        expect run_command("calls demo --on 2027-01-06").stderr == ""
      }
    }

    write_outreach(["2027-01-05,ann@acme.example,spoke"])
    expect run_command("calls demo --on 2027-01-06") == CommandResult {
      exit_code: 1,
      stderr: "lead-bands: outreach.csv: line 2: the playbook has no outcome \"spoke\"\n",
    }
  })
}

test "a bad outreach row stops only calls, and an unmatched one may be skipped" with scenarios {
  with_demo(() => {
    bad_until: Str = `a call back needs an "until" that's after its date`
    for (row, problem) in [
      ("2027-01-05,who@nowhere.example,emailed", `the playbook has no outcome "emailed"`),
      ("2027-01-05,ann@acme.example,call back", bad_until),
      ("2027-01-05,ann@acme.example,call back,2027-01-05", bad_until),
      ("2027-01-05,ann@acme.example,spoke,2027-01-09", `only a call back can have an "until"`),
    ] {
      write_outreach([row])
      expect run_command("calls demo --on 2027-01-06 --skip-unmatched")
        == CommandResult { exit_code: 1, stderr: "lead-bands: outreach.csv: line 2: {problem}\n" }
      expect run_command("rank demo --on 2027-01-06") == CommandResult { stdout: demo_ranking }
      expect explain("Acme Freight").exit_code == 0
    }

    write_outreach(["2027-01-05,who@nowhere.example,spoke"])
    unmatched = "outreach.csv: line 2: \"who@nowhere.example\" belongs to no company\n"
    expect run_command("calls demo --on 2027-01-06")
      == CommandResult { exit_code: 1, stderr: "lead-bands: {unmatched}" }
    expect run_command("calls demo --on 2027-01-06 --skip-unmatched")
      == CommandResult { stdout: first_calls, stderr: "lead-bands: skipped {unmatched}" }
  })
}

test "a mistake in the playbook's outreach stops any run" with scenarios {
  with_demo(() => {
    write_outreach([])
    for (from, to) in [
      (`"spoke": 14`, `"spoke": 0`),
      (`"said no"`, `" "`),
      (`"said no"`, `"Opt Out"`),
      (`"said no"`, `"Spoke"`),
      (`["demo request"]`, `["trial"]`),
    ] {
      write_file("demo/playbook.json", playbook_json.replace(from, to))
      for command in ["calls", "rank"] {
        refused = run_command("{command} demo --on 2027-01-06")
        expect refused.exit_code == 1 and refused.stderr.starts_with("lead-bands: playbook.json: ")
      }
    }
  })
}

test "both lists can be printed as JSON" with scenarios {
  with_demo(() => {
    write_outreach([
      "2027-01-01,zed@dunmore.example,call back,2027-01-05",
      "2027-01-01,ann@acme.example,spoke",
      "2027-01-01,jonas@birch.example,no answer",
      "2027-01-01,pat@mail.example,opt out",
      "2027-01-01,eli@elm.example,customer",
    ])
    [acme, birch, corner, dunmore, elm] = [
      "Acme Freight", "Birch Labs", "Corner Bakery", "Dunmore Systems", "Elm Analytics",
    ].map(company => {
      `{"lead":` + run_command("explain demo '{company}' --on 2027-01-06 --json").stdout.trim()
    }) else panic("there are five")

    expect run_command("calls demo --on 2027-01-06 --json").stdout
      == "["
        + dunmore
        + `,"email":"zed@dunmore.example","why":"call back","until":"2027-01-05"},`
        + birch
        + `,"email":"jonas@birch.example","role":"engineering","why":"follow up"}]`
        + "\n"
    expect run_command("calls demo --on 2027-01-06 --json --held").stdout
      == "["
        + acme
        + `,"why":"resting","back_on":"2027-01-15"},`
        + corner
        + `,"why":"nobody to call"},`
        + elm
        + `,"why":"customer"}]`
        + "\n"
  })
}

const hot_week: Str = `{"band": "hot", "days": 7}`

// Returns the playbook with a fast track on the entry that has this name.
fn with_fast_track(playbook: Str, entry: Str, track: Str) -> Text {
  playbook.replace("\"{entry}\": \{", "\"{entry}\": \{\"fast_track\": {track}, ")
}

fn hot_demo_playbook() -> Text { with_fast_track(playbook_json, "demo request", hot_week) }

// Replaces the demo with one company, at which a demo request is hot for a week.
fn with_fir(scene: fn()) {
  with_demo(() => {
    write_file("demo/playbook.json", hot_demo_playbook())
    write_file(
      "demo/companies.csv",
      "company,domains,industry,employees,country\nFir Systems,fir.example,Software,200,US\n",
    )
    write_file("demo/contacts.csv", "email,company,role\n")
    write_outreach([])
    scene()
  })
}

fn write_activity(rows: [Str]) {
  write_file("demo/activity.csv", "date,email,action\n{rows.join("\n")}\n")
}

const bo_demo: Str = "2027-01-06,bo@fir.example,demo request"
const al_webinar: Str = "2027-01-06,al@fir.example,webinar"
const hot_by_fast_track: Text = "hot 60: demo request +40, fast track +20"

// Returns the band, the score and the reasons that rank prints for its first company.
fn standing(on: Str = "2027-01-06") -> Text {
  ranked = run_command("rank demo --on {on}")
  expect ranked.exit_code == 0
  words = ranked.stdout.lines()[1].words().list()
  "{words[2]} {words[3]}: {words[7..].join(" ")}"
}

test "a demo request is hot for a week, starting on its date" with scenarios {
  with_fir(() => {
    write_activity([bo_demo])
    expect run_command("rank demo --on 2027-01-06").stdout == """
      Company      Band  Score  Fit  Drops on    Cold on     Strongest reasons
      Fir Systems  hot      60  100  2027-01-13  2027-03-07  demo request +40, fast track +20

      """
    expect standing("2027-01-12") == hot_by_fast_track
    expect standing("2027-01-13") == "warm 40: demo request +40"
    expect standing("2027-01-05") == "cold 0: "
  })
}

test "a fast track makes up for what fades, and explain and JSON show it" with scenarios {
  with_fir(() => {
    write_activity([bo_demo, "2027-01-01,al@fir.example,pricing page"])
    expect standing() == "hot 60: demo request +40, fast track +12, pricing page +8"
    expect standing("2027-01-08") == "hot 60: demo request +40, fast track +16, pricing page +4"
    expect explain("Fir Systems").stdout.split_text("\n\n").list()[1] == """
      Score            60
        demo request  +40  1 counted, last on 2027-01-06
        fast track    +12  brings the points up to the start of its band
        pricing page   +8  1 counted, last on 2027-01-01
      """
    expect run_command("rank demo --on 2027-01-06 --json").stdout.contains(
      `"band":"hot","score":60,"interest":60,"contributions":[`
        + `{"reason":{"type":"action","name":"demo request","counted":1,"over_cap":0,`
        + `"latest":"2027-01-06"},"points":40},`
        + `{"reason":{"type":"fast_track"},"points":12},`
        + `{"reason":{"type":"action","name":"pricing page","counted":1,"over_cap":0,`
        + `"latest":"2027-01-01"},"points":8}]`
    )
  })
}

test "a company that has enough points earns no more from a fast track" with scenarios {
  with_fir(() => {
    opens = List<Str>.filled(5, "2027-01-06,al@fir.example,email open")
    write_activity([bo_demo, al_webinar] + opens)
    expect standing() == "hot 60: demo request +40, webinar +15, email open +5"
    write_activity([bo_demo, al_webinar, al_webinar] + opens)
    expect standing() == "hot 75: demo request +40, webinar +30, email open +5"
  })
}

test "each new activity starts a fast track's days afresh" with scenarios {
  with_fir(() => {
    write_activity(["2027-01-02,al@fir.example,demo request", bo_demo])
    expect standing() == hot_by_fast_track and standing("2027-01-12") == hot_by_fast_track
    expect standing("2027-01-13") == "warm 40: demo request +40"
  })
}

test "an action with no points may have a fast track, and the highest counts" with scenarios {
  with_fir(() => {
    write_file(
      "demo/playbook.json",
      with_fast_track(hot_demo_playbook(), "careers page", `{"band": " Warm ", "days": 20}`),
    )
    careers: Str = "2027-01-06,al@fir.example,careers page"
    write_activity([careers])
    for day in ["2027-01-06", "2027-01-25"] { expect standing(day) == "warm 30: fast track +30" }
    expect standing("2027-01-26") == "cold 0: "
    write_activity([careers, al_webinar])
    expect standing() == "warm 30: webinar +15, fast track +15"
    write_activity([careers, bo_demo])
    expect standing() == hot_by_fast_track
  })
}

test "a person's own fast track counts in choosing whom to ring" with scenarios {
  with_fir(() => {
    write_activity([bo_demo, al_webinar, al_webinar, al_webinar])
    expect standing() == "hot 85: webinar +45, demo request +40"
    expect listed() == ["Fir Systems, hot, 85, bo@fir.example, -, new"]
    expect listed("2027-01-13") == ["Fir Systems, hot, 85, al@fir.example, -, new"]
  })
}

test "a mistake in a fast track stops the run" with scenarios {
  with_demo(() => {
    for (entry, track) in [
      ("demo request", `{"band": "boiling", "days": 7}`),
      ("demo request", `{"band": "hot", "days": 0}`),
      ("demo request", `{"band": "hot"}`),
      ("demo request", `{"days": 7}`),
      ("extra_roles", hot_week),
    ] {
      write_file("demo/playbook.json", with_fast_track(playbook_json, entry, track))
      refused = run_command("rank demo --on 2027-01-06")
      expect refused.exit_code == 1 and refused.stderr.starts_with("lead-bands: playbook.json: ")
    }
  })
}

test "a fast track doesn't lift a company past its fit" with scenarios {
  with_fir(() => {
    write_file(
      "demo/companies.csv",
      "company,domains,industry,employees,country\nFir Systems,fir.example,Food,6,US\n",
    )
    write_activity([bo_demo])
    expect standing() == "cool 25: demo request +40, fast track +20, fit ceiling -35"
  })
}

// Fir Systems with the demo's own playbook, at which Bo has asked for a demo.
fn with_warm_fir(scene: fn()) {
  with_fir(() => {
    write_file("demo/playbook.json", playbook_json)
    write_activity([bo_demo])
    scene()
  })
}

fn write_owner(email: Str) {
  write_file("demo/contacts.csv", "email,company,role\n{email},Fir Systems,Owner\n")
}

// Returns the message with which a command is refused, with or without --skip-unmatched.
fn refusal_of(command: Str) -> Text {
  refused = run_command("{command} demo --on 2027-01-06")
  expect refused.exit_code == 1 and refused.stdout == ""
  expect run_command("{command} demo --on 2027-01-06 --skip-unmatched") == refused
  refused.stderr.trim_prefix("lead-bands: ").trim()
}

fn not_bare(email: Str) -> Text { "a single bare address is needed, and \"{email}\" isn't one" }

const bo_opts_out: Str = "2027-01-06,bo@fir.example,opt out"
const nobody_at_fir: Text = "Fir Systems, warm, 40, nobody to call, -"

test "a contact has to be a single bare address" with scenarios {
  with_warm_fir(() => {
    write_outreach([bo_opts_out])
    for email in [
      "Bo Lee <bo@fir.example>",
      "bo@fir.example; bo@home.example",
      "mailto:bo@fir.example",
      "bo@fir.example.",
      "'bo@fir.example'",
      "@fir.example",
      "n/a",
    ] {
      write_owner(email)
      for command in ["rank", "calls"] {
        expect refusal_of(command) == "contacts.csv: line 2: {not_bare(email)}"
      }
    }

    write_owner(" BO@fir.example ")
    expect listed().is_empty() and held() == [nobody_at_fir]
  })
}

test "an opt-out that isn't for a single bare address is never skipped" with scenarios {
  with_warm_fir(() => {
    for email in [
      "mailto:bo@fir.example",
      "Bo <bo@fir.example>",
      "bo@fir.example;",
      "\u{200b}bo@fir.example",
    ] {
      write_outreach(["2027-01-06,{email},opt out"])
      expect refusal_of("calls") == "outreach.csv: line 2: {not_bare(email)}"
      expect standing() == "warm 40: demo request +40"
    }

    write_outreach(["2027-01-06,,opt out"])
    expect refusal_of("calls")
      == "outreach.csv: line 2: a single bare address is needed, and this one is blank"

    write_outreach(["2027-01-06,who@nowhere.example,opt out"])
    command: Str = "calls demo --on 2027-01-06 --skip-unmatched"
    expect printed_rows(command, 4) == ["Fir Systems, warm, 40, bo@fir.example"]
    expect run_command(command).stderr
      == "lead-bands: skipped outreach.csv: line 2: \"who@nowhere.example\" belongs to no company\n"
  })
}

test "activity that isn't by a single bare address is unmatched" with scenarios {
  with_warm_fir(() => {
    write_outreach([bo_opts_out])
    write_activity([bo_demo, "2027-01-06,mailto:bo@fir.example,webinar"])
    problem = "activity.csv: line 3: {not_bare("mailto:bo@fir.example")}\n"
    expect run_command("calls demo --on 2027-01-06")
      == CommandResult { exit_code: 1, stderr: "lead-bands: {problem}" }
    command: Str = "calls demo --on 2027-01-06 --skip-unmatched --held"
    expect printed_rows(command, 5) == [nobody_at_fir]
    expect run_command(command).stderr == "lead-bands: skipped {problem}"

    for (written, named) in [
      ("O'Neil+demo@Fir.example", "o'neil+demo@fir.example"),
      ("ZOË@fir.example", "zoë@fir.example"),
    ] {
      write_activity([bo_demo, "2027-01-06,{written},webinar"])
      expect listed() == ["Fir Systems, warm, 55, {named}, -, new"]
    }
  })
}

const joined_rows: Str =
  "a cell of several lines starts or ends with a comma, so a stray quote may have joined rows"

test "ditto marks that swallow rows are refused, and other long notes are read" with scenarios {
  with_warm_fir(() => {
    write_file(
      "demo/outreach.csv",
      "date,email,outcome,notes\n"
        + "2026-10-03,al@fir.example,no answer,\"\n"
        + "2026-10-04,bo@fir.example,opt out,asked by phone\n"
        + "2026-10-05,al@fir.example,no answer,\"\n",
    )
    expect refusal_of("calls") == "outreach.csv: line 2: {joined_rows}"

    write_file(
      "demo/outreach.csv",
      "date,email,outcome,notes\n"
        + "2026-10-04,bo@fir.example,opt out,\"asked by phone,\nand again by mail\"\n"
        + "2026-10-05,al@fir.example,no answer,\"\"\"\"\n",
    )
    expect held() == [nobody_at_fir]
  })
}

test "ditto marks in a middle column of activity are refused" with scenarios {
  with_warm_fir(() => {
    write_file(
      "demo/activity.csv",
      "date,notes,email,action\n"
        + "2027-01-06,\",bo@fir.example,demo request\n"
        + "2027-01-06,\",al@fir.example,webinar\n",
    )
    expect refusal_of("rank") == "activity.csv: line 2: {joined_rows}"
  })
}

test "an address is given as it was written, though ß still matches ss" with scenarios {
  with_warm_fir(() => {
    write_file(
      "demo/companies.csv",
      "company,domains,industry,employees,country\nFir Systems,weiß.example,Software,200,US\n",
    )
    write_owner("Bo@weiß.example")
    write_activity(["2027-01-06,BO@WEISS.example,demo request"])
    expect listed() == ["Fir Systems, warm, 40, bo@weiß.example, owner, new"]
    expect run_command("calls demo --on 2027-01-06 --json").stdout
      .contains(`"email":"bo@weiß.example"`)

    write_outreach(["2027-01-06,bo@weiss.example,opt out"])
    expect listed().is_empty() and held() == [nobody_at_fir]
  })
}

test "someone who isn't a contact is named as their rows have it" with scenarios {
  with_warm_fir(() => {
    write_activity(["2027-01-06,νικος@fir.example,demo request"])
    expect listed() == ["Fir Systems, warm, 40, νικος@fir.example, -, new"]

    write_activity([])
    sharp: Str = "2027-01-01,groß@fir.example,call back,2027-01-05"
    plain: Str = "2027-01-01,GROSS@fir.example,call back,2027-01-05"
    write_outreach([sharp])
    expect listed() == ["Fir Systems, cold, 0, groß@fir.example, -, call back"]
    for rows in [[sharp, plain], [plain, sharp]] {
      write_outreach(rows)
      expect listed() == ["Fir Systems, cold, 0, gross@fir.example, -, call back"]
    }
  })
}

test "a playbook with a blank action name is refused" with scenarios {
  with_warm_fir(() => {
    write_activity([bo_demo, "2027-01-06,bo@fir.example,"])
    for name in [`""`, `" "`] {
      write_file("demo/playbook.json", playbook_json.replace(`"webinar"`, name))
      for command in ["rank", "calls"] {
        expect refusal_of(command) == "playbook.json: an action needs a name"
      }
    }
  })
}
