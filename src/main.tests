// These tests run the real main on a simulated machine that has the demo's files.
import server/scenarios { CommandResult, read_file, run_command, start_command, write_file }

const playbook_json: Str = embed "../demo/playbook.json"
const companies_csv: Str = embed "../demo/companies.csv"
const contacts_csv: Str = embed "../demo/contacts.csv"
const activity_csv: Str = embed "../demo/activity.csv"

fn with_demo(scene: fn()) {
  files = [
    ("demo/playbook.json", playbook_json),
    ("demo/companies.csv", companies_csv),
    ("demo/contacts.csv", contacts_csv),
    ("demo/activity.csv", activity_csv),
  ]
  scenarios.run(
    main,
    autostart: false,
    files: files.map(((name, text)) => (name, text.bytes)),
    scene,
  )
}

const demo_ranking = """
  Company          Band  Score  Fit  Drops on    Cold on     Strongest reasons
  Acme Freight     hot      80  100  2027-01-12  2027-02-27  demo request +40, pricing page +16, 3 roles +12, others +12
  Birch Labs       warm     30   90  2027-01-11  2027-02-13  webinar +26, pricing page +4
  Corner Bakery    cool     25   25  2027-03-03  2027-03-03  demo request +40, pricing page +24, fit ceiling -39
  Elm Analytics    cool     10   65  2027-01-13  2027-01-13  webinar +6, pricing page +4
  Dunmore Systems  cold      0  100  -           -
  Rival Inc        cold      0    0  -           -           demo request +40, fit ceiling -40

  """

test "rank prints the call list" with scenarios {
  with_demo(() => {
    expect run_command("rank demo --on 2027-01-06") == CommandResult { stdout: demo_ranking }
  })
}

test "activity after the day is left out, with a warning" with scenarios {
  with_demo(() => {
    write_file("demo/activity.csv", activity_csv + "2072-01-05,eli@elm.example,demo request\n")
    expect run_command("rank demo --on 2027-01-06") == CommandResult {
      stdout: demo_ranking,
      stderr: "lead-bands: left out 1 activity after 2027-01-06\n",
    }
  })
}

test "someone with no company stops the run, or on request is listed and skipped" with scenarios {
  with_demo(() => {
    write_file("demo/activity.csv", activity_csv + "2027-01-05,x@mail.example,webinar\n")
    problem = "activity.csv: line 20: \"x@mail.example\" belongs to no company\n"
    expect run_command("rank demo --on 2027-01-06")
      == CommandResult { exit_code: 1, stderr: "lead-bands: {problem}" }
    expect run_command("rank demo --on 2027-01-06 --skip-unmatched")
      == CommandResult { stdout: demo_ranking, stderr: "lead-bands: skipped {problem}" }
  })
}

test "a mistake in a file exits with 1, and a missing file or a bad option with 2" with scenarios {
  with_demo(() => {
    write_file("demo/playbook.json", playbook_json.replace(`"fast": [`, `"quick": [`))
    expect run_command("rank demo --on 2027-01-06") == CommandResult {
      exit_code: 1,
      stderr: "lead-bands: playbook.json: there's no table \"fast\" in fades\n",
    }

    expect run_command("rank nowhere --on 2027-01-06") == CommandResult {
      exit_code: 2,
      stderr: "lead-bands: \"nowhere/playbook.json\": no such file or folder\n",
    }

    expect run_command("rank demo --on 2027-02-30").exit_code == 2
  })
}

test "text from a file can't control the terminal" with scenarios {
  with_demo(() => {
    write_file("demo/companies.csv", companies_csv + "Evil\u{1b}[2J,,Food,1,US\n")
    expect run_command("rank demo --on 2027-01-06").stdout.contains("Evil\u{fffd}[2J")
    write_file("demo/contacts.csv", "email,company,role\nx@y,Odd\u{1b}[2J,\n")
    expect run_command("rank demo --on 2027-01-06").stderr.contains("Odd\u{fffd}[2J")
  })
}

test "a reader that goes away ends the tool with 141" with scenarios {
  with_demo(() => {
    process = start_command("rank demo --on 2027-01-06")
    process.close_output()
    expect process.wait_for_exit(1m) == 141
  })
}

fn explain(company: Str) -> CommandResult {
  run_command("explain demo '{company}' --on 2027-01-06")
}

test "explain shows every part of a score and a fit" with scenarios {
  with_demo(() => {
    expect explain("corner bakery").stdout == """
      Corner Bakery is cool. With no new activity, it goes cold on 2027-03-03.

      Score            25
        demo request  +40  1 counted, last on 2027-01-02
        pricing page  +24  3 counted, 1 over the cap, last on 2027-01-05
        fit ceiling   -39  a score is never above the fit

      Fit         25
        base     +15
        country  +10  US

      """
    acme = explain("Acme Freight").stdout
    expect acme.contains("it drops to warm on 2027-01-12, and goes cold on 2027-02-27.\n")
    expect acme.contains("  3 roles       +12  operations, finance, engineering\n")
    rival = explain("Rival Inc").stdout
    expect rival.starts_with("Rival Inc is cold.\n") and rival.contains("  floor       +40")
  })
}

test "explain refuses a company that isn't listed" with scenarios {
  with_demo(() => {
    expect explain("Acme")
      == CommandResult { exit_code: 1, stderr: "lead-bands: there's no company \"Acme\"\n" }
  })
}

test "both commands can print JSON" with scenarios {
  with_demo(() => {
    one = run_command("explain demo 'Corner Bakery' --on 2027-01-06 --json").stdout
    expect one
      == `{"company":"Corner Bakery","fit":{"points":25,"base":15,"matches":[`
        + `{"attribute":"country","value":"US","points":10}]},`
        + `"assessment":{"band":"cool","score":25,"interest":64,"contributions":[`
        + `{"reason":{"type":"action","name":"demo request","counted":1,"over_cap":0,`
        + `"latest":"2027-01-02"},"points":40},`
        + `{"reason":{"type":"action","name":"pricing page","counted":3,"over_cap":1,`
        + `"latest":"2027-01-05"},"points":24},`
        + `{"reason":{"type":"fit_ceiling"},"points":-39}],`
        + `"decline":{"drops_on":"2027-03-03","drops_to":"cold","cold_on":"2027-03-03"}}}`
        + "\n"

    every_lead = run_command("rank demo --on 2027-01-06 --json").stdout
    expect json.parse(every_lead).root().items().count() == 6 and every_lead.contains(one.trim())
    expect every_lead.contains(`{"type":"roles","names":["operations","finance","engineering"]}`)
  })
}

test "an export that's pasted twice counts once, with one warning" with scenarios {
  with_demo(() => {
    var rows = ""
    for at, row in activity_csv.trim().lines()[1..] { rows.add("{row},a{at + 1}\n") }
    write_file("demo/activity.csv", "date,email,action,activity_id\n{rows}")
    expect run_command("rank demo --on 2027-01-06") == CommandResult { stdout: demo_ranking }

    write_file("demo/activity.csv", "date,email,action,activity_id\n{rows}{rows}")
    expect run_command("rank demo --on 2027-01-06") == CommandResult {
      stdout: demo_ranking,
      stderr: "lead-bands: left out 18 repeated activities\n",
    }
  })
}

// Replaces the demo's activity with a webinar for each email and id.
fn write_webinars(rows: [(Str, Str)]) {
  lines = rows.map(((email, id)) => "2027-01-06,{email},webinar,{id}\n")
  write_file("demo/activity.csv", "date,email,action,activity_id\n" + lines.join(""))
}

test "an id's case matters and its outer spaces don't, and a blank one is none" with scenarios {
  with_demo(() => {
    dee: Str = "dee@dunmore.example"
    write_webinars([(dee, "x1"), (dee, " x1 "), (dee, "X1"), (dee, ""), (dee, "")])
    ranked = run_command("rank demo --on 2027-01-06")
    expect ranked.stdout.contains("\nDunmore Systems  hot      60  ")
    expect ranked.stderr == "lead-bands: left out 1 repeated activity\n" and ranked.exit_code == 0
  })
}

test "one id on two activities is refused, unless the first was skipped" with scenarios {
  with_demo(() => {
    write_webinars([("dee@dunmore.example", "x1"), ("who@nowhere.example", "x1")])
    expect run_command("rank demo --on 2027-01-06 --skip-unmatched") == CommandResult {
      exit_code: 1,
      stderr: "lead-bands: activity.csv: line 3: "
        + "the id \"x1\" is used already, with another date, address or action\n",
    }

    write_webinars([("who@nowhere.example", "x1"), ("dee@dunmore.example", "x1")])
    ranked = run_command("rank demo --on 2027-01-06 --skip-unmatched")
    expect ranked.stdout.contains("\nDunmore Systems  cool     15  ") and ranked.exit_code == 0
    expect ranked.stderr
      == "lead-bands: skipped activity.csv: line 2: \"who@nowhere.example\" belongs to no company\n"
  })
}

test "a company that never goes cold is named, and others can be explained" with scenarios {
  with_demo(() => {
    write_file(
      "demo/playbook.json",
      playbook_json.replace(`90, "percent": 15`, `3652424, "percent": 20`),
    )
    refused = CommandResult {
      exit_code: 1,
      stderr: "lead-bands: the company \"Acme Freight\" wouldn't go cold until after the year 9999\n",
    }

    expect run_command("rank demo --on 2027-01-06") == refused
    expect explain("acme freight") == refused
    expect explain("Birch Labs").stdout.starts_with("Birch Labs is warm.")
  })
}

test "bands whose names can't be told apart are refused" with scenarios {
  with_demo(() => {
    for (name, problem) in [
      ("", "a band needs a name"),
      (" ", "a band needs a name"),
      (" Cold", "two bands have the same name"),
    ] {
      write_file("demo/playbook.json", playbook_json.replace(`"hot"`, "\"{name}\""))
      expect run_command("rank demo --on 2027-01-06") == CommandResult {
        exit_code: 1,
        stderr: "lead-bands: playbook.json: \"bands\": {problem}\n",
      }
    }

    write_file("demo/playbook.json", playbook_json.replace(`"hot"`, `"Hot"`))
    expect run_command("rank demo --on 2027-01-06")
      == CommandResult { stdout: demo_ranking.replace(" hot ", " Hot ") }
  })
}
