// Which rows of the sheets the command takes, leaves out or refuses.
import server/scenarios { CommandResult, run_command, write_file }
import ../leads/samples { activity_csv }
import ./helpers {
  bo_demo, demo_ranking, explain, first_calls, held, listed, nobody_at_fir, refusal_of, standing,
  with_demo, with_fir, write_activity, write_outreach,
}

const joined_rows: Str =
  "a cell of several lines starts or ends with a comma, so a stray quote may have joined rows"

// Replaces the demo's activity with a webinar for each email and id.
fn write_webinars(rows: [(Str, Str)]) {
  lines = rows.map(((email, id)) => "2027-01-06,{email},webinar,{id}\n")
  write_file("demo/activity.csv", "date,email,action,activity_id\n" + lines.join(""))
}

test "someone with no company stops the run, or on request is listed and skipped" with scenarios {
  with_demo(() => {
    write_file("demo/activity.csv", activity_csv + "2027-01-05,x@mail.example,webinar\n")
    problem = "activity.csv: line 20: \"x@mail.example\" belongs to no company\n"
    expect run_command("rank demo --on 2027-01-06")
      == CommandResult { exit_code: 1, stderr: "lead-bands: {problem}" }
    expect run_command("rank demo --on 2027-01-06 --skip-unmatched")
      == CommandResult { stdout: demo_ranking, stderr: "lead-bands: skipped {problem}" }
  })
}

test "a bad outreach row stops only calls, and an unmatched one may be skipped" with scenarios {
  with_demo(() => {
    bad_until: Str = `a call back needs an "until" that's after its date`
    for (row, problem) in [
      ("2027-01-05,who@nowhere.example,emailed", `the playbook has no outcome "emailed"`),
      ("2027-01-05,ann@acme.example,call back", bad_until),
      ("2027-01-05,ann@acme.example,call back,2027-01-05", bad_until),
      ("2027-01-05,ann@acme.example,spoke,2027-01-09", `only a call back can have an "until"`),
    ] {
      write_outreach([row])
      expect run_command("calls demo --on 2027-01-06 --skip-unmatched")
        == CommandResult { exit_code: 1, stderr: "lead-bands: outreach.csv: line 2: {problem}\n" }
      expect run_command("rank demo --on 2027-01-06") == CommandResult { stdout: demo_ranking }
      expect explain("Acme Freight").exit_code == 0
    }

    write_outreach(["2027-01-05,who@nowhere.example,spoke"])
    unmatched = "outreach.csv: line 2: \"who@nowhere.example\" belongs to no company\n"
    expect run_command("calls demo --on 2027-01-06")
      == CommandResult { exit_code: 1, stderr: "lead-bands: {unmatched}" }
    expect run_command("calls demo --on 2027-01-06 --skip-unmatched")
      == CommandResult { stdout: first_calls, stderr: "lead-bands: skipped {unmatched}" }
  })
}

test "a cleared row has to be as long as its header, except in outreach.csv" with scenarios {
  with_fir(() => {
    write_activity([bo_demo, ",,"])
    expect standing() == "warm 40: demo request +40"
    write_activity([bo_demo, ","])
    expect refusal_of("rank")
      == "activity.csv: a row has a different number of cells than the header, on line 3"

    write_activity([bo_demo])
    write_outreach([",", ",,,,,"])
    expect listed() == ["Fir Systems, warm, 40, bo@fir.example, -, new"]
  })
}

test "an export that's pasted twice counts once, with one warning" with scenarios {
  with_demo(() => {
    var rows = ""
    for at, row in activity_csv.trim().lines()[1..] { rows.add("{row},a{at + 1}\n") }
    write_file("demo/activity.csv", "date,email,action,activity_id\n{rows}")
    expect run_command("rank demo --on 2027-01-06") == CommandResult { stdout: demo_ranking }

    write_file("demo/activity.csv", "date,email,action,activity_id\n{rows}{rows}")
    expect run_command("rank demo --on 2027-01-06") == CommandResult {
      stdout: demo_ranking,
      stderr: "lead-bands: left out 18 repeated activities\n",
    }
  })
}

test "an id's case matters and its outer spaces don't, and a blank one is none" with scenarios {
  with_demo(() => {
    dee: Str = "dee@dunmore.example"
    write_webinars([(dee, "x1"), (dee, " x1 "), (dee, "X1"), (dee, ""), (dee, "")])
    ranked = run_command("rank demo --on 2027-01-06")
    expect ranked.stdout.contains("\nDunmore Systems  hot      60  ")
    expect ranked.stderr == "lead-bands: left out 1 repeated activity\n" and ranked.exit_code == 0
  })
}

test "one id on two activities is refused, unless the first was skipped" with scenarios {
  with_demo(() => {
    write_webinars([("dee@dunmore.example", "x1"), ("who@nowhere.example", "x1")])
    expect run_command("rank demo --on 2027-01-06 --skip-unmatched") == CommandResult {
      exit_code: 1,
      stderr: "lead-bands: activity.csv: line 3: "
        + "the id \"x1\" is used already, with another date, address or action\n",
    }

    write_webinars([("who@nowhere.example", "x1"), ("dee@dunmore.example", "x1")])
    ranked = run_command("rank demo --on 2027-01-06 --skip-unmatched")
    expect ranked.stdout.contains("\nDunmore Systems  cool     15  ") and ranked.exit_code == 0
    expect ranked.stderr
      == "lead-bands: skipped activity.csv: line 2: \"who@nowhere.example\" belongs to no company\n"
  })
}

test "ditto marks that swallow rows are refused, and other long notes are read" with scenarios {
  with_fir(() => {
    write_file(
      "demo/outreach.csv",
      "date,email,outcome,notes\n"
        + "2026-10-03,al@fir.example,no answer,\"\n"
        + "2026-10-04,bo@fir.example,opt out,asked by phone\n"
        + "2026-10-05,al@fir.example,no answer,\"\n",
    )
    expect refusal_of("calls") == "outreach.csv: line 2: {joined_rows}"

    write_file(
      "demo/outreach.csv",
      "date,email,outcome,notes\n"
        + "2026-10-04,bo@fir.example,opt out,\"asked by phone,\nand again by mail\"\n"
        + "2026-10-05,al@fir.example,no answer,\"\"\"\"\n",
    )
    expect held() == [nobody_at_fir]
  })
}

test "ditto marks in a middle column of activity are refused" with scenarios {
  with_fir(() => {
    write_file(
      "demo/activity.csv",
      "date,notes,email,action\n"
        + "2027-01-06,\",bo@fir.example,demo request\n"
        + "2027-01-06,\",al@fir.example,webinar\n",
    )
    expect refusal_of("rank") == "activity.csv: line 2: {joined_rows}"
  })
}
