// What `calls` prints, with and without `--held`.
import server/scenarios { CommandResult, run_command, write_file }
import ../leads/samples { activity_csv, playbook_json }
import ./helpers { demo_ranking, first_calls, held, listed, with_demo, write_outreach }

const new_birch: Text = "Birch Labs, warm, 30, jonas@birch.example, engineering, new"
const new_corner: Text = "Corner Bakery, cool, 25, pat@mail.example, owner, new"
const new_elm: Text = "Elm Analytics, cool, 10, eli@elm.example, engineering, new"

// Returns the demo's playbook with its `outreach` cut off.
fn playbook_without_outreach() -> Text { playbook_json.cut_text(",\n  \"outreach\"").0 + "}" }

test "calls needs outreach.csv, which may have only a header" with scenarios {
  with_demo(() => {
    expect run_command("calls demo --on 2027-01-06") == CommandResult {
      exit_code: 2,
      stderr: "lead-bands: \"demo/outreach.csv\": no such file or folder\n",
    }

    expect run_command("rank demo --on 2027-01-06") == CommandResult { stdout: demo_ranking }
    write_outreach([])
    expect run_command("calls demo --on 2027-01-06") == CommandResult { stdout: first_calls }
    expect run_command("calls demo --held --on 2027-01-06")
      == CommandResult { stdout: "Company  Band  Score  Why  Back on\n" }
    expect run_command("rank demo --held").exit_code == 2
  })
}

test "a call rests its company, and one after the day is left out with a warning" with scenarios {
  with_demo(() => {
    write_outreach([
      "2027-01-05,raj@acme.example,no answer",
      "2027-01-04,jonas@birch.example,no answer",
      "2027-01-04,eli@elm.example,spoke",
      "2027-01-07,pat@mail.example,spoke",
    ])
    warning: Text = "lead-bands: left out 1 outreach row after 2027-01-06\n"
    expect listed() == [new_birch.replace("new", "follow up"), new_corner]
    expect run_command("calls demo --on 2027-01-06").stderr == warning
    expect run_command("calls demo --on 2027-01-06 --held") == CommandResult {
      stdout: """
        Company        Band  Score  Why      Back on
        Acme Freight   hot      80  resting  2027-01-07
        Elm Analytics  cool     10  resting  -

        """,
      stderr: warning,
    }

    expect listed("2027-01-07")[0]
      == "Acme Freight, hot, 80, ann@acme.example, operations, follow up"
    expect run_command("calls demo --on 2027-01-04").stderr
      == "lead-bands: left out 4 activities after 2027-01-04\n"
        + "lead-bands: left out 2 outreach rows after 2027-01-04\n"
  })
}

test "a demo request after every call that rests a company wakes it" with scenarios {
  with_demo(() => {
    var rows: List<Str> = [
      "2026-12-20,ann@acme.example,said no",
      "2027-01-02,pat@mail.example,spoke",
      "2027-01-01,rex@rival.example,spoke",
    ]
    write_outreach(rows)
    resting_corner: Text = "Corner Bakery, cool, 25, resting, 2027-01-16"
    expect listed()
      == ["Acme Freight, hot, 80, ann@acme.example, operations, woken", new_birch, new_elm]
    expect held() == [resting_corner]

    rows.push("2027-01-05,ann@acme.example,no answer")
    write_outreach(rows)
    expect held() == ["Acme Freight, hot, 80, resting, 2027-01-07", resting_corner]

    write_file("demo/activity.csv", activity_csv + "2027-01-06,new@acme.example,demo request\n")
    expect listed() == ["Acme Freight, hot, 80, new@acme.example, -, woken", new_birch, new_elm]
  })
}

test "a call back heads the list from its day, until that person is called again" with scenarios {
  with_demo(() => {
    var rows: List<Str> = [
      "2026-12-01,dee@dunmore.example,call back,2027-01-05",
      "2027-01-04,mei@acme.example,call back,2027-01-11",
      "2027-01-05,raj@acme.example,spoke",
    ]
    write_outreach(rows)
    dunmore: Text = "Dunmore Systems, cold, 0, dee@dunmore.example, executive, call back"
    resting_acme: Text = "Acme Freight, hot, 80, resting, 2027-01-11"
    expect listed() == [dunmore, new_birch, new_corner, new_elm]
    expect held() == [resting_acme]
    expect listed("2027-01-11")[..3] == [
      dunmore,
      "Acme Freight, hot, 67, mei@acme.example, engineering, call back",
      "Birch Labs, cool, 27, newcomer@birchlabs.example, -, new",
    ]

    rows.push("2027-01-06,dee@dunmore.example,no answer")
    write_outreach(rows)
    expect listed() == [new_birch, new_corner, new_elm]
    expect held() == [resting_acme]
  })
}

test "opt-outs and customers are never called, whatever the order or the playbook" with scenarios {
  with_demo(() => {
    rows: List<Str> = [
      "2027-02-01, ANN@acme.example ,Opt Out",
      "2026-12-01,ann@acme.example,call back,2027-01-05",
      "2027-01-03,pat@mail.example,opt out",
      "2027-01-05,eli@elm.example,customer",
      "2027-01-02,eli@elm.example,call back,2027-01-06",
    ]
    for playbook in [copy playbook_json, playbook_without_outreach()] {
      write_file("demo/playbook.json", playbook)
      for order in [rows, rows.reversed().flat_map(row => [row, row])] {
        write_outreach(order)
        expect listed()
          == ["Acme Freight, hot, 80, raj@acme.example, finance, follow up", new_birch]
        expect held()
          == ["Corner Bakery, cool, 25, nobody to call, -", "Elm Analytics, cool, 10, customer, -"]
        expect run_command("calls demo --on 2027-01-06").stderr == ""
      }
    }

    write_outreach(["2027-01-05,ann@acme.example,spoke"])
    expect run_command("calls demo --on 2027-01-06") == CommandResult {
      exit_code: 1,
      stderr: "lead-bands: outreach.csv: line 2: the playbook has no outcome \"spoke\"\n",
    }
  })
}

test "both lists can be printed as JSON" with scenarios {
  with_demo(() => {
    write_outreach([
      "2027-01-01,zed@dunmore.example,call back,2027-01-05",
      "2027-01-01,ann@acme.example,spoke",
      "2027-01-01,jonas@birch.example,no answer",
      "2027-01-01,pat@mail.example,opt out",
      "2027-01-01,eli@elm.example,customer",
    ])
    [acme, birch, corner, dunmore, elm] = [
      "Acme Freight", "Birch Labs", "Corner Bakery", "Dunmore Systems", "Elm Analytics",
    ].map(company => {
      `{"lead":` + run_command("explain demo '{company}' --on 2027-01-06 --json").stdout.trim()
    }) else panic("there are five")

    expect run_command("calls demo --on 2027-01-06 --json").stdout
      == "["
        + dunmore
        + `,"email":"zed@dunmore.example","why":"call back","until":"2027-01-05"},`
        + birch
        + `,"email":"jonas@birch.example","role":"engineering","why":"follow up"}]`
        + "\n"
    expect run_command("calls demo --on 2027-01-06 --json --held").stdout
      == "["
        + acme
        + `,"why":"resting","back_on":"2027-01-15"},`
        + corner
        + `,"why":"nobody to call"},`
        + elm
        + `,"why":"customer"}]`
        + "\n"
  })
}
