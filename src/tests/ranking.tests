// What `rank` and `explain` print.
import json
import server/scenarios { CommandResult, run_command, write_file }
import ../leads/samples { activity_csv, playbook_json }
import ./helpers { demo_ranking, explain, with_demo }

test "rank prints every company, in the order to call them" with scenarios {
  with_demo(() => {
    expect run_command("rank demo --on 2027-01-06") == CommandResult { stdout: demo_ranking }
  })
}

test "explain shows every part of a score and a fit" with scenarios {
  with_demo(() => {
    expect explain("corner bakery").stdout == """
      Corner Bakery is cool. With no new activity, it goes cold on 2027-03-03.

      Score            25
        demo request  +40  1 counted, last on 2027-01-02
        pricing page  +24  3 counted, 1 over the cap, last on 2027-01-05
        fit ceiling   -39  a score is never above the fit

      Fit         25
        base     +15
        country  +10  US

      """
    acme = explain("Acme Freight").stdout
    expect acme.contains("it drops to warm on 2027-01-12, and goes cold on 2027-02-27.\n")
    expect acme.contains("  3 roles       +12  operations, finance, engineering\n")
    rival = explain("Rival Inc").stdout
    expect rival.starts_with("Rival Inc is cold.\n") and rival.contains("  floor       +40")
  })
}

test "explain refuses a company that isn't listed" with scenarios {
  with_demo(() => {
    expect explain("Acme")
      == CommandResult { exit_code: 1, stderr: "lead-bands: there's no company \"Acme\"\n" }
  })
}

test "both commands can print JSON" with scenarios {
  with_demo(() => {
    one = run_command("explain demo 'Corner Bakery' --on 2027-01-06 --json").stdout
    expect one
      == `{"company":"Corner Bakery","fit":{"points":25,"base":15,"matches":[`
        + `{"attribute":"country","value":"US","points":10}]},`
        + `"assessment":{"band":"cool","score":25,"interest":64,"contributions":[`
        + `{"reason":{"type":"action","name":"demo request","counted":1,"over_cap":0,`
        + `"latest":"2027-01-02"},"points":40},`
        + `{"reason":{"type":"action","name":"pricing page","counted":3,"over_cap":1,`
        + `"latest":"2027-01-05"},"points":24},`
        + `{"reason":{"type":"fit_ceiling"},"points":-39}],`
        + `"decline":{"drops_on":"2027-03-03","drops_to":"cold","cold_on":"2027-03-03"}}}`
        + "\n"

    every_lead = run_command("rank demo --on 2027-01-06 --json").stdout
    expect json.parse(every_lead).root().items().count() == 6 and every_lead.contains(one.trim())
    expect every_lead.contains(`{"type":"roles","names":["operations","finance","engineering"]}`)
  })
}

test "activity after the day is left out, with a warning" with scenarios {
  with_demo(() => {
    write_file("demo/activity.csv", activity_csv + "2072-01-05,eli@elm.example,demo request\n")
    expect run_command("rank demo --on 2027-01-06") == CommandResult {
      stdout: demo_ranking,
      stderr: "lead-bands: left out 1 activity after 2027-01-06\n",
    }
  })
}

test "a company that never goes cold is named, and others can be explained" with scenarios {
  with_demo(() => {
    write_file(
      "demo/playbook.json",
      playbook_json.replace(`90, "percent": 15`, `3652424, "percent": 20`),
    )
    refused = CommandResult {
      exit_code: 1,
      stderr: "lead-bands: the company \"Acme Freight\" wouldn't go cold until after the year 9999\n",
    }

    expect run_command("rank demo --on 2027-01-06") == refused
    expect explain("acme freight") == refused
    expect explain("Birch Labs").stdout.starts_with("Birch Labs is warm.")
  })
}
