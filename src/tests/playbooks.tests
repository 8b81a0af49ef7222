// Mistakes in playbook.json. Those in a fast track are in fast_tracks.tests.
import server/scenarios { CommandResult, run_command, write_file }
import ../leads/samples { playbook_json }
import ./helpers {
  bo_demo, demo_ranking, refusal_of, with_demo, with_fir, write_activity, write_outreach,
}

test "bands whose names can't be told apart are refused" with scenarios {
  with_demo(() => {
    for (name, problem) in [
      ("", "a band needs a name"),
      (" ", "a band needs a name"),
      (" Cold", "two bands have the same name"),
    ] {
      write_file("demo/playbook.json", playbook_json.replace(`"hot"`, "\"{name}\""))
      expect run_command("rank demo --on 2027-01-06") == CommandResult {
        exit_code: 1,
        stderr: "lead-bands: playbook.json: \"bands\": {problem}\n",
      }
    }

    write_file("demo/playbook.json", playbook_json.replace(`"hot"`, `"Hot"`))
    expect run_command("rank demo --on 2027-01-06")
      == CommandResult { stdout: demo_ranking.replace(" hot ", " Hot ") }
  })
}

test "a playbook with a blank action name is refused" with scenarios {
  with_fir(() => {
    write_activity([bo_demo, "2027-01-06,bo@fir.example,"])
    for name in [`""`, `" "`] {
      write_file("demo/playbook.json", playbook_json.replace(`"webinar"`, name))
      for command in ["rank", "calls"] {
        expect refusal_of(command) == "playbook.json: an action needs a name"
      }
    }
  })
}

test "a mistake in the playbook's outreach stops any run" with scenarios {
  with_demo(() => {
    write_outreach([])
    for (from, to) in [
      (`"spoke": 14`, `"spoke": 0`),
      (`"said no"`, `" "`),
      (`"said no"`, `"Opt Out"`),
      (`"said no"`, `"Spoke"`),
      (`["demo request"]`, `["trial"]`),
    ] {
      write_file("demo/playbook.json", playbook_json.replace(from, to))
      for command in ["calls", "rank"] {
        refused = run_command("{command} demo --on 2027-01-06")
        expect refused.exit_code == 1 and refused.stderr.starts_with("lead-bands: playbook.json: ")
      }
    }
  })
}
