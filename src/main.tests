// The command's exit codes, and what it does with its output. Its other tests are in tests/.
import server/scenarios { CommandResult, run_command, start_command, write_file }
import ./leads/samples { companies_csv, playbook_json }
import ./tests/helpers { with_demo }

test "a mistake in a file exits with 1, and a missing file or a bad option with 2" with scenarios {
  with_demo(() => {
    write_file("demo/playbook.json", playbook_json.replace(`"fast": [`, `"quick": [`))
    expect run_command("rank demo --on 2027-01-06") == CommandResult {
      exit_code: 1,
      stderr: "lead-bands: playbook.json: there's no table \"fast\" in fades\n",
    }

    expect run_command("rank nowhere --on 2027-01-06") == CommandResult {
      exit_code: 2,
      stderr: "lead-bands: \"nowhere/playbook.json\": no such file or folder\n",
    }

    expect run_command("rank demo --on 2027-02-30").exit_code == 2
  })
}

test "text from a file can't control the terminal" with scenarios {
  with_demo(() => {
    write_file("demo/companies.csv", companies_csv + "Evil\u{1b}[2J,,Food,1,US\n")
    expect run_command("rank demo --on 2027-01-06").stdout.contains("Evil\u{fffd}[2J")
    write_file("demo/contacts.csv", "email,company,role\nx@y,Odd\u{1b}[2J,\n")
    expect run_command("rank demo --on 2027-01-06").stderr.contains("Odd\u{fffd}[2J")
  })
}

test "a reader that goes away ends the tool with 141" with scenarios {
  with_demo(() => {
    process = start_command("rank demo --on 2027-01-06")
    process.close_output()
    expect process.wait_for_exit(1m) == 141
  })
}
