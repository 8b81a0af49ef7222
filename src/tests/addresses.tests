// Which addresses the command accepts, and how it spells whoever it names.
import server/scenarios { CommandResult, run_command }
import ./helpers {
  bo_demo, held, listed, nobody_at_fir, printed_rows, refusal_of, standing, with_fir,
  write_activity, write_companies, write_contacts, write_outreach,
}

const bo_opts_out: Str = "2027-01-06,bo@fir.example,opt out"

fn write_owner(email: Str) { write_contacts(["{email},Fir Systems,Owner"]) }

fn not_bare(email: Str) -> Text { "a single bare address is needed, and \"{email}\" isn't one" }

test "a contact has to be a single bare address" with scenarios {
  with_fir(() => {
    write_outreach([bo_opts_out])
    for email in [
      "Bo Lee <bo@fir.example>",
      "bo@fir.example; bo@home.example",
      "mailto:bo@fir.example",
      "bo@fir.example.",
      "'bo@fir.example'",
      "@fir.example",
      "n/a",
    ] {
      write_owner(email)
      for command in ["rank", "calls"] {
        expect refusal_of(command) == "contacts.csv: line 2: {not_bare(email)}"
      }
    }

    write_owner(" BO@fir.example ")
    expect listed().is_empty() and held() == [nobody_at_fir]
  })
}

test "an opt-out that isn't for a single bare address is never skipped" with scenarios {
  with_fir(() => {
    for email in [
      "mailto:bo@fir.example",
      "Bo <bo@fir.example>",
      "bo@fir.example;",
      "\u{200b}bo@fir.example",
    ] {
      write_outreach(["2027-01-06,{email},opt out"])
      expect refusal_of("calls") == "outreach.csv: line 2: {not_bare(email)}"
      expect standing() == "warm 40: demo request +40"
    }

    write_outreach(["2027-01-06,,opt out"])
    expect refusal_of("calls")
      == "outreach.csv: line 2: a single bare address is needed, and this one is blank"

    write_outreach(["2027-01-06,who@nowhere.example,opt out"])
    command: Str = "calls demo --on 2027-01-06 --skip-unmatched"
    expect printed_rows(command, 4) == ["Fir Systems, warm, 40, bo@fir.example"]
    expect run_command(command).stderr
      == "lead-bands: skipped outreach.csv: line 2: \"who@nowhere.example\" belongs to no company\n"
  })
}

test "activity that isn't by a single bare address is unmatched" with scenarios {
  with_fir(() => {
    write_outreach([bo_opts_out])
    write_activity([bo_demo, "2027-01-06,mailto:bo@fir.example,webinar"])
    problem = "activity.csv: line 3: {not_bare("mailto:bo@fir.example")}\n"
    expect run_command("calls demo --on 2027-01-06")
      == CommandResult { exit_code: 1, stderr: "lead-bands: {problem}" }
    command: Str = "calls demo --on 2027-01-06 --skip-unmatched --held"
    expect printed_rows(command, 5) == [nobody_at_fir]
    expect run_command(command).stderr == "lead-bands: skipped {problem}"

    for (written, named) in [
      ("O'Neil+demo@Fir.example", "o'neil+demo@fir.example"),
      ("ZOË@fir.example", "zoë@fir.example"),
    ] {
      write_activity([bo_demo, "2027-01-06,{written},webinar"])
      expect listed() == ["Fir Systems, warm, 55, {named}, -, new"]
    }
  })
}

test "an address is given as it was written, though ß still matches ss" with scenarios {
  with_fir(() => {
    write_companies(["Fir Systems,weiß.example,Software,200,US"])
    write_owner("Bo@weiß.example")
    write_activity(["2027-01-06,BO@WEISS.example,demo request"])
    expect listed() == ["Fir Systems, warm, 40, bo@weiß.example, owner, new"]
    expect run_command("calls demo --on 2027-01-06 --json").stdout
      .contains(`"email":"bo@weiß.example"`)

    write_outreach(["2027-01-06,bo@weiss.example,opt out"])
    expect listed().is_empty() and held() == [nobody_at_fir]
  })
}

test "someone who isn't a contact is named as their rows have it" with scenarios {
  with_fir(() => {
    write_activity(["2027-01-06,νικος@fir.example,demo request"])
    expect listed() == ["Fir Systems, warm, 40, νικος@fir.example, -, new"]

    write_activity([])
    sharp: Str = "2027-01-01,groß@fir.example,call back,2027-01-05"
    plain: Str = "2027-01-01,GROSS@fir.example,call back,2027-01-05"
    write_outreach([sharp])
    expect listed() == ["Fir Systems, cold, 0, groß@fir.example, -, call back"]
    for rows in [[sharp, plain], [plain, sharp]] {
      write_outreach(rows)
      expect listed() == ["Fir Systems, cold, 0, gross@fir.example, -, call back"]
    }
  })
}

test "a spelling is in lower case, and a contact's comes before any other row's" with scenarios {
  with_fir(() => {
    write_activity(["2027-01-06,ΝΙΚΟΣ@fir.example,demo request"])
    expect listed() == ["Fir Systems, warm, 40, νικος@fir.example, -, new"]

    write_activity(["2027-01-06,groß@fir.example,demo request"])
    write_outreach(["2028-01-01,GROSS@fir.example,spoke"])
    expect listed() == ["Fir Systems, warm, 40, gross@fir.example, -, new"]
    write_contacts(["groß@fir.example,,"])
    expect listed() == ["Fir Systems, warm, 40, groß@fir.example, -, new"]
  })
}
