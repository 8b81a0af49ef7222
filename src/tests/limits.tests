// The answers that could surprise a sales team, which README.md gives under "Limits".
import server/scenarios { run_command, write_file }
import ../leads/samples { fir_row }
import ./helpers {
  bo_demo, explain, held, listed, standing, with_fir, write_activity, write_companies,
  write_contacts, write_outreach,
}

const bo_is_new: Text = "Fir Systems, warm, 40, bo@fir.example, -, new"

test "a contact who's moved to another company takes a customer row along" with scenarios {
  with_fir(() => {
    write_companies([fir_row, "Oak,oak.example,Software,200,US"])
    write_activity([bo_demo, "2027-01-06,cy@oak.example,demo request"])
    write_outreach(["2026-01-01,al@mail.example,customer"])

    write_contacts(["al@mail.example,Fir Systems,"])
    expect held() == ["Fir Systems, warm, 40, customer, -"]
    expect listed() == ["Oak, warm, 40, cy@oak.example, -, new"]

    write_contacts(["al@mail.example,Oak,"])
    expect held() == ["Oak, warm, 40, customer, -"]
    expect listed() == [bo_is_new]
  })
}

test "one unanswered try ends a call back, but a colleague's doesn't" with scenarios {
  with_fir(() => {
    call_back: Str = "2027-01-01,bo@fir.example,call back,2027-01-05"
    due: Text = "Fir Systems, cold, 0, bo@fir.example, -, call back"
    write_activity([])
    write_outreach([call_back])
    expect listed("2027-01-08") == [due]

    write_outreach([call_back, "2027-01-05,bo@fir.example,no answer"])
    expect listed("2027-01-08").is_empty() and held("2027-01-08").is_empty()

    write_outreach([call_back, "2027-01-05,al@fir.example,no answer"])
    expect listed("2027-01-08") == [due]
  })
}

test "a demo request on the day of a call doesn't wake the company" with scenarios {
  with_fir(() => {
    write_outreach(["2027-01-06,al@fir.example,said no"])
    expect listed().is_empty() and held() == ["Fir Systems, warm, 40, resting, -"]
  })
}

test "a customer row with a mistyped later year is only counted" with scenarios {
  with_fir(() => {
    write_outreach(["2072-01-05,bo@fir.example,customer"])
    expect listed() == [bo_is_new]
    expect run_command("calls demo --on 2027-01-06").stderr
      == "lead-bands: left out 1 outreach row after 2027-01-06\n"
  })
}

test "ids under the header Activity ID are ignored, with no warning" with scenarios {
  with_fir(() => {
    rows = "2027-01-06,bo@fir.example,webinar,w1\n".repeat(2)
    write_file("demo/activity.csv", "date,email,action,Activity ID\n{rows}")
    expect standing() == "warm 30: webinar +30"
    expect run_command("rank demo --on 2027-01-06").stderr == ""

    write_file("demo/activity.csv", "date,email,action,ACTIVITY_ID\n{rows}")
    expect standing() == "cool 15: webinar +15"
    expect run_command("rank demo --on 2027-01-06").stderr
      == "lead-bands: left out 1 repeated activity\n"
  })
}

test "a cell with two values meets no criterion, and placeholders are roles" with scenarios {
  with_fir(() => {
    write_companies(["Fir Systems,fir.example,Software;Competitor,200,US"])
    write_contacts(["al@fir.example,Fir Systems,n/a", "bo@fir.example,Fir Systems,unknown"])
    write_activity(["2027-01-06,al@fir.example,email open", "2027-01-06,bo@fir.example,email open"])
    expect standing() == "cool 12: 2 roles +10, email open +2"
    expect explain("Fir Systems").stdout.contains("\nFit           60\n")
  })
}
