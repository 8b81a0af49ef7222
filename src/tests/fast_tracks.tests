// What a fast track does to all that the command prints.
import server/scenarios { run_command, write_file }
import ../leads/samples { playbook_json }
import ./helpers {
  bo_demo, explain, listed, standing, with_demo, with_fir, write_activity, write_companies,
}

const hot_week: Str = `{"band": "hot", "days": 7}`
const al_webinar: Str = "2027-01-06,al@fir.example,webinar"
const hot_by_fast_track: Text = "hot 60: demo request +40, fast track +20"

// Returns the playbook with a fast track on the entry that has this name.
fn with_fast_track(playbook: Str, entry: Str, track: Str) -> Text {
  playbook.replace("\"{entry}\": \{", "\"{entry}\": \{\"fast_track\": {track}, ")
}

fn hot_demo_playbook() -> Text { with_fast_track(playbook_json, "demo request", hot_week) }

// Fir Systems, with a playbook in which a demo request is hot for a week.
fn with_tracked_fir(scene: fn()) {
  with_fir(() => {
    write_file("demo/playbook.json", hot_demo_playbook())
    scene()
  })
}

test "a demo request is hot for a week, starting on its date" with scenarios {
  with_tracked_fir(() => {
    write_activity([bo_demo])
    expect run_command("rank demo --on 2027-01-06").stdout == """
      Company      Band  Score  Fit  Drops on    Cold on     Strongest reasons
      Fir Systems  hot      60  100  2027-01-13  2027-03-07  demo request +40, fast track +20

      """
    expect standing("2027-01-12") == hot_by_fast_track
    expect standing("2027-01-13") == "warm 40: demo request +40"
    expect standing("2027-01-05") == "cold 0: "
  })
}

test "a fast track makes up for what fades, and explain and JSON show it" with scenarios {
  with_tracked_fir(() => {
    write_activity([bo_demo, "2027-01-01,al@fir.example,pricing page"])
    expect standing() == "hot 60: demo request +40, fast track +12, pricing page +8"
    expect standing("2027-01-08") == "hot 60: demo request +40, fast track +16, pricing page +4"
    expect explain("Fir Systems").stdout.split_text("\n\n").list()[1] == """
      Score            60
        demo request  +40  1 counted, last on 2027-01-06
        fast track    +12  brings the points up to the start of its band
        pricing page   +8  1 counted, last on 2027-01-01
      """
    expect run_command("rank demo --on 2027-01-06 --json").stdout.contains(
      `"band":"hot","score":60,"interest":60,"contributions":[`
        + `{"reason":{"type":"action","name":"demo request","counted":1,"over_cap":0,`
        + `"latest":"2027-01-06"},"points":40},`
        + `{"reason":{"type":"fast_track"},"points":12},`
        + `{"reason":{"type":"action","name":"pricing page","counted":1,"over_cap":0,`
        + `"latest":"2027-01-01"},"points":8}]`
    )
  })
}

test "a company that has enough points earns no more from a fast track" with scenarios {
  with_tracked_fir(() => {
    opens = List<Str>.filled(5, "2027-01-06,al@fir.example,email open")
    write_activity([bo_demo, al_webinar] + opens)
    expect standing() == "hot 60: demo request +40, webinar +15, email open +5"
    write_activity([bo_demo, al_webinar, al_webinar] + opens)
    expect standing() == "hot 75: demo request +40, webinar +30, email open +5"
  })
}

test "each new activity starts a fast track's days afresh" with scenarios {
  with_tracked_fir(() => {
    write_activity(["2027-01-02,al@fir.example,demo request", bo_demo])
    expect standing() == hot_by_fast_track and standing("2027-01-12") == hot_by_fast_track
    expect standing("2027-01-13") == "warm 40: demo request +40"
  })
}

test "an action with no points may have a fast track, and the highest counts" with scenarios {
  with_tracked_fir(() => {
    write_file(
      "demo/playbook.json",
      with_fast_track(hot_demo_playbook(), "careers page", `{"band": " Warm ", "days": 20}`),
    )
    careers: Str = "2027-01-06,al@fir.example,careers page"
    write_activity([careers])
    for day in ["2027-01-06", "2027-01-25"] { expect standing(day) == "warm 30: fast track +30" }
    expect standing("2027-01-26") == "cold 0: "
    write_activity([careers, al_webinar])
    expect standing() == "warm 30: webinar +15, fast track +15"
    write_activity([careers, bo_demo])
    expect standing() == hot_by_fast_track
  })
}

test "a fast track doesn't lift a company past its fit" with scenarios {
  with_tracked_fir(() => {
    write_companies(["Fir Systems,fir.example,Food,6,US"])
    write_activity([bo_demo])
    expect standing() == "cool 25: demo request +40, fast track +20, fit ceiling -35"
  })
}

test "a person's own fast track counts in choosing whom to ring" with scenarios {
  with_tracked_fir(() => {
    write_activity([bo_demo, al_webinar, al_webinar, al_webinar])
    expect standing() == "hot 85: webinar +45, demo request +40"
    expect listed() == ["Fir Systems, hot, 85, bo@fir.example, -, new"]
    expect listed("2027-01-13") == ["Fir Systems, hot, 85, al@fir.example, -, new"]
  })
}

test "two people on the same fast track tie, and the first address is named" with scenarios {
  with_fir(() => {
    write_activity([
      bo_demo,
      "2027-01-06,bo@fir.example,webinar",
      "2027-01-01,al@fir.example,demo request",
    ])
    expect listed() == ["Fir Systems, warm, 55, bo@fir.example, -, new"]
    write_file("demo/playbook.json", hot_demo_playbook())
    expect listed() == ["Fir Systems, hot, 60, al@fir.example, -, new"]
  })
}

test "a mistake in a fast track stops the run" with scenarios {
  with_demo(() => {
    for (entry, track) in [
      ("demo request", `{"band": "boiling", "days": 7}`),
      ("demo request", `{"band": "hot", "days": 0}`),
      ("demo request", `{"band": "hot"}`),
      ("demo request", `{"days": 7}`),
      ("extra_roles", hot_week),
    ] {
      write_file("demo/playbook.json", with_fast_track(playbook_json, entry, track))
      refused = run_command("rank demo --on 2027-01-06")
      expect refused.exit_code == 1 and refused.stderr.starts_with("lead-bands: playbook.json: ")
    }
  })
}
