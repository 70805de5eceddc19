// The report of vendors who have lost most often.
import server/db { Schema }
import server/scenarios
import ../database
import ./calls {
  close_entries, enter, id_of, issue_permit, open_week, report, run_draw, unlucky, week_b,
}
import ./harness { steps_before_releases, with_server }
import ./markets { open_market, release, trader, with_drawn_week }

with harness

test "the report ranks vendors with valid permits by the draws that they lost" {
  with_server(() => {
    clerk = open_market()
    vendors = ["Ann", "Bo", "Cy", "Di", "Ed"].map(name => trader(clerk, name, ["{name}'s pie"]))

    // Pitch 3 is off offer, so whoever asks for it loses. A 0 is a week that they don't enter.
    _ = clerk.patch("/pitches/3", `{"is_offered":false}`)
    choices = [
      ("2027-03-08", [3, 3, 3, 1, 3]),
      ("2027-03-15", [1, 3, 3, 0, 0]),
      ("2027-03-22", [0, 0, 3, 0, 0]),
    ]
    for (monday, wanted) in choices {
      _ = open_week(clerk, "/weeks/{monday}")
      for at, pitch in wanted {
        if pitch != 0 {
          expect enter(vendors[at], [pitch], "/weeks/{monday}").status() == 204
        }
      }
    }

    expect unlucky(clerk).is_empty()
    close_entries()
    for (monday, _) in choices { expect run_draw(clerk, "/weeks/{monday}").status() == 201 }

    expect unlucky(clerk) == ["Cy 3", "Bo 2", "Ed 1", "Ann 1"]
    expect unlucky(clerk, "never_won=true") == ["Cy 3", "Bo 2", "Ed 1"]
    expect unlucky(clerk, "after={clerk.get("{report}?limit=3").text_at("next")}") == ["Ann 1"]
    expect clerk.get(report).json_at("items.3")
      == `{"vendor_id":2,"name":"Ann","menu":["Ann's pie"],"losses":1,"wins":1}`

    // Today is 2027-03-05. Ann gets a second permit, Bo's ends today, and Cy's is revoked.
    _ = issue_permit(clerk, id_of(vendors[0]))
    _ = clerk.patch("/permits/2", `{"last_day":"2027-03-05"}`)
    _ = clerk.patch("/permits/3", `{"is_revoked":true}`)
    _ = clerk.patch("/permits/5", `{"first_day":"2027-03-06"}`)
    expect unlucky(clerk) == ["Bo 2", "Ann 1"]
    expect unlucky(clerk, "on=2027-03-06") == ["Ed 1", "Ann 1"]
    expect vendors[0].get(report).status() == 403
  })
}

test "the report counts a granted week as a win, and a release changes neither count" {
  with_drawn_week(each(steps_before_releases, database.Migrations.steps.size), cast => {
    clerk = cast.clerk
    expect unlucky(clerk) == ["Flo 1", "Di 1"]
    expect release(cast.bo, "Bo").status() == 204 and unlucky(clerk) == ["Di 1"]

    // Pitch 4 is off offer, so both lose the next week.
    _ = open_week(clerk, week_b)
    _ = (enter(cast.bo, [4], week_b), enter(cast.flo, [4], week_b))
    close_entries()
    expect run_draw(clerk, week_b).status() == 201
    for name in ["Di", "Flo"] { expect release(clerk, name).status() == 204 }

    expect unlucky(clerk) == ["Flo 1", "Di 1", "Bo 1"]
    expect unlucky(clerk, "never_won=true") == ["Di 1"]
    expect clerk.get(report).int_at("items.0.wins") == 1
  })
}
