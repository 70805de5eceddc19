// Replaying a draw.
import sql
import server/scenarios { kill, start }
import ./calls { close_entries, enter, join, run_draw, set_menu, week_a }
import ./harness { first_release_steps, run_sql, with_saved_rows, with_server }
import ./markets { open_market, trader }

with harness

test "a replay gives the original result after permits, menus and the map have changed" {
  with_server(() => {
    (clerk, auditor) = (open_market(), join("Aud", "auditor"))
    vendors = ["Ann", "Bo", "Cy", "Di"].map(name => trader(clerk, name, ["Tea"]))
    for vendor in vendors { _ = enter(vendor, [1, 2, 3]) }
    close_entries()
    expect auditor.get("{week_a}/replay").status() == 404

    seed = run_draw(clerk).text_at("seed")
    original = auditor.get("{week_a}/outcomes").json_at("items")
    expect original.count(`"won"`) == 2

    for at, vendor in vendors {
      expect set_menu(vendor, ["Dish {at}"]).status() == 204
      expect clerk.patch("/permits/{at + 1}", `{"is_revoked":true}`).status() == 204
    }

    expect clerk.delete("/pitches/1/neighbors/2").status() == 204
    expect clerk.put("/pitches/1/neighbors/3", "").status() == 204
    expect clerk.patch("/pitches/1", `{"is_offered":false}`).status() == 204
    kill()
    start([])

    replayed = auditor.get("{week_a}/replay")
    expect replayed.json_at("outcomes") == original and replayed.text_at("seed") == seed
    expect replayed.json_at("matches") == "true"
    expect vendors[0].get("{week_a}/replay").status() == 403
    expect vendors[0].get("{week_a}/inputs").status() == 403
  })
}

// With one entrant, any seed gives the same outcome.
test "a replay doesn't match if the published seed isn't the one that was used" {
  with_server(() => {
    clerk = open_market()
    _ = enter(trader(clerk, "Ann", ["Tea"]), [1])
    close_entries()
    seed = run_draw(clerk).text_at("seed")

    run_sql("alter table draw disable trigger user")
    run_sql("update draw set seed = reverse(seed)")
    expect clerk.get("{week_a}/draw").text_at("seed") != seed

    replayed = clerk.get("{week_a}/replay")
    expect replayed.json_at("outcomes") == clerk.get("{week_a}/outcomes").json_at("items")
    expect replayed.text_at("seed") == seed and replayed.json_at("matches") == "false"
  })
}

// This is a draw as the first release saved it, in which Bo's ticket is the lower.
const first_release_inputs: Str = `{"week":"2027-03-08","seed":"other","pitches":[1,2,3],"neighbors":[{"pitch_id":1,"neighbor_id":2}],"entrants":[{"vendor_id":1,"ranking":[2,3],"menu_key":"tea","permits":[{"id":1,"first_day":"2027-01-01","last_day":"2027-12-31","is_revoked":false}]},{"vendor_id":2,"ranking":[1],"menu_key":"tea","permits":[{"id":2,"first_day":"2027-01-01","last_day":"2027-12-31","is_revoked":false}]}]}`

// The database would refuse a rigged draw today, so these are saved before it's migrated.
test "an old draw replays, and one that was rigged doesn't match" {
  anns_pitch = each(3, 2)
  inserts: List<Sql> = [
    "insert into account (name, role) values ('Ann', 'vendor'), ('Bo', 'vendor')",
    "insert into vendor select id, array['Tea'], 'tea' from account",
    "insert into pitch (name, is_offered) values ('North', true), ('Middle', true), ('South', true)",
    "insert into week values ('2027-03-08', '2027-03-05T12:00:00Z')",
    "insert into entry select '2027-03-08', id, array[1], 0 from vendor",
    "insert into draw values ('2027-03-08', 'other', 3, now(), {first_release_inputs})",
    """
      insert into outcome (week, turn, vendor_id, result, pitch_id)
      values ('2027-03-08', 1, 2, 'won', 1), ('2027-03-08', 2, 1, 'won', {anns_pitch})
      """,
  ]

  with_saved_rows(first_release_steps, inserts, () => {
    clerk = join("Cleo", "clerk")
    replayed = clerk.get("{week_a}/replay")
    expect replayed.int_at("outcomes.1.pitch_id") == 3
    expect replayed.json_at("matches") == "{anns_pitch == 3}"
    expect clerk.get("{week_a}/inputs").body == first_release_inputs
  })
}

test "a week that was drawn when one permit had to cover it replays as it was announced" {
  inputs: Str = `{"week":"2027-03-08","seed":"old","pitches":[1],"neighbors":[],"entrants":[{"vendor_id":1,"ranking":[1],"menu_key":"tea","permits":[{"id":1,"first_day":"2027-03-01","last_day":"2027-03-10","is_revoked":false},{"id":2,"first_day":"2027-03-11","last_day":"2027-03-31","is_revoked":false}]}]}`
  inserts: List<Sql> = [
    "insert into account (name, role) values ('Cy', 'vendor')",
    "insert into vendor values (1, array['Tea'], 'tea')",
    "insert into week values ('2027-03-08', '2027-03-05T12:00:00Z')",
    "insert into entry values ('2027-03-08', 1, array[1], 0)",
    "insert into draw values ('2027-03-08', 'old', 2, now(), {inputs})",
    "insert into outcome (week, turn, vendor_id, result) values ('2027-03-08', 1, 1, 'no_permit')",
  ]

  with_saved_rows(first_release_steps, inserts, () => {
    replayed = join("Aud", "auditor").get("{week_a}/replay")
    expect replayed.text_at("outcomes.0.result") == "no_permit"
    expect replayed.json_at("matches") == "true"
  })
}
