// The markets that tests begin with.
import sql
import tasks
import server/db { Schema }
import server/scenarios { Reply, TestClient, wait }
import ../database
import ./calls {
  add_pitch, admin, close_entries, enter, id_of, is_same_as_neighbor, issue_permit, join, new_token,
  open_week, outcome_of, release_vendor, run_draw, set_menu, week_a, week_b, week_c, week_of,
}
import ./harness { hold_lock, items, noon_on, with_saved_rows }

// ## Before the draw

// Adds pitches 1, 2 and 3, in a row.
pub fn add_street(clerk: TestClient) {
  for name in ["North", "Middle", "South"] { expect add_pitch(clerk, name).status() == 201 }
  expect clerk.put("/pitches/1/neighbors/2", "").status() == 204
  expect clerk.put("/pitches/3/neighbors/2", "").status() == 204
}

// Returns a clerk, who has marked out the street and opened the week.
pub fn open_market() -> TestClient {
  clerk = join("Cleo", "clerk")
  add_street(clerk)
  expect open_week(clerk).status() == 204
  clerk
}

// Returns a vendor who has a menu, and a permit for the year.
pub fn trader(clerk: TestClient, name: Str, menu: [Text]) -> TestClient {
  vendor = join(name, "vendor")
  expect set_menu(vendor, menu).status() == 204
  expect issue_permit(clerk, id_of(vendor)).status() == 201
  vendor
}

// Ann wants pitch 1, Bo wants 3 and Cy wants 2. Ann and Bo sell the same, and all three would win.
pub fn three_winners(clerk: TestClient) -> List<TestClient> {
  vendors = [("Ann", "Tea", 1), ("Bo", "Tea", 3), ("Cy", "Pie", 2)].map(((name, dish, pitch)) => {
    vendor = trader(clerk, name, [dish])
    expect enter(vendor, [pitch]).status() == 204
    vendor
  })

  close_entries()
  vendors
}

// Each of these keeps one or two of those three from winning, if it comes before the draw.
pub type Setback = revoked_permit | copied_menu | new_neighbors | pitch_off_offer

pub fn Setback.send(self, clerk: TestClient, cy: TestClient) -> Reply {
  match self {
    :revoked_permit => clerk.patch("/permits/3", `{"is_revoked":true}`)
    :copied_menu => set_menu(cy, ["tea"])
    :new_neighbors => clerk.put("/pitches/1/neighbors/3", "")
    :pitch_off_offer => clerk.patch("/pitches/2", `{"is_offered":false}`)
  }
}

// Sends it, and checks the reply that it gets if it comes after all three have won.
pub fn Setback.check_too_late(self, clerk: TestClient, cy: TestClient) {
  reply = @send(clerk, cy)
  if self is :copied_menu {
    expect is_same_as_neighbor(reply)
  } else {
    expect reply.status() == 204
  }
}

// ## Four weeks

// Returns a clerk, Ann and Bo. Week A has been drawn, and B, C and D are open. Each closes at noon
// on the Friday before it.
pub fn four_weeks() -> (TestClient, TestClient, TestClient) {
  clerk = join("Cleo", "clerk")
  for name in ["North", "Middle", "South"] { expect add_pitch(clerk, name).status() == 201 }
  for monday in [8, 15, 22, 29] {
    expect open_week(clerk, week_of(monday), noon_on(monday - 3)).status() == 204
  }

  (ann, bo) = (trader(clerk, "Ann", ["Tea"]), trader(clerk, "Bo", ["Pie"]))
  expect enter(ann, [3, 1, 2]).status() == 204 and enter(bo, [2]).status() == 204
  close_entries()
  expect run_draw(clerk).status() == 201
  expect outcome_of(ann) == "pitch 3" and outcome_of(bo) == "pitch 2"
  (clerk, ann, bo)
}

// ## A drawn week, whose turns are known

// The vendors have the ids 1 to 6, and the clerk has 7.
pub data Cast {
  ann: TestClient,
  bo: TestClient,
  cy: TestClient,
  di: TestClient,
  ed: TestClient,
  flo: TestClient,
  clerk: TestClient,
  auditor: TestClient,
}

pub const vendor_names: List<Text> = ["Ann", "Bo", "Cy", "Di", "Ed", "Flo"]

// Pitches 1, 2 and 3 are on offer and 4 isn't, and only 1 and 2 are neighbors. Ed has no permit.
// The service won't let a test pick the seed, so these save the draw. Its turns go by id.
pub const drawn_week: List<Sql> = [
  """
    create table given (id, name, dish, ranking, result, pitch_id) as values
      (1, 'Ann', 'Tea', array[1], 'won', 1),
      (2, 'Bo', 'Soup', array[2, 1], 'won', 2),
      (3, 'Cy', 'Pie', array[2, 3], 'won', 3),
      (4, 'Di', 'Tea', array[2, 3], 'nothing_left', null),
      (5, 'Ed', 'Jam', array[4, 2, 1], 'no_permit', null),
      (6, 'Flo', 'Pie', array[4, 2], 'nothing_left', null)
    """,
  "insert into account (name, role) select name, 'vendor' from given order by id",
  """
    insert into vendor select id, array[dish], key, key
    from given, encode(sha256(convert_to(lower(dish), 'UTF8')), 'hex') key
    """,
  "alter table permit disable trigger user",  // These are from before changes were listed.
  """
    insert into permit (vendor_id, first_day, last_day)
    select id, '2027-01-01', '2027-12-31' from given where name <> 'Ed' order by id
    """,
  "alter table permit enable trigger user",
  """
    insert into pitch (name, is_offered)
    values ('North', true), ('Middle', true), ('South', true), ('Yard', false)
    """,
  "insert into neighbor values (1, 2)",
  "alter table entry disable trigger user",  // The rules would refuse entries this late.
  "insert into week values ('2027-03-08', now())",
  "insert into entry select '2027-03-08', id, ranking, 0 from given",
  """
    with saved as (insert into outcome select '2027-03-08', id, id, result, pitch_id from given)
    insert into draw select '2027-03-08', 'seed-167', 7, now(), json_build_object(
      'week', '2027-03-08', 'seed', 'seed-167', 'coverage', 'each_day', 'pitches', array[1, 2, 3],
      'neighbors', array(select neighbor from neighbor),
      'entrants', json_agg(json_build_object(
        'vendor_id', id, 'ranking', ranking, 'menu_key', menu_key,
        'permits', array(select permit from permit where vendor_id = given.id))))::text
    from given join vendor using (id)
    """,
  "alter table entry enable trigger user",
  "drop table given",
]

// The week is drawn after that many migrations, and the server runs the rest.
pub fn with_drawn_week(steps: Int = database.Migrations.steps.size, scene: fn(Cast)) {
  with_saved_rows(steps, drawn_week, () => {
    [ann, bo, cy, di, ed, flo] = List.filled_by(6, at => {
      new_token(admin(), vendor_names[at], at + 1)
    }) else panic("there are six")

    (clerk, auditor) = (join("Cleo", "clerk"), join("Aud", "auditor"))
    scene(Cast { ann, bo, cy, di, ed, flo, clerk, auditor })
  })
}

// Week A has been drawn, and has a pitch to fill. B has closed, and Ann has entered C.
pub fn with_three_weeks(scene: fn(Cast)) {
  with_drawn_week(scene: cast => {
    expect open_week(cast.clerk, week_b).status() == 204
    expect open_week(cast.clerk, week_c, "2027-03-19T12:00:00Z").status() == 204
    expect cast.clerk.patch("/pitches/4", `{"is_offered":true}`).status() == 204
    expect enter(cast.ann, [3], week_c).status() == 204
    close_entries()
    scene(cast)
  })
}

pub fn release(by: TestClient, name: Str, week_path: Str = week_a) -> Reply {
  at = vendor_names.find(name) else panic("that's one of the cast")
  release_vendor(by, at + 1, week_path)
}

fn name_in(item: Reply) -> Text { vendor_names[item.int_at("vendor_id") - 1] }

// Returns a line for each, such as "1 Di".
pub fn waiting(client: TestClient, query: Str = "") -> List<Text> {
  lines = items(client.get("{week_a}/waiting?{query}"))
  lines.map(line => "{line.int_at("place")} {name_in(line)}")
}

// Returns a line for each pitch, such as "1 Ann" or "2 empty".
pub fn street(client: TestClient, query: Str = "") -> List<Text> {
  items(client.get("{week_a}/street?{query}")).map(stall => {
    is_empty = stall.json_at("vendor_id") == "null"
    "{stall.int_at("pitch_id")} {if is_empty { "empty" } else { name_in(stall) }}"
  })
}

// Returns each pitch's, as JSON.
pub fn problems(client: TestClient) -> List<Text> {
  items(client.get("{week_a}/street")).map(stall => stall.json_at("problems"))
}

// Returns a line for each, such as "released Bo 2", with " by 7" if that clerk caused it.
pub fn changes(client: TestClient, query: Str = "") -> List<Text> {
  items(client.get("{week_a}/changes?{query}")).map(change => {
    (kind, pitch) = (change.text_at("kind"), change.json_at("pitch_id"))
    line = "{kind} {name_in(change)} {pitch} by {change.json_at("clerk_id")}"
    line.replace(" by null", "")
  })
}

// Bo's release is held up as it saves Flo's grant, and after it has read everything.
pub fn during_bos_release(cast: Cast, act: concurrent fn()) {
  (_, released, _) = tasks.all(
    () => hold_lock("select turn from outcome where vendor_id = 6 for update"),
    () => {
      wait(500ms)
      release(cast.bo, "Bo")
    },
    () => {
      wait(1s)
      act()
    },
  )

  expect released.status() == 204
  expect changes(cast.clerk).first_items(2) == ["released Bo 2", "granted Flo 2"]
}
