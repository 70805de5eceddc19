// The street map: the pitches, and which are side by side. A pitch is taken off offer and never
// deleted, since rankings and past draws name it.
import error
import json { Json }
import sql { Row }
import server/db { Page, Tx }
import server/http { Created }
import server/verbs { Verbs }
import ./access { Clerk, Member, User }
import ./api { Added, Name, Paging }
import ./lottery { Pair }
import ./retries

pub fn add_routes(edit router: http.Router<User>) {
  retries.change(edit router, "POST /pitches", add_pitch)
  retries.change(edit router, "PATCH /pitches/:id", amend)
  router.query("GET /pitches", list_pitches)
  retries.change(edit router, "PUT /pitches/:id/neighbors/:neighbor_id", add_neighbor)
  retries.change(edit router, "DELETE /pitches/:id/neighbors/:neighbor_id", remove_neighbor)
}

data Details is Json, Row { name: Name, is_offered: Bool = true }

fn add_pitch(clerk: Clerk, edit tx: Tx, new: Details) -> Created<Added> {
  added = tx.execute_one<Added>("""
    insert into {clerk.pitches()} (name, is_offered) values ({new.name}, {new.is_offered})
    on conflict (name) do nothing returning id
    """)
  Created(added else fail error.conflict("Another pitch has that name.", code: "name_taken"))
}

data Editable is Row { id: Int, details: Details }

// If the unique key refuses a new name, the reply is a 409.
fn amend(clerk: Clerk, edit tx: Tx, id: Int, patch: http.Patch<Details>) {
  before = error.found(tx.find_for_update<Editable>(clerk.pitches(), id))
  tx.save(clerk.pitches(), before, Editable { id, details: patch.applied_to(before.details) })
}

data Listed is Json, Row { id: Int, name: Text, is_offered: Bool, neighbors: List<Int> }

fn list_pitches(_: Member, edit tx: Tx, paging: Paging) -> Page<Listed> {
  rows: sql.Rows<Listed> = """
    select pitch.id, pitch.name, pitch.is_offered, array(
      select pair.neighbor_id from {access.neighbors()} pair where pair.pitch_id = pitch.id
      union all
      select pair.pitch_id from {access.neighbors()} pair where pair.neighbor_id = pitch.id
      order by 1) as neighbors
    from {access.pitches()}
    """
  tx.page<Listed>(rows, "id", paging.page())
}

// The map as a draw or a fill goes by it. A draw saves both lists, in this order.
pub data StreetMap { offered: List<Int>, neighbors: List<Pair> }

pub fn read_map(edit tx: Tx) -> StreetMap {
  StreetMap {
    offered: tx.all<Int>("select id from {access.pitches()} where is_offered order by id"),
    neighbors: tx.all<Pair>("select * from {access.neighbors()} order by pitch_id, neighbor_id"),
  }
}

// A pair is stored once, with the lower id first, so being neighbors is always mutual.
fn pair_of(one: Int, other: Int) -> Pair {
  Pair { pitch_id: min(one, other), neighbor_id: max(one, other) }
}

pub fn all_exist(edit tx: Tx, ids: [Int]) -> Bool {
  found = Set.of(tx.all<Int>("select id from {access.pitches()} where id = any({ids})"))
  ids.all(id => found.has(id))
}

fn add_neighbor(clerk: Clerk, edit tx: Tx, id: Int, neighbor_id: Int) {
  if not all_exist(edit tx, [id, neighbor_id]) { fail error.not_found() }
  if id == neighbor_id { fail error.bad_request("A pitch can't be its own neighbor.") }

  pair = pair_of(id, neighbor_id)
  tx.execute("""
    insert into {clerk.neighbors()} (pitch_id, neighbor_id)
    values ({pair.pitch_id}, {pair.neighbor_id}) on conflict do nothing
    """)
}

fn remove_neighbor(clerk: Clerk, edit tx: Tx, id: Int, neighbor_id: Int) {
  pair = pair_of(id, neighbor_id)
  tx.must_change("""
    delete from {clerk.neighbors()}
    where pitch_id = {pair.pitch_id} and neighbor_id = {pair.neighbor_id}
    """)
}
