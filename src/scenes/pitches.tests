// The street map.
import server/scenarios
import ./calls { add_pitch, join }
import ./harness { with_server }
import ./markets { add_street }

with harness

test "being neighbors is mutual" {
  with_server(() => {
    (clerk, ann) = (join("Cleo", "clerk"), join("Ann", "vendor"))
    add_street(clerk)
    expect clerk.put("/pitches/2/neighbors/1", "").status() == 204
    expect ann.get("/pitches").json_at("items.1")
      == `{"id":2,"name":"Middle","is_offered":true,"neighbors":[1,3]}`

    expect clerk.delete("/pitches/2/neighbors/1").status() == 204
    expect ann.get("/pitches").json_at("items.0.neighbors") == "[]"
    expect clerk.delete("/pitches/1/neighbors/3").status() == 404
    expect clerk.put("/pitches/1/neighbors/1", "").status() == 400
    expect clerk.put("/pitches/1/neighbors/9", "").status() == 404
    expect ann.put("/pitches/1/neighbors/3", "").status() == 403
  })
}

test "a clerk renames a pitch or takes it off offer, and no two have one name" {
  with_server(() => {
    clerk = join("Cleo", "clerk")
    add_street(clerk)
    expect clerk.patch("/pitches/1", `{"is_offered":false}`).status() == 204
    expect clerk.patch("/pitches/1", `{"name":"Top"}`).status() == 204
    expect clerk.get("/pitches").json_at("items.0")
      == `{"id":1,"name":"Top","is_offered":false,"neighbors":[2]}`
    expect add_pitch(clerk, "Top").status() == 409
    expect clerk.patch("/pitches/2", `{"name":"Top"}`).status() == 409
  })
}
