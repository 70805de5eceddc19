// Accounts, invitations and tokens.
import json
import random
import sql
import tasks
import server/scenarios { Reply, TestClient, anonymous, move_clock, wait }
import server/test_db
import ./calls {
  accept, add_account, add_vendor, admin, enter, id_of, invite, issue_permit, join, new_token,
  set_menu, with_token,
}
import ./harness {
  first_release_steps, hold_lock, is_refused, items, move_clock_to, with_saved_rows, with_server,
}
import ./markets { open_market, trader }

with harness

test "an account needs a name, a role and someone who may add it" {
  with_server(() => {
    expect add_account(admin(), "Cleo", "clerk").status() == 201
    expect add_account(admin(), " ", "clerk").status() == 400
    expect add_account(admin(), "Eve", "admin").status() == 400
    expect add_account(anonymous(), "Eve", "clerk").status() == 401
  })
}

test "an invitation is good for one token and nothing else" {
  with_server(() => {
    invited = invite(admin(), "Ann", add_vendor("Ann"))
    expect invited.get("/me").status() == 403

    ann = accept(invited, "Ann")
    expect ann.get("/me").body == `{"id":1,"name":"Ann","role":"vendor"}`
    expect invited.post("/token", "").status() == 401
    expect ann.post("/token", "").status() == 403
  })
}

test "when an invitation is used twice at once, only one use gets a token" {
  with_server(() => {
    invited = invite(admin(), "Ann", add_vendor("Ann"))
    statuses =
      simulate(only: [], () => tasks.map_index(2, _ => invited.post("/token", "").status()))
    expect statuses.sorted() == [201, 401]
  })
}

test "a token stops working when the office ends it, or sends a new invitation" {
  with_server(() => {
    (clerk, ann, bo) = (join("Cleo", "clerk"), join("Ann", "vendor"), join("Bo", "vendor"))
    expect clerk.delete("/accounts/{id_of(ann)}/token").status() == 204
    _ = invite(clerk, "Bo", id_of(bo))
    expect ann.get("/me").status() == 401 and bo.get("/me").status() == 401
  })
}

test "a clerk manages vendors' accounts and no others" {
  with_server(() => {
    (clerk, auditor) = (join("Cleo", "clerk"), join("Aud", "auditor"))
    expect add_account(clerk, "Ann", "vendor").status() == 201
    expect add_account(clerk, "Eve", "auditor").status() == 403
    expect add_account(auditor, "Eve", "vendor").status() == 403
    expect clerk.post("/accounts/{id_of(auditor)}/invitation", "").status() == 404
    expect clerk.delete("/accounts/{id_of(auditor)}/token").status() == 404
    expect clerk.get("/accounts").int_at("items.size") == 1
    expect admin().get("/accounts").int_at("items.size") == 3
  })
}

// ## Invitations

// Returns a line for each, such as "3 by 1, used".
fn invitations(client: TestClient, query: Str = "") -> List<Text> {
  items(client.get("/invitations?{query}")).map(item => {
    use = if item.json_at("used_at") == "null" { "unused" } else { "used" }
    "{item.int_at("vendor_id")} by {item.json_at("issued_by")}, {use}"
  })
}

test "a dismissed clerk's unused invitations stop working" {
  with_server(() => {
    (max, cleo) = (join("Max", "clerk"), join("Cleo", "clerk"))
    (for_ann, for_bo) = (invite(max, "Ann", add_vendor("Ann")), invite(max, "Bo", add_vendor("Bo")))
    for_di = invite(cleo, "Di", add_vendor("Di"))
    ann = accept(for_ann, "Ann")

    expect admin().delete("/accounts/{id_of(max)}/token").status() == 204
    expect for_bo.post("/token", "").status() == 401
    expect for_di.post("/token", "").status() == 201 and ann.get("/me").status() == 200

    expect invitations(join("Aud", "auditor")) == ["3 by 1, used", "4 by 1, unused", "5 by 2, used"]
    expect invitations(ann) == ["3 by 1, used"] and invitations(ann, "vendor_id=4").is_empty()
    expect admin().get("/invitations").status() == 403
  })
}

test "each invitation for a vendor is listed, with its times and no secret" {
  with_server(() => {
    (clerk, ann_id) = (join("Cleo", "clerk"), add_vendor("Ann"))
    invited = invite(admin(), "Ann", ann_id)
    expect invited.get("/invitations").status() == 403

    unused = clerk.get("/invitations")
    issued_at = unused.text_at("items.0.issued_at")
    expect issued_at.starts_with("2027-03-01T09:00:")
    expect unused.body.replace(issued_at, "TIME")
      == `{"items":[{"id":1,"vendor_id":2,"issued_by":null,"issued_at":"TIME","used_at":null}]}`

    move_clock_to("2027-03-02T10:00:00Z")
    _ = accept(invited, "Ann")
    move_clock(1h)
    _ = (invite(clerk, "Ann", ann_id), new_token(clerk, "Ann", ann_id))
    _ = join("Bo", "vendor")
    page = clerk.get("/invitations?limit=2")
    expect page.text_at("items.0.used_at").starts_with("2027-03-02T10:00:")
    expect invitations(clerk, "after={page.text_at("next")}") == ["2 by 1, used", "3 by null, used"]
    expect invitations(clerk, "vendor_id=2")
      == ["2 by null, used", "2 by 1, unused", "2 by 1, used"]
    expect is_refused("delete from invitation where id = 2")
  })
}

test "an invitation from before they were recorded still works, and isn't listed" {
  secret = "0123456789abcdef".repeat(4)
  inserts: List<Sql> = [
    """
      insert into account (name, role, token_hash, is_invitation, token_number)
      values ('Ann', 'vendor', sha256(convert_to({secret}, 'UTF8')), true, 1)
      """,
    "insert into vendor (id) values (1)",
  ]

  with_saved_rows(first_release_steps, inserts, () => {
    expect admin().delete("/accounts/{id_of(join("Max", "clerk"))}/token").status() == 204
    ann = accept(with_token("Ann", secret), "Ann")
    expect id_of(ann) == 1 and invitations(ann).is_empty()
  })
}

// `holder` has the invitation, and then its token. `issuer` is none for the admin.
type Handout {
  holder: TestClient,
  vendor_id: Int,
  issuer: Int?,
  is_used: Bool = false,
  works: Bool = true,
}

type OfficeStep = invite | exchange | shut_out

// An invitation that works signs in, and so gets 403 and not 401.
fn check_handouts(handouts: [Handout]) {
  for handout in handouts {
    status = if not handout.works { 401 } else if handout.is_used { 200 } else { 403 }
    expect handout.holder.get("/me").status() == status
  }
}

// Accounts 1 and 2 are clerks, and 3 to 5 are vendors.
test "an invitation works until it's used or replaced, or its clerk's token is" (seed: u64) {
  set_time_limit(5m)
  with_server(() => {
    var rng = random.new(seed), handouts = List<Handout>()
    var clerks = ["Max", "Cleo"].map(name => join(name, "clerk"))
    for name in ["Ann", "Bo", "Di"] { _ = add_vendor(name) }

    steps: List<OfficeStep> = [:invite, :invite, :exchange, :shut_out]
    for _ in 0..16 {
      (vendor_id, at) = (3 + rng.below(3), rng.below(2))
      match steps[rng.below(steps.size)] {
        :invite => {
          for edit earlier in handouts {
            if earlier.vendor_id == vendor_id { earlier.works = false }
          }

          (by, issuer): (TestClient, Int?) = if rng.below(4) == 0 {
            (admin(), none)
          } else {
            (clerks[at], at + 1)
          }

          handouts.push(Handout { holder: invite(by, "invited", vendor_id), vendor_id, issuer })
        }
        :exchange => for edit handout in handouts {
          if handout.vendor_id == vendor_id and handout.works and not handout.is_used {
            handout.holder = accept(handout.holder, "vendor")
            handout.is_used = true
          }
        }
        :shut_out => {
          for edit handout in handouts {
            if handout.issuer == at + 1 and not handout.is_used { handout.works = false }
          }

          if rng.below(2) == 0 {
            expect admin().delete("/accounts/{at + 1}/token").status() == 204
            check_handouts(handouts)
          }

          clerks[at] = new_token(admin(), "clerk", at + 1)
        }
      }

      check_handouts(handouts)
    }

    expect invitations(clerks[0]) == handouts.map(handout => {
      use = if handout.is_used { "used" } else { "unused" }
      "{handout.vendor_id} by {json.encode(handout.issuer)}, {use}"
    })
  })
}

test "an invitation that's made as its clerk is dismissed doesn't work afterwards" {
  set_time_limit(120s)
  with_server(() => {
    (max, ann_id) = (join("Max", "clerk"), add_vendor("Ann"))
    (made, dismissed) = simulate(
      only: [],
      () => tasks.all(
        () => max.post("/accounts/{ann_id}/invitation", ""),
        () => admin().delete("/accounts/1/token"),
      ),
    )

    expect dismissed.status() == 204
    if made.status() != 401 {
      expect with_token("Ann", made.text_at("invitation")).post("/token", "").status() == 401
    }
  })
}

// Both wait for Ann's account, and then go in the order that they came.
test "when an exchange races its clerk's dismissal, the first counts, and a token lasts" {
  (exchanged_at, status) = each((500ms, 201), (1.5s, 401))
  with_server(() => {
    invited = invite(join("Max", "clerk"), "Ann", add_vendor("Ann"))
    (_, exchanged, dismissed) = tasks.all(
      () => hold_lock("select id from account where role = 'vendor' for share"),
      () => {
        wait(exchanged_at)
        invited.post("/token", "")
      },
      () => {
        wait(1s)
        admin().delete("/accounts/1/token")
      },
    )

    expect dismissed.status() == 204 and exchanged.status() == status
    if status == 201 {
      expect with_token("Ann", exchanged.text_at("token")).get("/me").status() == 200
    }
  })
}

// ## Tokens that end while a write is waiting

test "a dismissed clerk's change to a permit doesn't land after they're shut out" {
  with_server(() => {
    clerk = open_market()
    (clerk_id, ann) = (id_of(clerk), trader(clerk, "Ann", ["Tea"]))

    (_, _, once_dismissed) = tasks.all(
      () => hold_lock("lock table permit in share mode"),  // A draw takes this lock.
      () => {
        wait(500ms)
        clerk.patch("/permits/1", `{"is_revoked":true}`)
      },
      () => {
        wait(1s)
        expect admin().delete("/accounts/{clerk_id}/token").status() == 204
        ann.get("/permits").body
      },
    )

    expect ann.get("/permits").body == once_dismissed
  })
}

// These cover each type of caller in access.stet that writes with a token.
type Write = vendors_menu | vendors_entry | clerks_permit | registrars_account

fn Write.send(self, by: TestClient) -> Reply {
  match self {
    :vendors_menu => set_menu(by, ["Soup"])
    :vendors_entry => enter(by, [1])
    :clerks_permit => issue_permit(by, 2)
    :registrars_account => add_account(by, "Bo", "vendor")
  }
}

fn market_rows() -> List<List<Text?>> {
  test_db.rows("select * from vendor")
    + test_db.rows("select * from entry")
    + test_db.rows("select * from permit")
}

test "a token's writes are finished before it's said to have ended, and no more begin" {
  set_time_limit(120s)
  write = each(Write.all)
  (method, path, status): (Str, Str, Int) =
    each(("DELETE", "token", 204), ("POST", "invitation", 201))
  with_server(() => {
    clerk = open_market()
    ann = trader(clerk, "Ann", ["Tea"])
    writer = if write is :vendors_menu | :vendors_entry { ann } else { clerk }
    (writer_id, at_first) = (id_of(writer), market_rows())

    (_, earlier, once_ended, later) = tasks.all(
      () => hold_lock("lock table vendor, entry, permit in share mode"),
      () => {
        wait(200ms)
        write.send(writer)
      },
      () => {
        wait(800ms)
        expect admin().call(method, "/accounts/{writer_id}/{path}", "").status() == status
        market_rows()
      },
      () => {
        wait(1.5s)
        write.send(writer)
      },
    )

    expect market_rows() == once_ended
    expect earlier.status() < 300 and once_ended != at_first and later.status() == 401
  })
}
