// A write that's retried under its Idempotency-Key is only done once. The library's keys belong to
// an account, and these belong to the token that sent them, so a new token starts with none used.
import error
import json
import type_parts
import server/db { Tx }
import server/http { Input, SignedIn, Staff }
import server/marks
import server/repeats
import server/row_ids
import server/verbs { Caller, Outcome }
import ./access { Clerk, Registrar, Releaser, User, Vendor }

// Adds a route whose handler is one transaction. Use it in place of `router.change`.
pub fn change<W: Writer, A: record of Input, O: row_ids.Searchable + Outcome of db.Recorded>(
  edit router: http.Router<User>,
  route: Route<W, A>,
  handler: pure fn(W, edit Tx, ..A) -> O fails error.Error | json.Error allowing marks.InTx,
) {
  from handler

  use = router.use_of_keys<O>(:optional)
  router.writes(route.planned, call => {
    verbs.change_once<http.Router<User>, W, A, O>(call, key_of<W>(call), use, (caller, tx) => {
      handler(caller, edit tx, ..call.inputs<A>())
    })
  })
}

// A vendor's entries have keys of their own (see entries.stet), which don't clash with these.
fn key_of<W: Writer>(call: http.Call<W.By>) -> repeats.Key? {
  _ = try repeats.key_sent(call)  // This refuses one that's malformed.
  text = try call.request.header("idempotency-key")
  whose = "{W.sender(call.by).token_name()}/writes"
  repeats.key(call.request, whose, text, compared: (call.request.target(), call.sent().body()))
}

// A caller who may write, and who has signed in but hasn't been admitted yet.
pub trait Writer: Caller<User> { sender(by: Self.By) -> User }

pub Vendor is Writer {
  fn sender(by: SignedIn<User>) -> User { by.id }
}

pub Releaser is Writer {
  fn sender(by: SignedIn<User>) -> User { by.id }
}

pub Clerk is Writer {
  fn sender(by: Staff<User>) -> User { by.id }
}

pub Registrar is Writer {
  fn sender(by: Staff<User>) -> User { by.id }
}

// A method and a path, as in "POST /permits", which are checked against the handler's inputs.
pub type Route<W: Caller<User>, A> { planned: read http.Planned<http.Writes, W.By> }

pub Route<W: Caller<User>, A: record of Input> is FromLiteral<()> {
  fn plan(pieces: [Str], _known: [type_parts.Nothing?]) -> http.Planned<http.Writes, W.By>
      fails type_parts.Refused {
    http.plan<http.Writes, User, W.By>(pieces[0], W.checks, http.taken_by<A>, http.Takes.new())
  }

  fn fill(plan: http.Planned<http.Writes, W.By>, .._holes: ()) -> Route<W, A> {
    Route { planned: plan }
  }
}
