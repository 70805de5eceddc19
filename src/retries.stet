// A write that's retried under its Idempotency-Key is only done once. The library's keys belong to
// an account, and these belong to the token that sent them, so a new token starts with none used.
// Otherwise whoever took an account over could be sent a repeat's answer, or try rankings under a
// used key until one counted as a retry.
//
// There are two shapes. Entries and repeats needed such keys first, since they have a ranking in
// their request or their reply, and they use `once_for_entry`. The other writes followed later, by
// `change`, which keeps to the library's ways. A withdrawal has no ranking, so it's one of those.
// The shapes can't be merged without changing answers, since a caller can see two differences:
//
// - Each has its own set of keys, so an entry and a menu may both use "k", but a withdrawal and a
//   menu may not. A key is saved under its set's name, and wouldn't be found under another.
// - `change` knows nothing of a handler's inputs, so it compares the URL and the body byte for
//   byte. `once_for_entry` runs in the handler, and compares the week and ranking that were read.
//   So spaces in an entry's JSON make no difference, and nor does a repeat's body. Only a hash is
//   saved, so comparing anything else would refuse the retry of a request that's already saved.
//
// Making or exchanging an invitation ignores its key. The reply is a secret, which isn't stored.
import error
import json { Json }
import type_parts
import server/db { Tx }
import server/http { Input, SignedIn, Staff }
import server/marks
import server/repeats
import server/row_ids
import server/verbs { Caller, Outcome }
import ./access { Clerk, Registrar, Releaser, User, Vendor }

// These names are saved with the keys, so they mustn't change.
fn entry_keys(vendor: Vendor) -> Text { vendor.token_name() }

fn other_keys(sender: User) -> Text { "{sender.token_name()}/writes" }

// ## Entries and repeats

// Runs `write` unless it has been run under the request's key. Add the route with `key: :ignored`,
// so that the library leaves the key to this.
pub fn once_for_entry<T: Json, R: Json + Owned>(
  vendor: Vendor,
  edit tx: Tx,
  request: http.Request,
  compared: T,
  write: fn(edit Tx) -> R fails error.Error,
) -> R {
  // The library refuses these too, on a route whose key it reads.
  sent = request.header("idempotency-key")
  if sent == "" or sent == `""` {
    fail error.bad_request("Idempotency-Key can't be empty.", code: "odd_key")
  }

  key = sent.map(text => repeats.key(request, whose: entry_keys(vendor), text, compared))
  match tx.once(key, write) {
    :first(result) | :repeat(result) => result
    :different => fail error.conflict("That key was for another request.", code: "key_reused")
    :running => fail repeats.still_running()
  }
}

// ## Every other write

// Adds a route whose handler is one transaction. Use it in place of `router.change`.
pub fn change<W: Writer, A: record of Input, O: row_ids.Searchable + Outcome of db.Recorded>(
  edit router: http.Router<User>,
  route: Route<W, A>,
  handler: pure fn(W, edit Tx, ..A) -> O fails error.Error | json.Error allowing marks.InTx,
) {
  from handler

  use = router.use_of_keys<O>(:optional)
  router.writes(route.planned, call => {
    verbs.change_once<http.Router<User>, W, A, O>(call, key_of<W>(call), use, (caller, tx) => {
      handler(caller, edit tx, ..call.inputs<A>())
    })
  })
}

fn key_of<W: Writer>(call: http.Call<W.By>) -> repeats.Key? {
  _ = try repeats.key_sent(call)  // This refuses one that's malformed.
  text = try call.request.header("idempotency-key")
  whose = other_keys(W.sender(call.by))
  repeats.key(call.request, whose, text, compared: (call.request.target(), call.sent().body()))
}

// A caller who may write, and who has signed in but hasn't been admitted yet.
pub trait Writer: Caller<User> { sender(by: Self.By) -> User }

pub Vendor is Writer {
  fn sender(by: SignedIn<User>) -> User { by.id }
}

pub Releaser is Writer {
  fn sender(by: SignedIn<User>) -> User { by.id }
}

pub Clerk is Writer {
  fn sender(by: Staff<User>) -> User { by.id }
}

pub Registrar is Writer {
  fn sender(by: Staff<User>) -> User { by.id }
}

// A method and a path, as in "POST /permits", which are checked against the handler's inputs.
pub type Route<W: Caller<User>, A> { planned: read http.Planned<http.Writes, W.By> }

pub Route<W: Caller<User>, A: record of Input> is FromLiteral<()> {
  fn plan(pieces: [Str], _known: [type_parts.Nothing?]) -> http.Planned<http.Writes, W.By>
      fails type_parts.Refused {
    http.plan<http.Writes, User, W.By>(pieces[0], W.checks, http.taken_by<A>, http.Takes.new())
  }

  fn fill(plan: http.Planned<http.Writes, W.By>, .._holes: ()) -> Route<W, A> {
    Route { planned: plan }
  }
}
