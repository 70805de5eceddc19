// How a drawn week stands now.
import server/db { Page, Tx }
import server/http
import server/verbs { Verbs }
import ./access { Member, User, Waiting }
import ./accounts { Paging }
import ./draws
import ./weeks { Monday }

pub fn add_routes(edit router: http.Router<User>) {
  router.query("GET /weeks/:week/waiting", list_waiting)
}

// A page goes by turns, since places move up when someone leaves, and the next page would skip one.
fn list_waiting(member: Member, edit tx: Tx, week: Monday, paging: Paging) -> Page<Waiting> {
  _ = draws.find(edit tx, week)
  tx.page<Waiting>(member.waiting_list(week), "turn", paging.page())
}
