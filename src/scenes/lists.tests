// The query strings that several lists share.
import ./calls { join }
import ./harness { with_server }
import ./markets { trader }

with harness

test "a list for an unknown vendor is empty, and a bad filter or page is refused" {
  with_server(() => {
    _ = trader(join("Cleo", "clerk"), "Ann", ["Tea"])
    auditor = join("Aud", "auditor")
    for list in ["/permits", "/permit-changes", "/invitations"] {
      expect auditor.get("{list}?vendor_id=2").int_at("items.size") == 1
      expect auditor.get("{list}?vendor_id=999").body == `{"items":[]}`
      for query in ["vendor_id=x", "limit=0", "limit=101", "after=zz"] {
        expect auditor.get("{list}?{query}").status() == 400
      }
    }
  })
}
