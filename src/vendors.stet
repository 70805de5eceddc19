// Vendors, and what they sell.
import error
import json { Json }
import sql { Row }
import server/db { Page, Tx }
import server/http
import server/verbs { Verbs }
import ./access { Member, User, Vendor }
import ./api { Paging }
import ./menus { Menu }
import ./retries

pub fn add_routes(edit router: http.Router<User>) {
  router.query("GET /vendors", list_vendors)
  router.query("GET /vendors/:id", show_vendor)
  retries.change(edit router, "PUT /me/menu", set_menu)
}

data Profile is Json, Row { id: Int, name: Text, menu: List<Text> }

fn profiles(member: Member) -> sql.Rows<Profile> {
  """
    select vendor.id, account.name, vendor.menu
    from {member.vendors()} join {member.accounts()} on account.id = vendor.id
    """
}

fn list_vendors(member: Member, edit tx: Tx, paging: Paging) -> Page<Profile> {
  tx.page<Profile>(profiles(member), "id", paging.page())
}

fn show_vendor(member: Member, edit tx: Tx, id: Int) -> Profile {
  error.found(tx.find<Profile>(profiles(member), id))
}

data NewMenu is Json { menu: Menu }

fn set_menu(vendor: Vendor, edit tx: Tx, new: NewMenu) { vendor.set_menu(edit tx, new.menu) }
