// Turns the rows that are read for a draw or a fill into its entrants.
import sql { Row }
import ./lottery { Entrant, Permit }

pub data Entered { vendor_id: Int, ranking: List<Int>, menu_key: Text? }
pub Entered is Row

pub data VendorPermit { vendor_id: Int, permit: Permit }
pub VendorPermit is Row

pub fn entrants_of(entries: [Entered], permits: [VendorPermit]) -> List<Entrant> uses nothing {
  // Each entry makes one entrant, who has all of that vendor's permits and nobody else's.
  claim result.size == entries.size
  claim every at, entry in entries {
    entrant = result[at]
    entrant.vendor_id == entry.vendor_id
      and entrant.ranking == entry.ranking
      and entry.menu_key == entrant.menu_key
      and entrant.permits == permits_of(permits, entry.vendor_id)
  }

  var by_vendor = Map<Int, List<Permit>>()
  for at, issued in permits {
    invariant every id: Int { (by_vendor.get(id) else []) == permits_of(permits[..at], id) }

    by_vendor.get_or_insert(issued.vendor_id, []).push(issued.permit)
  }

  entries.map(entry => Entrant {
    vendor_id: entry.vendor_id,
    ranking: entry.ranking,
    menu_key: entry.menu_key else panic("a vendor needs a menu to enter, and can't remove it"),
    permits: by_vendor.get(entry.vendor_id) else [],
  })
}

spec fn permits_of(permits: [VendorPermit], vendor_id: Int) -> [Permit] {
  permits.filter(issued => issued.vendor_id == vendor_id).map(issued => issued.permit)
}
