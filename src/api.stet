// The inputs, replies and limits that the routes of several features share.
import json { Json }
import sql { Row }
import time { Date }
import unicode
import server/http
import server/owned

pub type Name = Text
  where it.char_count() <= 100 and not unicode.trim(it).is_empty(),
    "must have 1 to 100 characters, and can't be blank"

// Postgres has no year 0.
pub type Day = Date where it.year >= 1, "must be in the year 1 or later"

// A week is named by its Monday.
pub type Monday = Day where it.weekday() == 1

// Reads a list's `after` and `limit` from the query string.
pub type Paging = owned.Wanted<100>

// Reads a list's `vendor_id` from the query string.
pub data VendorFilter { vendor_id: Int? = none }
pub VendorFilter is http.Query

pub fn VendorFilter.apply<T: sql.Named>(self, rows: sql.Rows<T>) -> sql.Rows<T> {
  vendor_id = @vendor_id else return rows
  rows.where("vendor_id = {vendor_id}")
}

// The reply to a request that adds a row.
pub data Added { id: Int }
pub Added is Json
pub Added is Row

// The limits for a route that handles all of a week's entries at once.
pub const whole_week = http.Options { cpu: 60s, time_limit: 120s, memory: 2 << 30 }
