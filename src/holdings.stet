// Who holds which pitch in a drawn week, and who is waiting for one. Those questions cross vendors,
// so each function that's exported narrows its answer to what the caller may know.
part of access

data Taken is Row { week: Date, turn: Int, vendor_id: Int }

// Everyone on the week's waiting list.
fn waiting(week: Date) -> sql.Rows<Taken> {
  Outcomes.whole().any_owner_read<Taken>("week = {week} and result <> 'won'")
}

// `place` counts from 1.
pub data Waiting { place: Int, vendor_id: Int, turn: Int = 0 }
pub Waiting is Json { skip turn }
pub Waiting is Row

pub fn Member.waiting_list(self, week: Date) -> sql.Rows<Waiting> {
  all: sql.Rows<Waiting> = """
    select row_number() over (order by listed.turn) as place, listed.vendor_id, listed.turn
    from {waiting(week)} listed
    """
  if @staff is none { all.where("vendor_id = {@caller.id.account_id}") } else { all }
}
