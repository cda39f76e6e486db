// A story has one counter, which only goes up. It numbers markers and receipts, so that neither is
// ever given twice, and each use of a view, so that the views can be trimmed in order.

// A number from that counter.
pub type Serial = Int

// Uses up `count` numbers in a row, and returns the first.
pub fn take_serials(edit next_serial: Serial, count: Int) -> Serial {
  first = next_serial
  next_serial = first.checked_add(count) else out_of_serials()
  first
}

// At a million pages a second, this is thousands of years away.
pub fn out_of_serials() -> never { panic("the story has used every serial number") }
