// Holds 16-bit entries until their turn comes. Turns are numbered from 0, and taken in order.

const page_count = 64
const page_size = 31

// One turn's entries, in a cache line.
type Page { count: u16 = 0, entries: [u16; page_size] = [0; page_size] }

type Postponed { turn: Int, entry: u16 }

// The pages are reused in a circle. An entry is postponed if its page is full, or is still needed
// for an earlier turn.
pub type Calendar {
  pages: [Page; page_count] = [Page {}; page_count],
  postponed: List<Postponed> = [],
  first_postponed_turn: Int = Int.max_value(),
}

pub fn Calendar.new() -> Calendar { Calendar {} }

// Books an entry for a turn after `now`.
pub inline fn Calendar.book(edit self, now: Int, turn: Int, entry: u16) {
  edit page = @pages[turn & (page_count - 1)]
  count = page.count
  if count < page_size and turn < now + page_count {
    page.entries[count] = entry
    page.count = count + 1
  } else {
    @postpone(turn, entry)
  }
}

fn Calendar.postpone(edit self, turn: Int, entry: u16) {
  @postponed.push(Postponed { turn, entry })
  @first_postponed_turn = min(@first_postponed_turn, turn)
}

// Returns the postponed entries that are due now, and books the others again.
fn Calendar.review_postponed(edit self, now: Int) -> List<u16> {
  var due = List<u16>()
  @first_postponed_turn = Int.max_value()
  for item in replace(edit @postponed, []) {
    if item.turn == now { due.push(item.entry) } else { @book(now, item.turn, item.entry) }
  }

  due
}

// Removes this turn's entries, and passes them to `handle` in no particular order.
pub inline fn Calendar.take_due(edit self, now: Int, handle: fn(u16)) {
  if now == @first_postponed_turn {
    for entry in @review_postponed(now) { handle(entry) }
  }

  edit page = @pages[now & (page_count - 1)]
  for entry in page.entries[..page.count] { handle(entry) }
  page.count = 0
}

// Passes each entry that's still booked to `visit`, in no particular order.
pub fn Calendar.each_entry(self, visit: fn(u16)) {
  for page in @pages {
    for entry in page.entries[..page.count] { visit(entry) }
  }

  for item in @postponed { visit(item.entry) }
}
