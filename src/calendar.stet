// Holds 16-bit entries until their turn comes. Turns are numbered from 0, and taken in order.

const page_count = 64
const page_size = 31

// One turn's entries, in a cache line.
type Page { count: u16 = 0, entries: [u16; page_size] = [0; page_size] }

type Postponed { turn: Int, entry: u16 }

// The pages are reused in a circle. An entry is postponed if its page is full, or is still needed
// for an earlier turn.
pub type Calendar {
  pages: [Page; page_count] = [Page {}; page_count],
  postponed: List<Postponed> = [],
  first_postponed_turn: Int = Int.max_value(),
}

spec fn Page.count_of(self, entry: u16) -> Int {
  @entries[..min(@count, page_size)].count_of(entry)
}

// How many times an entry is booked for a turn, as seen from turn `now`.
pub spec fn Calendar.bookings(self, now: Int, turn: Int, entry: u16) -> Int {
  in_page = if now <= turn < now + page_count {
    @pages[turn.floor_mod(page_count)].count_of(entry)
  } else {
    0
  }

  in_page + @postponed.count(item => item.turn == turn and item.entry == entry)
}

// No turn up to `now` has anything left, and the next postponed entry won't be missed.
pub spec fn Calendar.is_past(self, now: Int) -> Bool {
  @pages[now.floor_mod(page_count)].count == 0
    and @first_postponed_turn > now
    and every item in @postponed { item.turn >= @first_postponed_turn }
}

pub fn Calendar.new() -> Calendar {
  claim result.is_past(-1)
  claim every turn: Int {
    every entry: u16 { result.bookings(-1, turn, entry) == 0 }
  }

  Calendar {}
}

// Books an entry for a turn after `now`.
pub inline fn Calendar.book(edit self, now: Int, turn: Int, entry: u16) {
  claim if turn > now and (old self).is_past(now) { @is_past(now) }

  // It's booked once more for that turn, and nothing else changes.
  claim every when: Int {
    every other: u16 {
      if turn > now {
        @bookings(now, when, other)
          == (old self).bookings(now, when, other) + Int(when == turn and other == entry)
      }
    }
  }

  edit page = @pages[turn & (page_count - 1)]
  count = page.count
  if count < page_size and turn < now + page_count {
    page.entries[count] = entry
    page.count = count + 1
  } else {
    @postpone(turn, entry)
  }
}

fn Calendar.postpone(edit self, turn: Int, entry: u16) {
  @postponed.push(Postponed { turn, entry })
  @first_postponed_turn = min(@first_postponed_turn, turn)
}

// Each of `items` is in `due` if it's for this turn, and is booked again if it isn't.
spec fn Calendar.has_reviewed(
  self,
  before: Calendar,
  now: Int,
  items: [Postponed],
  due: [u16],
) -> Bool {
  @pages[now.floor_mod(page_count)] == before.pages[now.floor_mod(page_count)]
    and @first_postponed_turn > now
    and (every item in @postponed { item.turn >= @first_postponed_turn })
    and (every entry: u16 {
      due.count_of(entry) == items.count(item => item.turn == now and item.entry == entry)
    })
    and every turn: Int {
      every entry: u16 {
        if turn > now {
          @bookings(now, turn, entry)
            == Calendar { ..before, postponed: [] }.bookings(now, turn, entry)
              + items.count(item => item.turn == turn and item.entry == entry)
        }
      }
    }
}

// Returns the postponed entries that are due now, and books the others again.
fn Calendar.review_postponed(edit self, now: Int) -> List<u16> {
  spec items = old @postponed
  spec is_in_time = now < Int.max_value() and every item in items { item.turn >= now }
  claim if is_in_time { @has_reviewed(old self, now, items, result) }

  var due = List<u16>()
  @first_postponed_turn = Int.max_value()
  for done, item in replace(edit @postponed, []) {
    invariant if is_in_time { @has_reviewed(old self, now, items[..done], due) }

    if item.turn == now { due.push(item.entry) } else { @book(now, item.turn, item.entry) }
  }

  due
}

// Removes this turn's entries, and passes them to `handle` in no particular order.
pub inline fn Calendar.take_due(edit self, now: Int, handle: fn(u16)) {
  if now == @first_postponed_turn {
    for entry in @review_postponed(now) { handle(entry) }
  }

  edit page = @pages[now & (page_count - 1)]
  for entry in page.entries[..page.count] { handle(entry) }
  page.count = 0
}

// A claim can't speak of what's passed to a closure, so those of `take_due` are made here.
pub fn Calendar.take_due_as_list(edit self, now: Int) -> List<u16> {
  proved require 0 <= now < Int.max_value() and @is_past(now - 1)
  claim @is_past(now)

  // Each entry comes out as often as it was booked for this turn, and the later ones are all kept.
  claim every entry: u16 {
    result.count_of(entry) == (old self).bookings(now - 1, now, entry)
  }

  claim every turn: Int {
    every entry: u16 {
      if turn > now {
        @bookings(now, turn, entry) == (old self).bookings(now - 1, turn, entry)
      }
    }
  }

  var due = List<u16>()
  @take_due(now, entry => due.push(entry))
  due
}

// Passes each entry that's still booked to `visit`, in no particular order.
pub fn Calendar.each_entry(self, visit: fn(u16)) {
  for page in @pages {
    for entry in page.entries[..page.count] { visit(entry) }
  }

  for item in @postponed { visit(item.entry) }
}
