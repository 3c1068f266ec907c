// Tells which keys arrived together, as those do that pile up while the program is busy.
//
// The view's clock is read once for all the keys that are waiting, so those have the same time,
// however long it takes to handle them.
import extra/tui { Event, Key }

// The last key, if it was a plain one, and when it arrived.
pub type Typeahead { key: Key?, at: Duration }

pub fn Typeahead.new() -> Typeahead { Typeahead { key: none, at: 0s } }

// Notes an event, and returns the plain key that came straight before it, if they arrived together.
pub fn Typeahead.note(edit self, event: Event, now: Duration) -> Key? {
  ahead = if @at == now { @key } else { none }
  (@key, @at) = (if event is :key(key, :plain) { some(key) } else { none }, now)
  ahead
}
