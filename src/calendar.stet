// The things that are due to happen, in order of time, and then of when they were added.

// A number is a car's index.
pub type Event =
  | reaches_street(Int)
  | tires_of_street(Int)
  | tires_of_search(Int)
  // The car has finished whatever it was doing, which its place shows.
  | is_ready(Int)
  | barrier_ready

type Entry { at: Int, order: Int, event: Event }

fn is_earlier(a: Entry, b: Entry) -> Bool { (a.at, a.order) < (b.at, b.order) }

pub type Calendar { entries: Heap<Entry> = Heap(), added: Int = 0 }

pub fn Calendar.new() -> Calendar { Calendar {} }

pub fn Calendar.add(edit self, at: Int, event: Event) {
  @entries.push(Entry { at, order: @added, event }, is_earlier)
  @added += 1
}

pub fn Calendar.next_time(self) -> Int? { @entries.peek()?.at }

// Removes and returns the next event, if it's due by `now`.
pub fn Calendar.pop_due(edit self, now: Int) -> Event? {
  if try @next_time() > now { return none }
  @entries.pop(is_earlier)?.event
}
