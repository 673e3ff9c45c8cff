// The single line of cars outside the entrance, and the record of when it built up.

// An unbroken period in which cars were waiting in the street.
pub data StreetQueue {
  began_at: Int,
  // It's none while there's still a queue.
  ended_at: Int?,
  // The most cars that were waiting at once.
  longest: Int,
}

pub type Street {
  waiting: Set<Int> = Set(),
  // The cars in order of arrival. One that pulls out of the middle stays listed until it comes to
  // the front, so that leaving is quick however long the line is.
  line: Deque<Int> = Deque(),
  pub readonly queues: List<StreetQueue> = [],
}

pub fn Street.new() -> Street { Street {} }

pub fn Street.length(self) -> Int { @waiting.size }

pub fn Street.has(self, car: Int) -> Bool { @waiting.has(car) }

pub fn Street.first(self) -> Int? { @line.first() }

pub fn Street.join(edit self, car: Int) {
  @waiting.add(car)
  @line.push_back(car)
}

pub fn Street.leave(edit self, car: Int) {
  _ = @waiting.swap_remove(car)
  while @line.first() is some(front) and not @waiting.has(front) { @line.pop_front() }
}

// Call this at the end of a second, so that a car that drove straight in isn't counted as a queue.
pub fn Street.record(edit self, now: Int) {
  length = @length()
  if edit @queues.last() is some(queue) and queue.ended_at is none {
    queue.longest = max(queue.longest, length)
    if length == 0 { queue.ended_at = now }
  } else if length > 0 {
    @queues.push(StreetQueue { began_at: now, ended_at: none, longest: length })
  }
}
