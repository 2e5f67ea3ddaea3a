// How much longer senders wait for subscribers that are too slow. They all share it, so many cost
// no more than one does.
must only panic explicitly

const max_patience = 1500ms
const renewal = 1m  // It's whole again this long after it was last spent.

pub type Patience {
  left: Duration = max_patience,
  spent_until: MonotonicTime = MonotonicTime.distant_past(),
}

pub fn Patience.new() -> Patience { Patience {} }

// Counts a wait, apart from any of it that's been counted for another subscriber. Returns whether
// there's patience left.
pub fn Patience.spend(edit self, start: MonotonicTime, end: MonotonicTime) -> Bool {
  if end - @spent_until >= renewal { @left = max_patience }
  if @left > 0s and end > @spent_until {
    @left -= end - max(start, @spent_until)
    @spent_until = end
  }

  @left > 0s
}
