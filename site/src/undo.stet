// What Undo takes back. Each wish that changes the layout is one step, except that a drag of a
// slider adds to its own step, for as long as that's the latest and no other drag has begun.
import ./layout { Layout }
import ./wishes { Wish }

// A step `is_open` if the drag that made it may add to it.
data Step { before: Layout, is_open: Bool }

// The latest is last.
var steps: List<Step> = []

pub live can_undo = not @steps.is_empty()

// Call this for each wish that has changed the layout.
pub fn record(wanted: Wish, take before: Layout) {
  is_drag = wanted is :drag(_)
  adds_to_latest = is_drag and @steps.last() is some(latest) and latest.is_open
  if wanted != :undo and not adds_to_latest { @steps.push(Step { before, is_open: is_drag }) }
}

pub fn begin_drag() {
  for edit step in @steps { step.is_open = false }
}

// Takes off the latest step, and returns the layout as it was before that.
pub fn step_back() -> Layout? { @steps.pop()?.before }
