// Where each dispatcher has got to in the history, so that the changes which they have all heard
// can be forgotten. Those would otherwise keep facts that have gone, in memory that subscriptions
// need.
import tasks

shared port Bookmarks = Positions { put, remove, earliest }

default Bookmarks = Positions {}

type Positions { by_bookmark: Map<tasks.Notify, Int> = Map() }

fn Positions.put(edit self, id: tasks.Notify, position: Int) { @by_bookmark[id] = position }

fn Positions.remove(edit self, id: tasks.Notify) { @by_bookmark.swap_remove(id) }

fn Positions.earliest(self) -> Int {
  claim every _, position in @by_bookmark { result <= position }

  var earliest = Int.max_value()
  for _, position in @by_bookmark { earliest = min(earliest, position) }
  earliest
}

// It's taken out however its connection ends.
pub unique type Bookmark {
  id: tasks.Notify,
  pub readonly position: ProofOnly<Int?> = proof_only(none),  // This is none while it's out.
} cleanup Bookmarks.remove(id)

pub fn Bookmark.new() -> Bookmark { Bookmark { id: tasks.Notify.new() } }

pub fn Bookmark.place_at(edit self, position: Int) {
  claim @position == position and last Bookmarks.put(old @id, position) returned _

  Bookmarks.put(@id, position)
  @position = proof_only(some(position))
}

pub fn Bookmark.take_out(edit self) {
  claim @position is none

  Bookmarks.remove(@id)
  @position = proof_only(none)
}

// No dispatcher needs the changes before this position.
pub fn earliest() -> Int {
  claim last Bookmarks.earliest returned position and result == position

  Bookmarks.earliest()
}

test "the earliest bookmark counts, until it's moved, taken out or dropped" {
  var slow = Bookmark(), quick = Bookmark()
  quick.place_at(9)
  slow.place_at(2)
  expect earliest() == 2
  slow.place_at(5)
  expect earliest() == 5
  slow.take_out()
  {
    var leaving = Bookmark()
    leaving.place_at(1)
    expect earliest() == 1
  }

  expect earliest() == 9
}
