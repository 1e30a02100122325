// What the browser keeps. Each tab keeps its own layout from the moment that it opens, and a new
// tab begins with the one that was last changed in any.
import storage
import ./layout { Layout }
import ./undo
import ./world { World }

// Someone who has changed nothing isn't told that a save failed.
live saved_here = storage.slot("layout", Layout {}, area: :session, shows_notice: undo.can_undo)
live saved_last = storage.slot("last layout", Layout {})

pub live after_reload = @saved_here.value

pub fn open_world() -> World {
  world = World(saved: @saved_here.found else @saved_last.found)
  keep_for_this_tab(world.layout())
  world
}

// This is for a layout that came about with nobody's change.
pub fn keep_for_this_tab(take layout: Layout) { @saved_here.set(layout) }

pub fn keep_change(take layout: Layout) {
  @saved_here.set(layout)
  @saved_last.set(layout)
}
