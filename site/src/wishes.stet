// What a person can ask of the world. A wish waits here until the next frame grants it.
import shading { Vec2 }
import ./plans { Plan }
import ./settings { Manner, Slide }
import ./world { Pace }

// `slide` comes from a key, and `drag` from a pointer that holds the slider. They set a merge in
// the same way, and only differ in how they're undone, which is also what `begin_drag` is for.
pub type Wish =
  | draw_lane(List<Vec2>)
  | ask_about(Vec2)
  | set_manner(track: Int, manner: Manner)
  | slide(Slide)
  | begin_drag
  | drag(Slide)
  | set_all(Manner)
  | set_pace(Pace)
  | start_night
  | remove_last_lane
  | use_plan(Plan)
  | undo

// The oldest is first.
pub var waiting: List<Wish> = []

pub fn add(take wanted: Wish) { @waiting.push(wanted) }

pub fn take_all() -> List<Wish> { replace(edit @waiting, []) }
