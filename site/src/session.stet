// Runs the world. The rest of the page sends it wishes, which it grants at the next frame.
import browser
import gpu
import graphics
import shading { Vec2 }
import storage
import widgets/toasts
import ./hand
import ./layout { Layout }
import ./plans { Plan }
import ./report { Report, Sign }
import ./scene { Scene }
import ./settings { Manner }
import ./world { Pace, World }
import ./zipper { Branch, Ratio, Turns }

const report_gap_ms = 200.0

// All the slides of one drag have the same number for `drag`, and one by a key has none.
pub type Wish =
  | draw_lane(List<Vec2>)
  | ask_about(Vec2)
  | set_manner(track: Int, manner: Manner)
  | slide(track: Int, branch: Branch, turns: Turns, drag: Int?)
  | set_all(Manner)
  | set_pace(Pace)
  | start_night
  | remove_last_lane
  | use_plan(Plan)
  | undo

// This is none until the browser has answered, and again for a moment if the GPU is lost.
pub var has_gpu: Bool? = none

// A Scene is no use after a loss, even if the GPU is back by the next frame.
var gpus_lost = 0

pub var news = Report {}

var wishes: List<Wish> = []

pub data Slider { track: Int, branch: Branch }

// A slider that's being held. That sets nothing until its knob has moved.
data Grip { slider: Slider, turns: Turns, has_moved: Bool }

// The one that moved last is last.
var grips: List<Grip> = []

// This gives each drag of a slider a number of its own.
var drags_begun = 0

// A change that one Undo takes back. A whole drag of a slider is one.
data Step { before: Layout, drag: Int? }

// The latest is last.
var earlier: List<Step> = []
pub live can_undo = not @earlier.is_empty()

// Each tab keeps its own layout from the moment that it opens, and a new tab begins with the one
// that was last changed in any. Someone who has changed nothing isn't told that a save failed.
live saved_here = storage.slot("layout", Layout {}, area: :session, shows_notice: @can_undo)
live saved_last = storage.slot("last layout", Layout {})

// Once there's news, a reload would give the settings that it shows, however they came about.
tested claim @news.gateways.is_empty()
  or (@news.usual == @saved_here.value.usual
    and @news.lane_count == @saved_here.value.lanes.size
    and @news.signs.all(sign => sign.manner == @saved_here.value.lanes[sign.track - 1].manner))

// A slider that's being dragged has the last word, whatever else is wished meanwhile.
pub fn wish(take wanted: Wish) {
  @wishes.push(wanted)
  follow_grips()
}

fn follow_grips() {
  for grip in @grips {
    if not grip.has_moved { continue }
    @wishes.push(:slide(grip.slider.track, grip.slider.branch, grip.turns, @drags_begun))
  }
}

// Where a slider's knob is being held, if it is.
pub fn held_at(slider: Slider) -> Turns? {
  @grips.first_where(grip => grip.slider == slider)?.turns
}

pub fn hold(slider: Slider, turns: Turns) {
  @drags_begun += 1
  let_go(slider)
  @grips.push(Grip { slider, turns, has_moved: false })
}

pub fn let_go(slider: Slider) { @grips.retain(grip => grip.slider != slider) }

pub fn move_knob(slider: Slider, turns: Turns) {
  if held_at(slider) is none {
    return wish(:slide(slider.track, slider.branch, turns, none))
  }

  let_go(slider)
  @grips.push(Grip { slider, turns, has_moved: true })
  follow_grips()
}

// Where a merge's knobs belong. That can't wait for the news: a knob would be put back after each
// move, and the browser doesn't report a move to where the knob already is.
pub fn knobs_of(sign: Sign) -> Ratio {
  var ratio = settings.fit_to_sliders(sign.standing.ratio)
  for wanted in @wishes {
    if wanted is :slide(track, branch, turns, _) and track == sign.track {
      ratio = ratio.with_turns(branch, turns)
    }
  }

  ratio
}

// A browser may take its GPU away, as after a long sleep. The world then waits for it to come back.
pub fn run(canvas: HTMLCanvasElement) {
  var world = World(saved: @saved_here.found else @saved_last.found)
  @saved_here.set(world.layout())
  loop {
    _ = await Window.next_frame()
    if @has_gpu == true { await show(edit world, canvas) }
  }
}

task find_gpu {
  loop {
    @has_gpu = await gpu.start()
    if @has_gpu == true {
      await gpu.lost()
      @has_gpu = none
      @gpus_lost += 1
    }

    await sleep(2s)
  }
}

fn show(edit world: World, canvas: HTMLCanvasElement) {
  lost_before = @gpus_lost
  var picture = Scene(world.grounds), last_frame = await Window.next_frame(), next_report = 0.0
  loop {
    now = await Window.next_frame()
    if @gpus_lost != lost_before { return }

    granted = replace(edit @wishes, [])
    for wanted in granted { grant_and_save(edit world, wanted) }
    night_before = world.night_number

    // A hidden tab gets no frames, so the gap is limited.
    ticks = world.step(F32(min(now - last_frame, 500.0) / 1000.0))
    last_frame = now

    // A night that begins by itself may take its turn at being marshaled. That's nobody's change.
    is_new_night = world.night_number != night_before
    if is_new_night { @saved_here.set(world.layout()) }
    if now >= next_report or is_new_night or not granted.is_empty() {
      @news = Report.of(world)
      next_report = now + report_gap_ms
    }

    graphics.resize_to_display(canvas)
    hand.fit_window()
    picture.follow(world, ticks)
    picture.draw(canvas, world, hand.lens, hand.stroke)
  }
}

fn grant_and_save(edit world: World, wanted: Wish) {
  before = world.layout()
  grant(edit world, wanted)
  after = world.layout()
  if after == before { return }
  drag = if wanted is :slide(_, _, _, number) { number } else { none }
  is_same_drag = drag is not none and drag == @earlier.last()?.drag
  if wanted != :undo and not is_same_drag { @earlier.push(Step { before, drag }) }
  @saved_here.set(after)
  @saved_last.set(after)
}

fn grant(edit world: World, wanted: Wish) {
  match wanted {
    :draw_lane(stroke) => world.draw_lane(stroke) catch refusal { toasts.show(refusal.advice) }
    :ask_about(place) => if report.about_spot(place, world) is some(text) { toasts.show(text) }
    // The lane may have been removed since its sign was drawn.
    :set_manner(track, manner) => if track < world.manners.size { world.set_manner(track, manner) }
    :slide(track, branch, turns, _) => slide(edit world, track, branch, turns)
    :set_all(manner) => world.set_all(manner)
    :set_pace(pace) => world.pace = pace
    :start_night => world.start_night()
    :remove_last_lane => world.remove_last_lane()
    :use_plan(plan) => world.use_plan(plan)
    :undo => if @earlier.pop() is some(step) { world.use_layout(step.before) }
  }
}

// The other branch's turns come from the world, since a quick drag gets ahead of the news.
fn slide(edit world: World, track: Int, branch: Branch, turns: Turns) {
  standing = world.night.traffic.survey().first_where(at => at.track == track) else return
  world.set_manner(
    track,
    :by_hand(settings.fit_to_sliders(standing.ratio).with_turns(branch, turns)),
  )
}
