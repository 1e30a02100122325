// Runs the world. The rest of the page sends it wishes, which it grants at the next frame.
import browser
import gpu
import graphics
import storage
import widgets/toasts
import ./hand
import ./layout { Layout }
import ./report { Report }
import ./scene { Scene }
import ./settings { Slide }
import ./sliders
import ./undo
import ./wishes { Wish }
import ./world { World }

const report_gap_ms = 200.0

// This is none until the browser has answered, and again for a moment if the GPU is lost.
pub var has_gpu: Bool? = none

// A Scene is no use after a loss, even if the GPU is back by the next frame.
var gpus_lost = 0

pub var news = Report {}

// Each tab keeps its own layout from the moment that it opens, and a new tab begins with the one
// that was last changed in any. Someone who has changed nothing isn't told that a save failed.
live saved_here = storage.slot("layout", Layout {}, area: :session, shows_notice: undo.can_undo)
live saved_last = storage.slot("last layout", Layout {})

// Once there's news, a reload would give the settings that it shows, however they came about.
tested claim @news.gateways.is_empty()
  or (@news.usual == @saved_here.value.usual
    and @news.lane_count == @saved_here.value.lanes.size
    and @news.signs.all(sign => sign.manner == @saved_here.value.lanes[sign.track - 1].manner))

pub fn wish(take wanted: Wish) {
  wishes.add(wanted)
  sliders.have_last_word()
}

// A browser may take its GPU away, as after a long sleep. The world then waits for it to come back.
pub fn run(canvas: HTMLCanvasElement) {
  var world = World(saved: @saved_here.found else @saved_last.found)
  @saved_here.set(world.layout())
  loop {
    _ = await Window.next_frame()
    if @has_gpu == true { await show(edit world, canvas) }
  }
}

task find_gpu {
  loop {
    @has_gpu = await gpu.start()
    if @has_gpu == true {
      await gpu.lost()
      @has_gpu = none
      @gpus_lost += 1
    }

    await sleep(2s)
  }
}

fn show(edit world: World, canvas: HTMLCanvasElement) {
  lost_before = @gpus_lost
  var picture = Scene(world.grounds), last_frame = await Window.next_frame(), next_report = 0.0
  loop {
    now = await Window.next_frame()
    if @gpus_lost != lost_before { return }

    granted = wishes.take_all()
    for wanted in granted { grant_and_save(edit world, wanted) }
    night_before = world.night_number

    // A hidden tab gets no frames, so the gap is limited.
    ticks = world.step(F32(min(now - last_frame, 500.0) / 1000.0))
    last_frame = now

    // A night that begins by itself may take its turn at being marshaled. That's nobody's change.
    is_new_night = world.night_number != night_before
    if is_new_night { @saved_here.set(world.layout()) }
    if now >= next_report or is_new_night or not granted.is_empty() {
      @news = Report.of(world)
      next_report = now + report_gap_ms
    }

    graphics.resize_to_display(canvas)
    hand.fit_window()
    picture.follow(world, ticks)
    picture.draw(canvas, world, hand.lens, hand.stroke)
  }
}

fn grant_and_save(edit world: World, wanted: Wish) {
  before = world.layout()
  grant(edit world, wanted)
  after = world.layout()
  if after == before { return }
  undo.record(wanted, before)
  @saved_here.set(after)
  @saved_last.set(after)
}

fn grant(edit world: World, wanted: Wish) {
  match wanted {
    :draw_lane(stroke) => world.draw_lane(stroke) catch refusal { toasts.show(refusal.advice) }
    :ask_about(place) => if report.about_spot(place, world) is some(text) { toasts.show(text) }
    // The lane may have been removed since its sign was drawn.
    :set_manner(track, manner) => if track < world.manners.size { world.set_manner(track, manner) }
    :slide(slide) | :drag(slide) => grant_slide(edit world, slide)
    :begin_drag => undo.begin_drag()
    :set_all(manner) => world.set_all(manner)
    :set_pace(pace) => world.pace = pace
    :start_night => world.start_night()
    :remove_last_lane => world.remove_last_lane()
    :use_plan(plan) => world.use_plan(plan)
    :undo => if undo.step_back() is some(layout) { world.use_layout(layout) }
  }
}

// The other branch's turns come from the world, since a quick drag gets ahead of the news.
fn grant_slide(edit world: World, slide: Slide) {
  track = slide.slider.track
  standing = world.night.traffic.survey().first_where(at => at.track == track) else return
  world.set_manner(track, :by_hand(slide.applied_to(standing.ratio)))
}
