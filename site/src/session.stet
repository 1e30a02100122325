// Runs the world, a frame at a time. The rest of the page sends it wishes, and reads its news.
import browser
import graphics
import widgets/toasts
import ./gpu_watch
import ./hand
import ./report { Report }
import ./saving
import ./scene { Scene }
import ./settings { Slide }
import ./sliders
import ./undo
import ./wishes { Wish }
import ./world { World }

const report_gap_ms = 200.0

pub var news = Report {}

// Once there's news, a reload would give the settings that it shows, however they came about.
tested claim @news.gateways.is_empty()
  or (@news.usual == saving.after_reload.usual
    and @news.lane_count == saving.after_reload.lanes.size
    and @news.signs.all(sign => sign.manner == saving.after_reload.lanes[sign.track - 1].manner))

pub fn wish(take wanted: Wish) {
  wishes.add(wanted)
  sliders.have_last_word()
}

// While there's no GPU, the world waits for it to come back.
pub fn run(canvas: HTMLCanvasElement) {
  var world = saving.open_world()
  loop {
    _ = await Window.next_frame()
    if gpu_watch.has_gpu == true { await show(edit world, canvas) }
  }
}

// Plays and draws one frame after another, until the GPU is lost.
fn show(edit world: World, canvas: HTMLCanvasElement) {
  losses_before = gpu_watch.losses
  var picture = Scene(world.grounds), last_frame = await Window.next_frame(), next_report = 0.0
  loop {
    now = await Window.next_frame()
    if gpu_watch.losses != losses_before { return }

    // A hidden tab gets no frames, so the gap is limited.
    (ticks, has_news) = play_frame(edit world, F32(min(now - last_frame, 500.0) / 1000.0))
    last_frame = now
    if has_news or now >= next_report {
      @news = Report.of(world)
      next_report = now + report_gap_ms
    }

    graphics.resize_to_display(canvas)
    hand.fit_window()
    picture.follow(world, ticks)
    picture.draw(canvas, world, hand.lens, hand.stroke)
  }
}

// Grants the wishes that are waiting, and lets the time pass. Returns how many ticks that was, and
// whether there's news that can't wait for the next report.
fn play_frame(edit world: World, seconds: F32) -> (F32, Bool) {
  granted = wishes.take_all()
  for wanted in granted {
    before = world.layout()
    grant(edit world, wanted)
    after = world.layout()
    if after == before { continue }
    undo.record(wanted, before)
    saving.keep_change(after)
  }

  // A night that begins by itself may take its turn at being marshaled.
  night_before = world.night_number
  ticks = world.step(seconds)
  is_new_night = world.night_number != night_before
  if is_new_night { saving.keep_for_this_tab(world.layout()) }
  (ticks, is_new_night or not granted.is_empty())
}

fn grant(edit world: World, wanted: Wish) {
  match wanted {
    :draw_lane(stroke) => world.draw_lane(stroke) catch refusal { toasts.show(refusal.advice) }
    :ask_about(place) => if report.about_spot(place, world) is some(text) { toasts.show(text) }
    // The lane may have been removed since its sign was drawn.
    :set_manner(track, manner) => if track < world.manners.size { world.set_manner(track, manner) }
    :slide(slide) | :drag(slide) => grant_slide(edit world, slide)
    :begin_drag => undo.begin_drag()
    :set_all(manner) => world.set_all(manner)
    :set_pace(pace) => world.pace = pace
    :start_night => world.start_night()
    :remove_last_lane => world.remove_last_lane()
    :use_plan(plan) => world.use_plan(plan)
    :undo => if undo.step_back() is some(layout) { world.use_layout(layout) }
  }
}

// The other branch's turns come from the world, since a quick drag gets ahead of the news.
fn grant_slide(edit world: World, slide: Slide) {
  track = slide.slider.track
  standing = world.night.traffic.survey().first_where(at => at.track == track) else return
  world.set_manner(track, :by_hand(slide.applied_to(standing.ratio)))
}
