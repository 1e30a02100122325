// The bar along the top: what to do, how long each field has taken, and the time of night.
import ./colors
import ./grounds
import ./night { Outcome }
import ./report { Report }
import ./session
import ./tinted { Tinted }
import ./words

const steps_per_hour = 4
const most_labels = 10

pub view Header() {
  news = session.news

  <header>
    <hgroup>
      <h1>"Zipping Out of the Field"</h1>
      <p role="status">{advice()}</p>
    </hgroup>
    <TimeScale news={news}/>
    <div class="clock">
      <time>{words.time_of_night(news.hours)}</time>
      <small>
        if news.seconds_to_next is some(seconds) {
          "Next night in {seconds} s"
        } else {
          "{(grounds.car_count - news.gone).with_commas()} still to leave"
        }
      </small>
    </div>
  </header>
}

fn advice() -> Text {
  fortunes = session.news.fortunes
  if session.news.seconds_to_next is none or fortunes.size < 2 {
    return "Drag across a field to draw a lane, or from a gate's striped bar to open it. Press a sign to set a merge."
  }

  ranked = fortunes.sorted_by(fortune => fortune.hours)
  (luckiest, unluckiest) = (ranked[0], ranked[ranked.size - 1])
  gap = words.duration(unluckiest.hours - luckiest.hours)
  "Everyone's out. The {colors.name_of(unluckiest.track)} cars took {gap} longer than the {colors.name_of(luckiest.track)} ones to get to the gate."
}

// This is the key to the grass's colors, and a chart too, with a dot for each field's mean time to
// the gate. That can be longer than the colors go, and the scale then runs on in the last of them.
view TimeScale(news: Report) {
  (tonight, last_night) = (news.fortunes, news.last_night)
  means = tonight.map(fortune => fortune.hours)
  length = max((means + last_night).max() else 0, colors.longest_hours).ceil()
  hours_shown = length.to_int_clamped()
  steps_per_label = steps_per_hour * hours_shown.ceil_div(most_labels)

  <figure>
    <figcaption>
      <div>
        "Mean " <span class="wide-only">"time "</span> "to the gate: "
        <b class="tonight">{words.range(means)}</b>
        if news.outcome is some(outcome) { <AllCars outcome={outcome}/> }
      </div>
      if not last_night.is_empty() {
        <div>
          "Last night" <span class="wide-only">", to the gate"</span> ": "
          <b class="last-night">{words.range(last_night)}</b>
          if news.last_outcome is some(outcome) { <AllCars outcome={outcome}/> }
        </div>
      }
    </figcaption>
    <small class="key">"Grass: wait to pull out"</small>
    <div class="scale" aria-hidden="true">
      for fortune in tonight {
        <Tinted track={fortune.track} class="dot" style.left="{fortune.hours / length * 100}%">
          ""
        </Tinted>
      }
      for k, hours in last_night key k {
        <span class="mark" style.left="{hours / length * 100}%"></span>
      }
      for step in 0..hours_shown * steps_per_hour {
        (red, green, blue) = colors.bytes_of(colors.of_wait((F32(step) + 0.5) / steps_per_hour))
        <span class="step" style.background-color="rgb({red} {green} {blue})">
          if step % steps_per_label == 0 { "{step / steps_per_hour}h" }
        </span>
      }
    </div>
  </figure>
}

view AllCars(outcome: Outcome) {
  <div class="all-cars">
    "All cars: " <b>{words.duration(outcome.mean_hours)}</b> ", last at "
    <b>{words.time_of_night(outcome.last_hours)}</b>
  </div>
}
