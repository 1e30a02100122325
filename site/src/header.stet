// The bar along the top: what to do, how long each field has taken, and the time of night.
import ./colors
import ./grounds
import ./report { Fortune }
import ./session
import ./signs { Tinted }
import ./words

const key_steps = 28

pub view Header() {
  news = session.news

  <header>
    <hgroup>
      <h1>"Zipping Out of the Field"</h1>
      <p role="status">{advice()}</p>
    </hgroup>
    <WaitScale tonight={news.fortunes} last_night={news.last_night}/>
    <div class="clock">
      <time>{words.time_of_night(news.hours)}</time>
      <small>
        if news.seconds_to_next is some(seconds) {
          "Next night in {seconds} s"
        } else {
          "{(grounds.car_count - news.gone).with_commas()} still to leave"
        }
      </small>
    </div>
  </header>
}

fn advice() -> Text {
  fortunes = session.news.fortunes
  if session.news.seconds_to_next is none or fortunes.size < 2 {
    return "Drag across a field to draw an exit lane. Press a sign to change how its merge takes turns."
  }

  ranked = fortunes.sorted_by(fortune => fortune.hours)
  (luckiest, unluckiest) = (ranked[0], ranked[ranked.size - 1])
  gap = words.duration(unluckiest.hours - luckiest.hours)
  "Everyone's out. The {colors.name_of(unluckiest.track)} cars took {gap} longer than the {colors.name_of(luckiest.track)} ones to get to the gate."
}

// This is the key to the grass's colors, and a chart too, with a dot for each field's mean
// time to the gate.
view WaitScale(tonight: [Fortune], last_night: [F32]) {
  <figure>
    <figcaption>
      <span>
        "Mean time to the gate: "
        <b class="tonight">{words.range(tonight.map(fortune => fortune.hours))}</b>
      </span>
      if not last_night.is_empty() {
        <span>"Last night, to the gate: " <b class="last-night">{words.range(last_night)}</b></span>
      }
    </figcaption>
    <div class="scale" aria-hidden="true">
      for fortune in tonight {
        <Tinted track={fortune.track} class="dot" style.left="{percent(fortune.hours)}%">""</Tinted>
      }
      for k, hours in last_night key k { <span class="mark" style.left="{percent(hours)}%"></span> }
      for step in 0..key_steps {
        (red, green, blue) =
          colors.bytes_of(colors.of_wait((F32(step) + 0.5) / key_steps * colors.longest_hours))
        <span class="step" style.background-color="rgb({red} {green} {blue})">
          if step % 4 == 0 { "{step / 4}h" }
        </span>
      }
    </div>
  </figure>
}

fn percent(hours: F32) -> F32 { min(hours / colors.longest_hours, 1) * 100 }
