import shading { vec2 }

// A straight road, whose gate is at the left.
fn road() -> Track {
  Track { path: Path.through([vec2(0, 400), vec2(1200, 400)], 0), gauge: :road }
}

fn mouth(track: Track) -> Vec2 { track.path.points[0] }

fn is_near(a: Vec2, b: Vec2) -> Bool { (a - b).length() < 4 }

test "a lane joins a little downstream of its stroke, whichever way that was drawn" {
  stroke = each([vec2(600, 100), vec2(600, 400)], [vec2(600, 400), vec2(600, 100)])
  lane = track_from(stroke, [road()])
  expect is_near(lane.tip(), vec2(600, 100)) and is_near(mouth(lane), vec2(555, 400))
  expect lane.junction == Junction { track: 0, slot: 1110 }
  expect 370 < lane.path.at(lane.stop_line).0.y < 375
}

test "a stroke that stops short is carried on, and one that goes too far is cut off" {
  end = each(vec2(600, 100), vec2(600, 200), vec2(600, 600))
  lane = track_from([vec2(600, 100), end], [road()])
  expect is_near(mouth(lane), vec2(555, 400)) and lane.path.points.all(point => point.y <= 400)
}

test "a lane joins the first track that it meets" {
  first = track_from([vec2(600, 100), vec2(600, 400)], [road()])
  second = track_from([vec2(900, 200), vec2(500, 200)], [road(), first])
  expect second.junction?.track == 1
}

test "a stroke from one track to another makes a lane that joins the second" {
  first = track_from([vec2(600, 100), vec2(600, 400)], [road()])
  second = track_from([vec2(600, 200), vec2(900, 200), vec2(900, 400)], [road(), first])
  expect second.junction?.track == 0 and 645 < second.tip().x < 660
}

test "merges keep apart, until there's no room for more" {
  var tracks: List<Track> = [road(), track_from([vec2(600, 100), vec2(600, 400)], [road()])]
  tracks.push(track_from([vec2(600, 700), vec2(600, 400)], tracks))
  expect is_near(mouth(tracks[2]), vec2(505, 400))

  stub = Track { path: Path.through([vec2(0, 400), vec2(60, 400)], 0), gauge: :road }
  expect track_from([vec2(30, 100)], [stub]) fails Refusal.crowded
}

expect track_from([vec2(600, 380), vec2(700, 430)], [road()]) fails Refusal.too_short
expect track_from([], [road()]) fails Refusal.too_short
expect track_from([vec2(600, 100)], List.filled(24, road())) fails Refusal.too_many
