// Nights in which a branch is held back, by giving it no turns.
import ./colors
import ./plans { Plan }
import ./report { Report }
import ./whole_nights { drawn, endings, play_out }
import ./words
import ./world { World }
import ./zipper { Ratio, one_for_one }

// A polite night, at the first tick of 22:00.
fn at_ten(plan: Plan) -> World {
  var world = drawn(plan, [])
  play_minutes(edit world, 30)
  expect world.night.traffic.now == 3600
  world
}

// At the slow pace, four seconds are a minute of the night.
fn play_minutes(edit world: World, minutes: Int) {
  world.pace = :slow
  world.step(F32(minutes * 4))
}

fn track_named(color: Str) -> Int {
  List.filled_by(12, k => colors.name_of(k) == color).find(true) else panic("no such color")
}

// The cars to come from behind, and from the side.
fn to_come(world: World, track: Int) -> (Int, Int) {
  sign = Report.of(world).signs.first_where(it => it.track == track) else panic("no such merge")
  (sign.standing.main_cars, sign.standing.side_cars)
}

fn shares_in_words(world: World) -> List<Text> {
  Report.of(world).fortunes.map(fortune => fortune.share.map(words.share) else "merged")
}

test "red stands for an hour at 1:0, and takes every other turn again at 1:1" {
  var world = at_ten(:fishbone)
  red = track_named("red")
  expect to_come(world, red) == (43_483, 2920)
  world.set_manner(red, :by_hand(Ratio { main: 1, side: 0 }))
  expect shares_in_words(world)[..3] == ["1/512", "none", "1/2"]
  play_minutes(edit world, 60)
  expect to_come(world, red) == (36_283, 2920)

  world.set_manner(red, :by_hand(one_for_one))
  expect shares_in_words(world)[red] == "1/2"
  play_minutes(edit world, 10)
  expect to_come(world, red) == (35_683, 2320)
}

test "nine fields stand behind the sky blue merge at 0:1, until sky blue has no cars left" {
  var world = at_ten(:fishbone)
  blue = track_named("sky blue")
  expect to_come(world, blue) == (39_699, 3652)
  world.set_manner(blue, :by_hand(Ratio { main: 0, side: 1 }))
  expect shares_in_words(world)[1..3] == ["1/2", "1/2"]
  expect shares_in_words(world).count(share => share == "none") == 9
  play_minutes(edit world, 30)
  expect to_come(world, blue) == (39_699, 1852)

  play_minutes(edit world, 30)
  expect to_come(world, blue).1 == 0
    and shares_in_words(world)[..4] == ["1/256", "merged", "merged", "1/2"]
  play_out(edit world)
  expect endings(world) == [(50_000, "05:07")]
}

test "behind the north gate, yellow stands at 0:5, and the other gates' fields keep their shares" {
  var world = at_ten(:four_gates)
  (yellow, violet, green) = (track_named("yellow"), track_named("violet"), track_named("green"))
  var wanted = shares_in_words(world)
  (wanted[yellow], wanted[violet], wanted[green]) = ("none", "1/2", "1/2")
  expect to_come(world, violet) == (3490, 8069)

  world.set_manner(violet, :by_hand(Ratio { main: 0, side: 5 }))
  expect shares_in_words(world) == wanted and world.night.tracks[yellow].gate == :north
  play_minutes(edit world, 30)
  expect to_come(world, violet) == (3490, 6269)
}
