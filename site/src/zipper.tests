// Spells out the next turns of a merge where both branches are full, as in "msms".
fn busy_turns(edit zipper: Zipper, count: Int) -> Text {
  var turns = ""
  for _ in 0..count {
    turns.add(if zipper.choose(true, true) == some(:main) { "m" } else { "s" })
  }

  turns
}

fn pattern(main: Turns, side: Turns, count: Int) -> Text {
  var zipper = Zipper(Ratio { main, side })
  busy_turns(edit zipper, count)
}

expect pattern(1, 1, 6) == "msmsms"
expect pattern(3, 1, 8) == "mmmsmmms"
expect pattern(1, 3, 8) == "msssmsss"
expect pattern(3, 2, 10) == "mmsmsmmsms"
expect pattern(1, 0, 6) == "mmmmmm" and pattern(0, 5, 6) == "ssssss"

test "an empty branch is passed over, and the round goes on where it left off" {
  var zipper = Zipper(Ratio { main: 2, side: 1 })
  expect busy_turns(edit zipper, 2) == "mm"
  expect zipper.choose(true, false) == some(:main)
  expect zipper.choose(false, false) is none
  expect busy_turns(edit zipper, 2) == "sm"
  expect zipper.choose(false, true) == some(:side)
  expect busy_turns(edit zipper, 2) == "ms"
}

test "a round is split in the ratio, wherever it starts" (main: u8, side: u8, skipped: u8) {
  ratio = each(
    Ratio { main: Int(main) + 1, side: Int(side) + 1 },
    Ratio { main: Int(main) + 1, side: 0 },
    Ratio { main: 0, side: Int(side) + 1 },
  )
  var zipper = Zipper(ratio)
  _ = busy_turns(edit zipper, skipped)
  round = busy_turns(edit zipper, ratio.main + ratio.side)
  expect round.bytes.count(turn => turn == 'm') == ratio.main
}

test "a branch at 0 goes when it has the only car, and is owed nothing afterward" {
  var zipper = Zipper(Ratio { main: 0, side: 2 })
  expect busy_turns(edit zipper, 3) == "sss"
  expect zipper.choose(true, false) == some(:main)
  expect busy_turns(edit zipper, 3) == "sss"
}

test "setting one branch's turns leaves the other's alone, unless both would be 0" {
  (main_only, side_only) = (Ratio { main: 3, side: 0 }, Ratio { main: 0, side: 5 })
  expect Ratio { main: 3, side: 5 }.with_turns(:side, 0) == main_only
  expect Ratio { main: 3, side: 5 }.with_turns(:main, 0) == side_only
  expect main_only.with_turns(:main, 1) == Ratio { main: 1, side: 0 }
  expect side_only.with_turns(:side, 1) == Ratio { main: 0, side: 1 }
  expect main_only.with_turns(:main, 0) == Ratio { main: 0, side: 1 }
  expect side_only.with_turns(:side, 0) == Ratio { main: 1, side: 0 }
}
