// What a reload brings back, in one tab or in several.
import random
import shading { vec2 }
import test_tabs { css }
import ../gates { Gate }
import ./visitor {
  Change, await_next_night, draw, is_lit, layout_shown, make, open_world, press_each, ratio_at,
  reload, set_turns, signs_at_end,
}

with test_tabs

test "every change to the lanes or their ratios outlasts a reload" {
  set_time_limit(24m)
  tab = open_world()
  for change in Change.all {
    before = layout_shown(tab)
    make(tab, change)
    after = layout_shown(tab)
    reload(tab)
    expect after != before and layout_shown(tab) == after
  }
}

test "a reload gives the same night as New night does" {
  set_time_limit(6m)
  tab = open_world()
  set_turns(tab, "red", "from behind", 10)
  tab.click("New night")
  signs = signs_at_end(tab)
  expect signs[..3] == ["6 h 46", "3 h 56", "1 h 24"]
  reload(tab)
  expect signs_at_end(tab) == signs
}

test "a night that was marshaled by itself still is after a reload, and the next is polite" {
  set_time_limit(10m)
  tab = open_world()
  make(tab, :lane)
  await_next_night(tab)
  reload(tab)
  expect is_lit(tab, "Marshal") and signs_at_end(tab)[..2] == ["4 h 33", "3 h 51"]
  await_next_night(tab)
  expect is_lit(tab, "Polite") and signs_at_end(tab)[..2] == ["6 h 29", "1 h 20"]
}

test "a lane that the page saved beside the north gate, before there was one, leaves it shut" {
  set_time_limit(6m)
  old_page = open_world()
  old_page.store(
    :local,
    "last layout",
    `{"lanes":[{"stroke":[[760,40],[760,450]],"manner":"polite"}],"usual":"polite","is_touring":true}`,
  )
  old_page.close()

  tab = open_world()
  for _ in 0..2 {
    reload(tab)
    expect tab.texts(css(".ratio")) == ["1:1"] and tab.count(css(".gate.shut")) == 3
  }

  make(tab, :ratio)
  reload(tab)
  expect tab.texts(css(".ratio")) == ["13:1"] and tab.count(css(".gate.shut")) == 3
}

test "when the browser can't save, the page says so at the first change, and not before" {
  set_time_limit(6m)
  tab = open_world()
  tab.store(:session, "layout", none, is_heard: false)
  tab.set_storage_full(true)
  reload(tab)
  notice = "Your changes couldn't be saved on this device."
  expect tab.stored(:session, "layout") is none and not tab.is_visible(notice)
  make(tab, :lane)
  expect tab.is_visible(notice)
}

test "each tab keeps its own lanes, and a new one begins with those that were changed last" {
  set_time_limit(6m)
  first = open_world()
  make(first, :lane)
  second = open_world()
  expect second.count(css(".ratio")) == 11

  make(second, :plan)
  reload(first)
  expect (first.count(css(".ratio")), second.count(css(".ratio"))) == (11, 13)
}

fn choose_delta_in_another_tab() {
  other = open_world()
  make(other, :plan)
  other.close()
}

test "a tab in which nothing was changed comes back with what it had" {
  set_time_limit(6m)
  first = open_world()
  make(first, :lane)
  draw(first, Gate.west.at, vec2(80, 250))
  make(first, :ratio)
  first.close()

  tab = open_world()
  choose_delta_in_another_tab()
  reload(tab)
  expect tab.count(css(".ratio")) == 11 and ratio_at(tab, "red") == "13:1"
  expect tab.texts(css(".gate.shut b")) == ["North gate", "East gate"]
  expect open_world().count(css(".ratio")) == 13
}

test "a night that begins by itself is kept for its own tab, and isn't a change for a new one" {
  set_time_limit(10m)
  tab = open_world()
  choose_delta_in_another_tab()
  await_next_night(tab)
  other = open_world()
  expect other.texts(css(".ratio")) == List.filled(13, "1:1") and is_lit(other, "Polite")
  reload(tab)
  expect tab.count(css(".ratio")) == 10 and is_lit(tab, "Marshal")
  expect ratio_at(tab, "red") == "≈9.5:1"
}

type TabDeed = replace_with_new | reload | start_night | change

// Every tab gets every deed, in a shuffled order, and has its turn to be reloaded at the end.
fn tab_deeds(seed: u64, tab_count: Size) -> List<(Int, TabDeed)> {
  numbers = List.filled_by(tab_count, k => Int(k))
  var deeds = numbers.flat_map(k => TabDeed.all.map(deed => (k, deed))), dice = random.new(seed)
  dice.shuffle(edit deeds)
  deeds + numbers.map(k => (k, TabDeed.reload))
}

test "whatever is done in any tab, each keeps its own layout, and a new one gets the last change" {
  set_time_limit(10m)
  var tabs = List.filled_by(3, _ => open_world()), own = tabs.map(layout_shown), last = own[0]
  var changes = 0
  for (k, deed) in tab_deeds(1, tabs.size) {
    match deed {
      :replace_with_new => {
        tabs[k].close()
        (tabs[k], own[k]) = (open_world(), last)
      }
      :reload => reload(tabs[k])
      :start_night => press_each(tabs[k], "n")
      :change => {
        make(tabs[k], [Change.lane, :ratio, :plan][changes])
        changes += 1
        last = layout_shown(tabs[k])
        expect last != own[k]
        own[k] = last
      }
    }

    expect tabs.map(layout_shown) == own
  }
}
