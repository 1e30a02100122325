// The buttons along the bottom of the window, and the keys that do the same.
import icons { Icon }
import widgets/floating
import widgets/menus
import widgets/shortcuts { Command }
import ./plans { Plan }
import ./session
import ./settings { Manner }
import ./undo
import ./wishes { Wish }
import ./world { Pace }

const commands: List<Command<Wish>> = [
  Command { id: :set_all(:polite), label: "Polite", keys: "p" },
  Command { id: :set_all(:marshaled), label: "Marshal", keys: "m" },
  Command { id: :set_pace(:paused), label: "Pause", keys: "1" },
  Command { id: :set_pace(:slow), label: "Slow", keys: "2" },
  Command { id: :set_pace(:steady), label: "Steady", keys: "3" },
  Command { id: :set_pace(:fast), label: "Fast", keys: "4" },
  Command { id: :start_night, label: "New night", keys: "n" },
  Command { id: :undo, label: "Undo", keys: "mod+z" },
]

var listener = shortcuts.Listener()

pub fn press(key: KeyEvent) {
  if @listener.press(key, commands) is some(wanted) { session.wish(wanted) }
}

fn is_everywhere(manner: Manner) -> Bool {
  session.news.usual == manner and session.news.signs.all(sign => sign.manner == manner)
}

pub view Toolbar() {
  <footer>
    <div class="segmented" role="group" aria-label="Every merge">
      <Button
        wish={:set_all(:polite)}
        tip="Every merge takes turns one for one"
        aria-pressed={is_everywhere(:polite)}
      >
        <Icon name={icons.handshake}/>"Polite"
      </Button>
      <Button
        wish={:set_all(:marshaled)}
        tip="Every merge takes turns by the cars behind each branch"
        aria-pressed={is_everywhere(:marshaled)}
      >
        <Icon name={icons.traffic_cone}/>"Marshal"
      </Button>
    </div>
    <div class="segmented" role="group" aria-label="Pace">
      <PaceButton pace={:paused}><Icon name={icons.pause}/></PaceButton>
      <PaceButton pace={:slow}><Icon name={icons.snail}/></PaceButton>
      <PaceButton pace={:steady}><Icon name={icons.play}/></PaceButton>
      <PaceButton pace={:fast}><Icon name={icons.fast_forward}/></PaceButton>
    </div>
    <div class="segmented">
      <LanesMenu/>
      <Button wish={:start_night} tip="Park all the cars again" aria-label="New night">
        <Icon name={icons.rotate_ccw}/><span class="wide-only">"New night"</span>
      </Button>
    </div>
  </footer>
}

view Button(wish: Wish, tip: Str, children: view(), ...button) {
  keys = commands.first_where(command => command.id == wish)?.keys.upper_ascii()
  <button data-tip={tip} data-tip-keys={keys} on.click={session.wish(wish)} ...>children()</button>
}

view PaceButton(pace: Pace, children: view()) {
  <Button
    wish={:set_pace(pace)}
    tip={pace.label}
    aria-label={pace.label}
    aria-pressed={session.news.pace == pace}
  >
    children()
  </Button>
}

view LanesMenu() {
  <menus.Menu aria-label="Lanes" placement={floating.Placement { side: :top }}>
    view label() {
      <Icon name={icons.merge}/><span class="wide-only">"Lanes"</span>
    }
    for plan in Plan.all {
      <menus.MenuItem on.click={session.wish(:use_plan(plan))}>{plan.label}</menus.MenuItem>
    }
    <hr/>
    <menus.MenuItem
      disabled={session.news.lane_count == 0}
      on.click={session.wish(:remove_last_lane)}
    >
      "Start again without the last lane"
    </menus.MenuItem>
    <menus.MenuItem disabled={not undo.can_undo} on.click={session.wish(:undo)}>
      "Undo the last change to a lane or a ratio"
    </menus.MenuItem>
  </menus.Menu>
}
