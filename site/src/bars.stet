// The bars along the top and the bottom of the window.
import icons { Icon }
import ./session
import ./world { Manner }

pub view Toolbar() {
  <footer>
    <div class="segmented" role="group" aria-label="Every merge">
      <button
        aria-pressed={is_everywhere(:polite)}
        data-tip="Every merge takes turns one for one"
        on.click={session.wish(:set_all(:polite))}
      >
        <Icon name={icons.handshake}/>"Polite"
      </button>
      <button
        aria-pressed={is_everywhere(:marshaled)}
        data-tip="Every merge takes turns by the number of cars behind each branch"
        on.click={session.wish(:set_all(:marshaled))}
      >
        <Icon name={icons.traffic_cone}/>"Marshal"
      </button>
    </div>
  </footer>
}

fn is_everywhere(manner: Manner) -> Bool {
  session.news.usual == manner and session.news.signs.all(sign => sign.manner == manner)
}
