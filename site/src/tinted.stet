// A track's color, for the text and the marks that stand for it.
import ./colors

// Gives what's inside it a track's color, as --tint.
pub view Tinted(track: Int, children: view(), ...span) {
  (red, green, blue) = colors.bytes_of(colors.of_track(track))
  <span style.--tint="rgb({red} {green} {blue})" ...>children()</span>
}
