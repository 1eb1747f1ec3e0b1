// The keyboard's shortcuts, and the help that lists them.
import widgets/dialog
import widgets/shortcuts { Command }
import ./album
import ./entries { album_size }
import ./hand { Tool }
import ./held_keys { went_down_without_shift }
import ./paint { Look }
import ./palettes { Theme }
import ./pointing
import ./session
import ./shapes { Shape }

// What a key does while it's held. The up and down arrows also move the cursor, with Shift, so
// letting go of Shift first mustn't turn their repeats into handfuls.
type WhenHeld = repeats | acts_once | repeats_if_unshifted

table Order    | keys: Str     | when_held: WhenHeld   | label: Str {
  pour         | "up"          | :repeats_if_unshifted | "Pour in a handful"
  scoop        | "down"        | :repeats_if_unshifted | "Scoop out a handful"
  cursor_left  | "shift+left"  | :repeats              | "Move the cursor left"
  cursor_right | "shift+right" | :repeats              | "Move the cursor right"
  cursor_up    | "shift+up"    | :repeats              | "Move the cursor up"
  cursor_down  | "shift+down"  | :repeats              | "Move the cursor down"
  click        | "x"           | :acts_once            | "Click at the cursor"
  hold         | "g"           | :acts_once            | "Hold at the cursor, or let go"
  next_tool    | "h"           | :repeats              | "Next hand"
  next_shape   | "o"           | :repeats              | "Next outline"
  pause        | "p"           | :repeats              | "Pause or boil"
  shake        | "s"           | :repeats              | "Shake"
  mirror       | "m"           | :acts_once            | "Mirror the left half onto the right"
  next_look    | "l"           | :repeats              | "Next look"
  next_theme   | "c"           | :repeats              | "Next colors"
  boundary     | "b"           | :repeats              | "Show or hide the boundary"
  tour         | "t"           | :repeats              | "Start or stop the tour"
  keep         | "k"           | :acts_once            | "Keep the pattern in the album"
  help         | "?"           | :repeats              | "Help"
}

const commands = Order.all.map(order => Command { id: order, label: order.label, keys: order.keys })

var listener = shortcuts.Listener()
var shows_help = false

pub fn open_help() { @shows_help = true }

pub fn hear(key: KeyEvent) {
  order = @listener.press(key, commands) else return
  is_meant = match order.when_held {
    :repeats => true
    :acts_once => not key.repeat
    :repeats_if_unshifted => went_down_without_shift(key.key)
  }

  if is_meant { carry_out(order) }
}

fn carry_out(order: Order) {
  match order {
    :pour => session.flow_handful(:pour)
    :scoop => session.flow_handful(:scoop)
    :cursor_left => pointing.move_cursor(-1, 0)
    :cursor_right => pointing.move_cursor(1, 0)
    :cursor_up => pointing.move_cursor(0, -1)
    :cursor_down => pointing.move_cursor(0, 1)
    :click => pointing.click_cursor()
    :hold => pointing.toggle_hold()
    :next_tool => session.set_tool(after(session.tool, Tool.all))
    :next_shape => session.set_shape(next_shape())
    :pause => session.set_pace(if session.world.pace == :still { :boil } else { :still })
    :shake => session.shake()
    :mirror => session.mirror()
    :next_look => session.set_look(after(session.display.look, Look.all))
    :next_theme => session.set_theme(after(session.display.theme, Theme.all))
    :boundary => session.toggle_boundary()
    :tour => session.toggle_tour()
    :keep => album.keep(session.pattern())
    :help => open_help()
  }
}

// This passes over the shapes that a pin would refuse. If that's all the others, it asks for one
// anyway, so that the viewer is told why.
fn next_shape() -> Shape {
  current = session.shape else :pinwheel
  var shape = after(current, Shape.all)
  while shape != current {
    if session.world.pile.can_reshape(shape.outline(session.side)) { return shape }
    shape = after(shape, Shape.all)
  }

  after(current, Shape.all)
}

fn after<T: Equal + Copy>(current: T, all: [T]) -> T {
  all[((all.find(current) else panic("it's one of them")) + 1) % all.size]
}

pub view Help() {
  if @shows_help {
    <dialog.Dialog class="help" aria-label="Help" on.close={@shows_help = false}>
      // Otherwise Close would take the focus, and a short window would open at the bottom.
      <h2 tabindex="-1" autofocus>"Why do the corners freeze?"</h2>
      <p>
        "Every pavement of these three diamonds is also a pile of cubes in the corner of a room. A cube may hop to a neighboring stack only if the stacks still descend like stairs. Of all the piles that allows, very nearly every one has six flat corners, so chance alone finds them."
      </p>
      <p>
        "The white thread parts the tiles that have moved lately from those that haven't, and the fine rings show where it has been. At a boil, an edit also shakes the pile. Choose a gentler pace to sculpt it."
      </p>
      <h3>"Making both sides match"</h3>
      <p>
        <b>"Mirror"</b>
        " makes the right half the mirror image of the left, and goes to Still. Once you shuffle again, the halves go their own ways. It's refused if the outline isn't the same on both sides, or if it would change a pinned stack."
      </p>
      <h3>"Keeping a pattern"</h3>
      <p>
        "A pattern is the pavement as it stands, with its pins, look and colors. "
        <b>"Keep"</b>
        " puts it first in your "
        <b>"Album"</b>
        ", which holds {album_size} and stays in this browser. Choose one there to open it, at Still, or press its bin to remove it. Playing on never changes what you kept."
      </p>
      <p>
        "Beside the album, "
        <b>"Recent"</b>
        " has the last six patterns that you left without keeping, by opening another, starting over or mirroring. One that can't be put back in the album goes there too. They last until a reload."
      </p>
      <p>
        <b>"Copy link"</b>
        " gives an address that opens the pattern in anyone's browser. "
        <b>"Save drawing"</b>
        " downloads an SVG to print, with a key that says how many diamonds of each color to cut."
      </p>
      <h3>"Keys"</h3>
      <shortcuts.Sheet commands={commands}/>
      <footer><button on.click={@shows_help = false}>"Close"</button></footer>
    </dialog.Dialog>
  }
}
