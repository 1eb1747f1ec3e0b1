// The dialog that shows the album, and Recent beside it.
import icons { Icon }
import widgets/dialog
import ./album
import ./entries { album_size }
import ./miniature { Miniature }
import ./pattern { Pattern }
import ./session

var is_open = false

pub fn open_gallery() {
  album.refresh()
  @is_open = true
}

// Whether a pattern is opened from here or by a link, the dialog would hide it.
task make_way {
  restart on session.starts

  @is_open = false
}

// A double click on a card or its bin counts once, since by its second click another card may have
// moved under the pointer. The album is still open then, so clicks.stet has no say in it.
fn is_repeat(click: PointerEvent) -> Bool { click.click_count > 1 }

pub view Gallery() {
  if @is_open {
    <dialog.Dialog class="gallery" aria-label="Your patterns" on.close={@is_open = false}>
      <button class="ghost icon close" aria-label="Close" on.click={@is_open = false}>
        <Icon name={icons.x}/>
      </button>
      <div class="shelves"><Album/><Recent/></div>
    </dialog.Dialog>
  }
}

view Album() {
  <section id="album" tabindex="-1">
    <header>
      <h2 tabindex="-1" autofocus>"Album"</h2>
      <p>"{album.entries.size} of {album_size}"</p>
    </header>
    if album.entries.is_empty() {
      <p class="vacant">
        "Nothing is kept yet. Press Keep, or the K key, when you like what you see."
      </p>
    }
    <ul>
      for at, entry in album.entries {
        name = "pattern {at + 1}, {summary(entry.pattern)}"
        <li>
          <Card pattern={entry.pattern} name={name}/>
          <button
            class="plain remove"
            aria-label="Remove {name}"
            on.click={if not is_repeat(event) { album.remove(entry.pattern) }}
          >
            <Icon name={icons.trash}/>
          </button>
        </li>
      }
    </ul>
  </section>
}

view Recent() {
  <section id="recent">
    <header><h2>"Recent"</h2><p>"until a reload"</p></header>
    if album.recent.patterns.is_empty() {
      <p class="vacant">
        "When you open a pattern, start over or mirror, the one that you leave waits here."
      </p>
    }
    <ul>
      for at, pattern in album.recent.patterns key pattern.code() {
        <li><Card pattern={pattern} name="recent pattern {at + 1}, {summary(pattern)}"/></li>
      }
    </ul>
  </section>
}

fn summary(pattern: Pattern) -> Text {
  "side {pattern.pile.outline.side}, {pattern.pile.cubes.with_noun("cube", "cubes")}"
}

view Card(pattern: Pattern, name: Str) {
  <button
    class="plain open"
    aria-label="Open {name}"
    on.click={if not is_repeat(event) { session.open(pattern) }}
  >
    <Miniature pattern={pattern}/>
    <span>"Side {pattern.pile.outline.side}"</span>
    <small>{pattern.pile.cubes.with_noun("cube", "cubes")}</small>
  </button>
}
