// The dialog that shows the album, and Recent beside it.
import icons { Icon }
import widgets/dialog
import ./album
import ./entries { album_size }
import ./miniature { Miniature }
import ./pattern { Pattern }
import ./session

var shows_gallery = false

pub fn open_gallery() {
  album.refresh()
  @shows_gallery = true
}

// Whether a pattern is opened from here or by a link, the dialog would hide it.
task make_way {
  restart on session.starts

  @shows_gallery = false
}

pub view Gallery() {
  if @shows_gallery {
    <dialog.Dialog class="gallery" aria-label="Your patterns" on.close={@shows_gallery = false}>
      <button class="ghost icon close" aria-label="Close" on.click={@shows_gallery = false}>
        <Icon name={icons.x}/>
      </button>
      <div class="shelves"><Album/><Recent/></div>
    </dialog.Dialog>
  }
}

view Album() {
  <section id="album" tabindex="-1">
    <header>
      <h2 tabindex="-1" autofocus>"Album"</h2>
      <p>"{album.entries.size} of {album_size}"</p>
    </header>
    if album.entries.is_empty() {
      <p class="vacant">
        "Nothing is kept yet. Press Keep, or the K key, when you like what you see."
      </p>
    }
    <ul>
      for at, entry in album.entries {
        name = "pattern {at + 1}, {summary(entry.pattern)}"
        <li>
          <Card pattern={entry.pattern} name={name}/>
          <button
            class="plain remove"
            aria-label="Remove {name}"
            on.click={album.remove(entry.pattern)}
          >
            <Icon name={icons.trash}/>
          </button>
        </li>
      }
    </ul>
  </section>
}

view Recent() {
  <section id="recent">
    <header><h2>"Recent"</h2><p>"until a reload"</p></header>
    if session.recent.patterns.is_empty() {
      <p class="vacant">
        "When you open a pattern or start over, the one that you leave waits here."
      </p>
    }
    <ul>
      for at, pattern in session.recent.patterns key pattern.code() {
        <li><Card pattern={pattern} name="recent pattern {at + 1}, {summary(pattern)}"/></li>
      }
    </ul>
  </section>
}

fn summary(pattern: Pattern) -> Text {
  "side {pattern.pile.outline.side}, {pattern.pile.cubes.with_noun("cube", "cubes")}"
}

view Card(pattern: Pattern, name: Str) {
  <button class="plain open" aria-label="Open {name}" on.click={session.open(pattern)}>
    <Miniature pattern={pattern}/>
    <span>"Side {pattern.pile.outline.side}"</span>
    <small>{pattern.pile.cubes.with_noun("cube", "cubes")}</small>
  </button>
}
