// A link is the page's address, with a pattern's code after its #.
import browser
import router
import widgets/dialog
import widgets/toasts
import ./pattern { Pattern }
import ./session

// The clipboard is behind a port, so that a test can have it refuse.
pub port Copier {
  write(text: Str) within 10s -> copied | refused
}

pub data BrowserCopier {}

pub BrowserCopier is Copier {
  fn write(self, text: Str) -> Copier.write {
    if await Clipboard.write(text) { :copied } else { :refused }
  }
}

// A link that the browser wouldn't copy.
var uncopied: Text? = none

task open_link {
  restart on router.fragment()

  code = router.fragment()
  if not code.is_empty() { open_code(code) }

  // If a query stayed in the address, pasting a link would load the page afresh. If the code did,
  // pasting the same link again would do nothing.
  if safe_href(bare_address()) is some(bare) { router.replace(bare) }
}

fn open_code(code: Str) {
  match Pattern.read(code) {
    some(pattern) if router.arrival == :loaded => session.begin_with(pattern)
    some(pattern) => session.open(pattern)
    none => toasts.show("That link doesn't hold a pattern.")
  }
}

// This has the origin, since by itself a path that begins with two slashes would name another site.
fn bare_address() -> Text { window.origin + window.location.pathname }

pub action copy_link() {
  restart if running

  link = "{bare_address()}#{session.pattern().code()}"
  if await Copier.write(link) is :copied {
    toasts.show("Link copied.", duration: 3s)
  } else {
    @uncopied = link
  }
}

pub view LinkToCopy() {
  if @uncopied is some(link) {
    <dialog.Dialog class="link-to-copy" aria-label="Your link" on.close={@uncopied = none}>
      <h2>"Your link"</h2>
      <p>"This browser wouldn't copy it, so copy it from here."</p>
      <input aria-label="Link" readonly autofocus value={link} on.mount={element.select()}/>
      <footer><button on.click={@uncopied = none}>"Close"</button></footer>
    </dialog.Dialog>
  }
}
