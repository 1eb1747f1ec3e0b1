// A link is the page's address, with a pattern's code after its #.
import browser
import router
import widgets/dialog
import widgets/toasts
import ./pattern { Pattern }
import ./session

// The clipboard is behind a port, so that a test can have it refuse.
pub port Copier {
  write(text: Str) within 10s -> copied | refused
}

pub data BrowserCopier {}

pub BrowserCopier is Copier {
  fn write(self, text: Str) -> Copier.write {
    if await Clipboard.write(text) { :copied } else { :refused }
  }
}

// A link that the browser wouldn't copy.
var uncopied: Text? = none

task open_link {
  restart on router.fragment()

  code = router.fragment()
  if code.is_empty() { return }
  match Pattern.read(code) {
    some(pattern) if router.arrival == :loaded => session.begin_with(pattern)
    some(pattern) => session.open(pattern)
    none => toasts.show("That link doesn't hold a pattern.")
  }

  // If the code stayed in the address, pasting the same link again would do nothing.
  if Href.on_this_site(router.url.cut('#').0) is some(bare) { router.replace(bare) }
}

pub action copy_link() {
  restart if running

  link = "{window.origin}{window.location.pathname}#{session.pattern().code()}"
  if await Copier.write(link) is :copied {
    toasts.show("Link copied.", duration: 3s)
  } else {
    @uncopied = link
  }
}

pub view LinkToCopy() {
  if @uncopied is some(link) {
    <dialog.Dialog class="link-to-copy" aria-label="Your link" on.close={@uncopied = none}>
      <h2>"Your link"</h2>
      <p>"This browser wouldn't copy it, so copy it from here."</p>
      <input aria-label="Link" readonly autofocus value={link} on.mount={element.select()}/>
      <footer><button on.click={@uncopied = none}>"Close"</button></footer>
    </dialog.Dialog>
  }
}
