// The page: it finds a GPU, and steps and draws the world on each frame.
must only panic explicitly

import browser
import gpu
import graphics
import widgets/toasts
import widgets/tooltips
import ./album
import ./clicks
import ./commands { Help, hear }
import ./cursor { CursorRing }
import ./gallery { Gallery }
import ./hand { Hand }
import ./links { BrowserCopier, Copier, LinkToCopy }
import ./panel { Panel }
import ./pointing
import ./scene { Scene }
import ./session
import ./world { World }

with Copier = BrowserCopier {}

// Every change to a World keeps its pinned stacks, and the page doesn't go round that: only
// starting over and opening a pattern make a new world, and only the hand and the Unpin button set
// or pull a pin.
claim never uses World.new except [session.first_world, session.start_over]
claim never uses World.of except [World.new, session.begin_with]
claim never uses session.begin_with except [session.open, links.open_code]
claim never uses World.unpin_all except [session.unpin_all]

claim never uses World.set_pin_near except [
  pointing.press,
  pointing.point,
  pointing.toggle_hold,
  pointing.move_cursor,
]

// Only a knob goes partway to an outline that the pins refuse.
claim never uses World.reshape except [World.glide, Hand.move_to]

// Only a card's own button takes a pattern out of the album, since keeping and putting back
// remove nothing.
claim never uses Storage.set except [album.keep, album.put_back, album.erase]
claim never uses album.erase except [album.remove]
claim never uses album.remove except [gallery.Album]

var screen: HTMLCanvasElement? = none
var has_gpu: Bool? = none

// A browser may take its GPU away, as after a long sleep, and then have none for a while.
task find_gpu {
  loop {
    @has_gpu = await gpu.start()
    if @has_gpu == true {
      await gpu.lost()
      @has_gpu = none
    }

    await sleep(2s)
  }
}

task play {
  run while @has_gpu == true and @screen is some(canvas)
  restart on session.starts

  var scene = Scene(), last_frame = await Window.next_frame()
  loop {
    now = await Window.next_frame()

    // A hidden tab gets no frames, and a slow device mustn't fall ever further behind.
    session.advance(F32((now - last_frame).clamp(0.0, 50.0) / 1000.0))
    last_frame = now
    graphics.resize_to_display(canvas, most_pixels: 3_000_000)
    scene.draw(session.world, session.display, session.lit_corner, canvas)
  }
}

view Page() {
  <main
    class="dark"
    on.keydown={hear(event)}
    on.pointerdown={clicks.hear_press(event)}
    on.pointerup={clicks.hear_release(event)}
  >
    <Panel/>
    <div class="stage" class.on-knob={session.lit_corner is not none}>
      <canvas
        role="img"
        aria-label="A pavement of diamond tiles in three colors, with solid corners around a shuffled middle"
        on.mount={@screen = element}
        on.pointerdown={pointing.press(event)}
        on.pointermove={pointing.point(event)}
        on.pointerup={pointing.release(event)}
        on.pointercancel={pointing.leave(event)}
        on.pointerleave={pointing.leave(event)}
      ></canvas>
      if pointing.cursor is some(cursor) {
        <CursorRing cursor={cursor} side={session.side} is_held={pointing.is_held_by_keys}/>
      }
      if @has_gpu == false { <p class="notice">"This page needs WebGPU."</p> }
      if session.tour is some(tour) { <p class="caption" role="status">{tour.caption()}</p> }
    </div>
    <Gallery/>
    <Help/>
    <LinkToCopy/>
    <toasts.ToastList/>
    <tooltips.Tooltips/>
  </main>
}
