// The counts and the controls, beside the pavement.
import browser
import icons { Icon }
import ./album
import ./commands { open_help }
import ./drawing { drawing_of }
import ./gallery { open_gallery }
import ./hand { Tool }
import ./links
import ./pace { Pace }
import ./paint { Look }
import ./palettes { Glaze, Theme }
import ./session
import ./shapes { Shape }

pub view Panel() {
  <aside>
    <header>
      <h1>"The Frozen Corners"</h1>
      <p>
        "Cubes hop at random between neighboring stacks. Nothing holds the corners still, and yet they freeze."
      </p>
    </header>
    <Counts/>
    <Tools/>
    <Shapes/>
    <Paces/>
    <Looks/>
    <Sizes/>
    <Keepsakes/>
    <Footer/>
  </aside>
}

view Counts() {
  <dl>
    <div><dt>"Cubes"</dt><dd id="cubes">{session.world.pile.cubes.with_commas()}</dd></div>
    <div><dt>"Frozen"</dt><dd id="frozen">"{session.world.frost.frozen_percent}%"</dd></div>
    <div><dt>"Moves"</dt><dd id="moves">{in_brief(session.world.moves)}</dd></div>
  </dl>
}

fn in_brief(count: Int) -> Text {
  if count < 1_000_000 { return count.with_commas() }
  if count < 1_000_000_000 { return "{(F64(count) / 1e6).to_fixed(1)}M" }
  "{(F64(count) / 1e9).to_fixed(2)}B"
}

expect [999_999, 12_340_000, 2_500_000_000].map(in_brief) == ["999,999", "12.3M", "2.50B"]

view Tools() {
  <section>
    <header>
      <h2>"Hand"</h2>
      if session.pin_count > 0 {
        <button class="link" on.click={session.unpin_all()}>
          <Icon name={icons.pin_off}/>"Unpin {session.pin_count}"
        </button>
      }
    </header>
    <Choices label="Hand">
      for tool in Tool.all {
        <button aria-pressed={session.tool == tool} on.click={session.set_tool(tool)}>
          {tool.label}
        </button>
      }
    </Choices>
    <p>{session.tool.hint}</p>
  </section>
}

view Shapes() {
  <section>
    <header><h2>"Outline"</h2><p>"or drag a brass knob"</p></header>
    <Choices label="Outline">
      for shape in Shape.all {
        <button
          class="picture"
          aria-label={shape.label}
          data-tip={shape.label}
          aria-pressed={session.shape == shape}
          on.click={session.set_shape(shape)}
        >
          <svg viewBox="-13 -13 26 26" aria-hidden="true"><polygon points={shape.icon()}/></svg>
        </button>
      }
    </Choices>
  </section>
}

view Paces() {
  <section>
    <header>
      <h2>"Shuffle"</h2>
      <button
        class="link"
        class.busy={session.world.is_shaking()}
        data-tip="Toss cubes far, to melt a block that has jammed"
        on.click={session.shake()}
      >
        <Icon name={icons.vibrate}/>"Shake"
      </button>
    </header>
    <Choices label="Shuffle">
      for pace in Pace.all {
        <button aria-pressed={session.world.pace == pace} on.click={session.set_pace(pace)}>
          {pace.label}
        </button>
      }
    </Choices>
  </section>
}

view Looks() {
  <section>
    <header><h2>"Look"</h2></header>
    <Choices label="Look">
      for look in Look.all {
        <button aria-pressed={session.display.look == look} on.click={session.set_look(look)}>
          {look.label}
        </button>
      }
    </Choices>
    <Choices label="Colors">
      for theme in Theme.all {
        <button
          class="picture swatch"
          aria-label={theme.label}
          data-tip={theme.label}
          aria-pressed={session.display.theme == theme}
          on.click={session.set_theme(theme)}
        >
          <svg viewBox="-13 -13 26 26" aria-hidden="true">
            <Face points="0,0 -10.4,-6 0,-12 10.4,-6" glaze={theme.palette().top}/>
            <Face points="0,0 10.4,-6 10.4,6 0,12" glaze={theme.palette().right}/>
            <Face points="0,0 0,12 -10.4,6 -10.4,-6" glaze={theme.palette().left}/>
          </svg>
        </button>
      }
    </Choices>
  </section>
}

view Face(points: Str, glaze: Glaze) {
  color = glaze.middle().to_srgb() * 255

  <polygon points={points} fill="rgb({F64(color.r)} {F64(color.g)} {F64(color.b)})"/>
}

view Sizes() {
  <section>
    <header><h2>"Start over"</h2><p>"tiles to a side"</p></header>
    <Choices label="Start over">
      for side in session.sides {
        <button
          aria-label="Start over with a side of {side}"
          aria-pressed={session.side == side}
          on.click={session.start_over(side)}
        >
          "{side}"
        </button>
      }
    </Choices>
  </section>
}

view Keepsakes() {
  <section>
    <header>
      <h2>"Pattern"</h2>
      <button
        class="link end"
        data-tip="Make the right half match the left"
        on.click={session.mirror()}
      >
        <Icon name={icons.flip_vertical_2}/>"Mirror"
      </button>
      <button class="link" on.click={open_gallery()}>
        <Icon name={icons.layout_grid}/>"Album"
      </button>
    </header>
    <div class="deeds" role="group" aria-label="Pattern">
      <button on.click={album.keep(session.pattern())}><Icon name={icons.bookmark}/>"Keep"</button>
      <button on.click={links.copy_link()}><Icon name={icons.link}/>"Copy link"</button>
      <button on.click={save_drawing()}><Icon name={icons.download}/>"Save drawing"</button>
    </div>
  </section>
}

fn save_drawing() {
  pattern = session.pattern()
  name = "frozen-corners-{pattern.pile.outline.side}-{pattern.pile.cubes}.svg"
  Files.download(File([drawing_of(pattern)], name, type: "image/svg+xml"))
}

view Footer() {
  <footer>
    <Switch
      label="Boundary"
      is_on={session.display.shows_boundary}
      on.flip={session.toggle_boundary()}
    />
    <Switch label="Tour" is_on={session.tour is not none} on.flip={session.toggle_tour()}/>
    <button class="link end" on.click={open_help()}>
      <Icon name={icons.circle_question_mark}/>"Help"
    </button>
  </footer>
}

view Switch(label: Str, is_on: Bool, on.flip) {
  <label><input type="checkbox" role="switch" checked={is_on} on.change={on.flip()}/>{label}</label>
}

view Choices(label: Str, children: view()) {
  <div class="segmented" role="group" aria-label={label}>children()</div>
}
