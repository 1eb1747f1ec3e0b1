// The counts and the controls, beside the pavement.
import icons { Icon }
import ./hand { Tool }
import ./pace { Pace }
import ./session
import ./shapes { Shape }

pub view Panel() {
  <aside>
    <header>
      <h1>"The Frozen Corners"</h1>
      <p>
        "Cubes hop at random between neighboring stacks. Nothing holds the corners still, and yet they freeze."
      </p>
    </header>
    <Counts/>
    <Choices label="Hand" hint={session.tool.hint}>
      for tool in Tool.all {
        <button aria-pressed={session.tool == tool} on.click={session.set_tool(tool)}>
          {tool.label}
        </button>
      }
    </Choices>
    <Choices label="Outline" hint="Or drag any of the six brass knobs.">
      for shape in Shape.all {
        <button aria-label={shape.label} data-tip={shape.label} aria-pressed={session.shape == shape} on.click={session.set_shape(shape)}>
          <svg viewBox="-13 -13 26 26" aria-hidden="true"><polygon points={shape.icon()}/></svg>
        </button>
      }
    </Choices>
    <Choices label="Shuffle">
      for pace in Pace.all {
        <button aria-pressed={session.world.pace == pace} on.click={session.set_pace(pace)}>
          {pace.label}
        </button>
      }
    </Choices>
    <Choices label="Start over">
      for side in session.sides {
        <button
          aria-label="Start over with a side of {side}"
          aria-pressed={session.side == side}
          on.click={session.start_over(side)}
        >
          "{side}"
        </button>
      }
    </Choices>
    <footer>
      <label>
        <input
          type="checkbox"
          role="switch"
          checked={session.shows_boundary}
          on.change={session.toggle_boundary()}
        />
        "Boundary"
      </label>
      <button class="small" class.busy={session.world.is_shaking()} on.click={session.shake()}>
        <Icon name={icons.vibrate}/>"Shake"
      </button>
      <button class="small" disabled={session.pin_count == 0} on.click={session.unpin_all()}>
        <Icon name={icons.pin_off}/>
        if session.pin_count == 0 { "Unpin" } else { "Unpin {session.pin_count}" }
      </button>
    </footer>
  </aside>
}

view Counts() {
  <dl>
    <div><dt>"Cubes"</dt><dd id="cubes">{session.world.pile.cubes.with_commas()}</dd></div>
    <div><dt>"Frozen"</dt><dd id="frozen">"{session.world.frost.frozen_percent}%"</dd></div>
    <div><dt>"Moves"</dt><dd id="moves">{in_brief(session.world.moves)}</dd></div>
  </dl>
}

fn in_brief(count: Int) -> Text {
  if count < 1_000_000 { return count.with_commas() }
  if count < 1_000_000_000 {
    "{(F64(count) / 1e6).to_fixed(1)}M"
  } else {
    "{(F64(count) / 1e9).to_fixed(2)}B"
  }
}

expect [999_999, 12_340_000, 2_500_000_000].map(in_brief) == ["999,999", "12.3M", "2.50B"]

view Choices(label: Str, hint: Str? = none, children: view()) {
  <section>
    <h2>{label}</h2>
    <div class="segmented" role="group" aria-label={label}>children()</div>
    if hint is some(text) { <p>{text}</p> }
  </section>
}
