// The controls for what's assumed about the town.
import ../rules/town { Assumptions, Percent }
import ../workbench

pub view TownControls() {
  live now = workbench.assumptions

  <section class="panel" aria-label="The town">
    <Share
      label="Flexible households"
      hint="They move a run if it saves enough to bother."
      percent={@now.flexible}
      on.slide={workbench.assume(Assumptions { ..@now, flexible: value })}
    />
    <Share
      label="Homes with an electric car"
      hint="Each charges at 3 kW, for up to 3½ hours."
      percent={@now.with_cars}
      on.slide={workbench.assume(Assumptions { ..@now, with_cars: value })}
    />
    <div>
      <label class="switch">
        <input
          type="checkbox"
          role="switch"
          checked={@now.is_staggered}
          on.change={workbench.assume(Assumptions { ..@now, is_staggered: checked })}
        />
        "Staggered timers"
      </label>
      <p class="hint">
        "A run that moves takes any of its cheapest times, and not just the nearest."
      </p>
    </div>
  </section>
}

view Share(label: Str, hint: Str, percent: Percent, on.slide: Percent) {
  <div>
    <p class="title">{label} <b>"{percent}%"</b></p>
    <input
      type="range"
      aria-label={label}
      min="0"
      max="100"
      step="5"
      value={percent}
      on.input={on.slide(value)}
    />
    <p class="hint">{hint}</p>
  </div>
}
