// The clock whose bands are dragged. Its face shows the town's demand at each time of day.
import icons { Icon }
import ../rules/day { Hour }
import ../rules/dial { Band, Stretch }
import ../words
import ../workbench
import ./polar

const width = 400.0
const face_radius = 126.0
const ring_inside = 130.0
const ring_outside = 176.0
const ring_middle = (ring_inside + ring_outside) / 2.0

pub view BandClock() {
  var brush: Band? = none

  <div class="clock">
    <Ring brush={@brush}/>
    <Face/>
  </div>
  <div class="tools" role="group" aria-label="What a drag on the clock does">
    <button aria-pressed={@brush is none} on.click={@brush = none}>
      <Icon name={icons.hand}/>"Move"
    </button>
    <span aria-hidden="true">"or paint"</span>
    for band in Band.all {
      <button
        class="brush band-{band.name}"
        aria-label="Paint {band.label}"
        aria-pressed={@brush == band}
        on.click={@brush = band}
      >
        {band.label}
      </button>
    }
  </div>
  <p class="hint">
    if @brush is some(band) {
      "Click or sweep over hours to make them {band.label}."
    } else if workbench.tariff.dial.stretches().size == 1 {
      "One band fills the day. Pick another, and paint it on."
    } else {
      "Drag a handle to resize a band, or a band to move it."
    }
  </p>
}

// The whole drawing hears the pointer, since the handle that's pressed is redrawn as it moves.
view Ring(brush: Band?) {
  // Only the pointer that began a drag can move it or end it.
  var pointer = 0

  live dial = workbench.tariff.dial

  fn press(event: PointerEvent) {
    if event.button != 0 or workbench.is_dragging or event.target_is_self { return }
    @pointer = event.id
    workbench.begin_drag(time_under(event), brush)
  }

  <svg
    id="clock"
    class.painting={brush is not none}
    class.dragging={workbench.is_dragging}
    viewBox="{-width / 2.0} {-width / 2.0} {width} {width}"
    role="group"
    aria-label="Price bands"
    tabindex="-1"
    on.pointerdown={press(event)}
    on.pointermove={if event.id == @pointer { workbench.drag_to(time_under(event)) }}
    on.pointerup={if event.id == @pointer { workbench.finish_gesture() }}
    on.pointercancel={if event.id == @pointer { workbench.cancel_drag() }}
  >
    for hour, band in @dial.bands key hour {
      <path class="hour band-{band.name}" d={polar.wedge(hour, ring_inside, ring_outside)}/>
    }
    for hour in 0..day.hours by 2 {
      (x, y) = polar.point(F64(hour), ring_outside + 15.0)
      <text class="numeral" x={x} y={y} aria-hidden="true">{hour.zero_pad(2)}</text>
    }
    for stretch in @dial.stretches() key stretch.start {
      <Caption stretch={stretch}/>
      if brush is none and stretch.length < day.hours { <Handle stretch={stretch}/> }
    }
    if brush is some(band) {
      for hour in 0..day.hours {
        <PaintButton stroke={Stretch { band, start: hour, length: 1 }}/>
      }
    }
  </svg>
}

fn time_under(event: PointerEvent) -> F64 {
  polar.time_at(event.x - event.width / 2.0, event.y - event.height / 2.0)
}

view Caption(stretch: Stretch) {
  (x, y) = polar.point(F64(stretch.start) + F64(stretch.length) / 2.0, ring_middle)
  price = words.price(workbench.tariff.price(stretch.band))

  <g class="caption band-{stretch.band.name}">
    if stretch.length > 1 {
      <text x={x} y={y - 8.0}>{stretch.band.label}</text>
      <text class="price" x={x} y={y + 7.0}>{price}</text>
    } else {
      <text x={x} y={y}>{price}</text>
    }
  </g>
}

// A handle is where its stretch begins.
view Handle(stretch: Stretch) {
  fn press(event: KeyEvent) {
    step = match event.key {
      "ArrowRight" | "ArrowUp" => 1
      "ArrowLeft" | "ArrowDown" => -1
      else => return
    }

    event.prevent_default()
    dial = workbench.tariff.dial
    workbench.set_dial(
      if event.shift {
        dial.with_stretch_moved(stretch, step)
      } else {
        dial.with_edge_moved(stretch.start, step)
      }
    )
    Window.focus("edge-{day.hour(stretch.start + step)}")
  }

  <g
    id="edge-{stretch.start}"
    class="handle"
    transform="rotate({stretch.start * 15})"
    role="slider"
    tabindex="0"
    aria-label="Start of {stretch.band.label}"
    aria-valuemin="0"
    aria-valuemax="23"
    aria-valuenow={stretch.start}
    aria-valuetext={words.time(stretch.start * 4)}
    on.keydown={press(event)}
  >
    <rect
      x="-5.5"
      y={-ring_outside - 4.0}
      width="11"
      height={ring_outside - ring_inside + 7.0}
      rx="5.5"
    />
    <path d="M-1.5 {-ring_middle - 8.0}v16m3 0v-16"/>
  </g>
}

// This is for the keyboard. A pointer paints by dragging.
view PaintButton(stroke: Stretch) {
  fn paint() { workbench.set_dial(workbench.tariff.dial.painted(stroke)) }

  <path
    class="paint-button"
    d={polar.wedge(stroke.start, ring_inside, ring_outside)}
    role="button"
    tabindex="0"
    aria-label="Make {words.hours(stroke.period())} {stroke.band.label}"
    on.keydown.enter={paint()}
    on.keydown.space.prevent={paint()}
  />
}

// The face is a drawing of its own, so that a finger on it scrolls the page.
view Face() {
  live outcome = workbench.outcome
  live top = max(@outcome.before.peak().watt_hours * 9 / 8, @outcome.after.peak().watt_hours)

  (hub, rim) = (44.0, face_radius - 6.0)

  <svg
    class="face"
    viewBox="{-face_radius} {-face_radius} {face_radius * 2.0} {face_radius * 2.0}"
    style.width="{face_radius * 200.0 / width}%"
  >
    for hour in 0..day.hours by 2 {
      <path class="spoke" d="M0 0V{-face_radius}" transform="rotate({hour * 15})"/>
    }
    <path class="after" d={polar.curve(@outcome.after.total, @top, hub, rim)}/>
    <path class="before" d={polar.curve(@outcome.before.total, @top, hub, rim)}/>
    <circle r={hub}/>
    <g id="runs-moved">
      <text class="count" y="-12">{@outcome.runs_moved.with_commas()}</text>
      <text y="9">"of {@outcome.runs.with_commas()} runs"</text>
      <text y="23">"moved"</text>
    </g>
  </svg>
}
