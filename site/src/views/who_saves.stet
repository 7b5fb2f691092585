// Every household's gain or loss, group by group.
import ../rules/household { Group }
import ../rules/outcome { Bill }
import ../rules/tally { Tally, ranked }
import ../rules/trend { trend_of }
import ../words
import ../workbench
import ./swarm { Scale }

pub view WhoSaves(edit chosen: u16) {
  live scale = Scale.for_bills(workbench.outcome.bills)

  <section class="panel">
    <header>
      <hgroup>
        <h2>"Who saves"</h2>
        <p>"Each dot is the change in one household's yearly bill. Pick one to see its day."</p>
      </hgroup>
    </header>
    <div>
      for group in Group.all {
        bills = workbench.outcome.bills_of(group)
        <div id="group-{group.name}" class="group">
          <Summary group={group} tally={Tally.of(bills)}/>
          <Dots group={group} bills={bills} scale={@scale} chosen={edit @chosen}/>
        </div>
      }
      <div class="axis" aria-hidden="true">
        for tick in @scale.ticks() {
          <span style.left="{@scale.across(tick)}%">{words.signed_euros(tick)}</span>
        }
      </div>
    </div>
    <ul class="legend">
      <li>"Flexible"</li>
      <li class="rigid">"Not flexible"</li>
      <li class="with-car">"Has an electric car"</li>
    </ul>
  </section>
}

view Summary(group: Group, tally: Tally) {
  average = tally.average_change()

  <div class="summary">
    <h3>{group.label}</h3>
    <p><b class="trend-{trend_of(average).name}">{words.signed_euros(average)}</b> " on average"</p>
    <p>
      "{tally.saving.with_noun("saves", "save")}, {tally.paying_more.with_noun("pays", "pay")} more"
    </p>
  </div>
}

// To the keyboard, a row of dots is a slider that runs from the best off to the worst.
view Dots(group: Group, bills: List<Bill>, scale: Scale, edit chosen: u16) {
  live dots = swarm.dots(bills, scale)
  live order = ranked(bills)
  live place = @order.find_where(bill => bill.id == @chosen)

  // The dots are too small to aim at, so a click takes the nearest.
  fn pick(event: PointerEvent) {
    nearest = @dots.min_by(
      dot => (dot.x * event.width / 100.0 - event.x).hypot(dot.y * event.height / 100.0 - event.y)
    )
    if nearest is some(dot) { @chosen = dot.id }
  }

  fn press(event: KeyEvent) {
    from = @place else @order.size / 2
    to = match event.key {
      "ArrowLeft" => from - 1
      "ArrowRight" => from + 1
      "Home" => 0
      "End" => @order.size - 1
      else => return
    }

    event.prevent_default()
    if @order.get(to) is some(bill) { @chosen = bill.id }
  }

  <svg
    role="slider"
    tabindex="0"
    aria-label="{group.label}, from best off to worst"
    aria-valuemin="1"
    aria-valuemax={@order.size}
    aria-valuenow={(@place else @order.size / 2) + 1}
    on.click={pick(event)}
    on.keydown={press(event)}
  >
    for tick in scale.ticks() {
      <line class.zero={tick == 0} x1="{scale.across(tick)}%" x2="{scale.across(tick)}%" y2="100%"/>
    }
    for dot in @dots {
      home = workbench.today.homes[dot.id]
      <circle
        class="dot trend-{trend_of(dot.change).name}"
        class.rigid={not home.is_flexible}
        cx="{dot.x}%"
        cy="{dot.y}%"
        r={if home.has_car() { 4.2 } else { 2.5 }}
      />
    }
    if @dots.first_where(dot => dot.id == @chosen) is some(dot) {
      <circle class="chosen" cx="{dot.x}%" cy="{dot.y}%" r="8"/>
    }
  </svg>
}
