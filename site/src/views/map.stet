// A picture of the integers, in which each square has the color of the case that it falls in.
import ../rules/conditions { Point }
import ../rules/notation
import ../rules/tracing
import ../rules/viewport { Viewport }
import ../state/desk
import ../state/probe
import ./badge
import ./math { Math }

pub view IntegerMap(shown: Viewport) {
  live points = shown.points(probe.current)

  fn press(key: KeyEvent) {
    (right, down) = match key.key {
      "ArrowLeft" => (-1, 0)
      "ArrowRight" => (1, 0)
      "ArrowUp" => (0, -1)
      "ArrowDown" => (0, 1)
      else => return
    }

    key.prevent_default()
    probe.pick(shown.stepped(probe.current, right, down))
  }

  <div class="map" class.plane={shown is :plane(_, _, _, _)} style.--columns={shown.columns()}>
    if shown is :plane(across, up, left, bottom) {
      <Axis class="up" variable={up} first={bottom} count={shown.columns()}/>
      <Axis class="across" variable={across} first={left} count={shown.columns()}/>
    }
    <div
      class="squares"
      role="application"
      tabindex="0"
      aria-label="Map of the integers. The arrow keys move over it."
      on.keydown={press(event)}
    >
      for at, point in @points key at { <Square point={point} shown={shown}/> }
    </div>
  </div>
  <Legend/>
}

view Square(point: Point, shown: Viewport) {
  live trace = tracing.trace(desk.skeleton, point)

  // Integers in two cases take the color of one that's marked, if there is one.
  live ends = @trace.ends.filter_map(id => desk.entry(id))
  live owner = if @trace.gaps.is_empty() {
    @ends.first_where(it => it.status == :marked) else @ends.first()
  } else {
    none
  }

  <div
    class="square"
    role="presentation"
    class.excluded={@trace.visited.is_empty()}
    class.hole={not @trace.gaps.is_empty()}
    class.tinted={@owner is not none}
    class.solid={@owner?.status == :marked}
    class.shared={@ends.size > 1}
    class.picked={
      probe.picked is not none and desk.variables.all(it => point.at(it) == probe.current.at(it))
    }
    class.faded={
      probe.pointed_at is some(id) and desk.entry(id) is not none and not @trace.visited.has(id)
    }
    style.--hue={@owner.map(entry => badge.hue_of(entry)) else 0}
    title={notation.point(point, desk.variables)}
    on.click={probe.pick(point)}
  >
    match shown {
      :line(variable, _, _) => "{short(point.at(variable))}"
      else => if @owner is some(entry) {
        if entry.number.size <= 3 { {entry.number} }
      } else if not @trace.gaps.is_empty() {
        "?"
      }
    }
  </div>
}

// A square only has room for the last digits of a large number.
fn short(value: Int) -> Text {
  if -99 <= value <= 999 { notation.number(value) } else { "…{(value.abs() % 100).zero_pad(2)}" }
}

view Axis(class: HtmlName, variable: Char, first: Int, count: Int) {
  <div class="axis {class}" aria-hidden="true">
    for value in first..first + count { <span class.zero={value == 0}>{short(value)}</span> }
  </div>
  <span class="name {class}" aria-hidden="true"><Math text="{variable}"/></span>
}

view Legend() {
  <ul class="legend">
    <li><span class="square tinted solid"></span>"Marked proved"</li>
    <li><span class="square tinted"></span>"To prove"</li>
    <li><span class="square hole"></span>"Missed"</li>
    <li><span class="square tinted shared"></span>"Overlap"</li>
    if not desk.report.condition.is_always() {
      <li><span class="square excluded"></span>"Assumed away"</li>
    }
  </ul>
}
