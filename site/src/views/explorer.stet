// The map, with fields for trying particular integers.
import icons { Icon }
import ../rules/conditions { Point }
import ../rules/notation
import ../state/desk
import ../state/probe
import ./map { IntegerMap }
import ./math { Math }

// Every example that the page can find is well inside this.
type Trial = Int where -1_000_000_000_000 <= it <= 1_000_000_000_000

pub view Explorer() {
  <section class="explorer panel" id="explorer" aria-label="Map">
    if probe.in_view is some(shown) {
      if desk.variables.size > 2 { <Axes/> }
      <IntegerMap shown={shown}/>
      <div class="trial">
        <span>"Try"</span>
        for variable in desk.variables { <ValueField variable={variable}/> }
        if probe.picked is not none {
          <button
            class="ghost icon small"
            aria-label="Stop trying these integers"
            on.click={probe.clear()}
          >
            <Icon name={icons.x}/>
          </button>
        }
      </div>
      <p class="fate" aria-live="polite">
        if probe.picked is some(point) {
          <Math text={notation.point(point, desk.variables)}/>
          " {fate()}."
        } else {
          "Pick a square to follow it through the outline."
        }
      </p>
    } else {
      <p class="fate">"Once there’s a case, a map here will show which integers it covers."</p>
    }
  </section>
}

fn fate() -> Text {
  if probe.trace.visited.is_empty() { return "is ruled out by the theorem’s assumption" }
  ends = notation.listed(names(probe.trace.ends))
  gaps = notation.listed(names(probe.trace.gaps))
  if gaps.is_empty() { return "falls in {ends}" }
  if ends.is_empty() { "is missed in {gaps}" } else { "falls in {ends}, but is missed in {gaps}" }
}

fn names(ids: [Int]) -> List<Text> { ids.filter_map(id => desk.entry(id)).map(it => it.name()) }

view ValueField(variable: Char) {
  // The field keeps its own text, so that a lone minus sign survives until its digits come.
  var text = ""
  live current = probe.current.at(variable)

  task follow_the_map {
    restart on @current

    if @text.to_int() != @current { @text = "{@current}" }
  }

  fn try_typed() {
    value = @text.to_int() else return
    if Trial.of(value) is some(trial) { probe.pick(probe.current.moved(variable, trial)) }
  }

  <label>
    <Math text="{variable} ="/>
    <input
      type="number"
      aria-label="Value of {variable}"
      value={edit @text}
      on.input={try_typed()}
    />
  </label>
}

// With more than two variables the map is a slice, and the others keep the values being tried.
view Axes() {
  <div class="trial">
    <AxisChoice label="Across" chosen={probe.across} on.choose={probe.set_axes(value, probe.up)}/>
    <AxisChoice
      label="Up"
      chosen={probe.up}
      other={probe.across}
      on.choose={probe.set_axes(probe.across, value)}
    />
    <span class="slice">
      "at "
      <Math
        text={notation.point(
          probe.current,
          desk.variables.filter(it => it != probe.across and it != probe.up),
        )}
      />
    </span>
  </div>
}

view AxisChoice(label: Str, chosen: Char?, other: Char? = none, on.choose: Char?) {
  <label>
    {label}
    <select
      aria-label={label}
      value={"{chosen else ' '}"}
      on.change={on.choose(value.chars.first())}
    >
      for variable in desk.variables if variable != other {
        <option value="{variable}">"{variable}"</option>
      }
    </select>
  </label>
}

// Integers that the page has found. Pressing them shows them on the map.
pub view Example(point: Point) {
  <button
    class="plain example"
    data-tip="Show on the map"
    on.click={
      probe.pick(point)
      Window.scroll_into_view("explorer")
    }
  >
    <Math text={notation.point(point, desk.variables)}/>
  </button>
}
