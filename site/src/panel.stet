// The controls and figures beside the stage.
import icons { Icon }
import ./color_chart { ColorChart }
import ./hoops { Side, least_gap, least_radius, most_gap, most_radius }
import ./keys { Help }
import ./lab
import ./slider { Slider }
import ./waist_chart { WaistChart }
import ./words { Figure, millimeters }

pub view Panel() {
  <aside aria-label="Controls">
    <HoopControls/>
    <AirControls/>
    <WaistChart/>
    <ColorChart/>
    <Help/>
  </aside>
}

view HoopControls() {
  live gap: F64 = lab.bench.wanted.gap
  live figures = words.figures(lab.bench)

  <section>
    <dl class="figures">
      <Readout figure={@figures.width}/>
      <Readout figure={@figures.air}/>
      <Readout figure={@figures.limit}/>
    </dl>
    <div class="slider">
      <label for="gap">"Gap"</label>
      <span class="amount">{millimeters(@gap)}</span>
      <Slider
        id="gap"
        min={least_gap}
        max={most_gap}
        position={@gap}
        on.slide={lab.set_gap(value)}
      />
    </div>
    for side in Side.all { <SizeSlider side={side}/> }
  </section>
}

view Readout(figure: Figure) {
  <div><dt>{figure.label}</dt><dd>{figure.value}</dd></div>
}

view SizeSlider(side: Side) {
  live diameter = 2.0 * lab.bench.wanted.radius(side)
  live state = lab.bench.film.state_of(side)

  <div class="slider">
    <label for="size-{side.name}">"{side.label} hoop"</label>
    <span class="state state-{@state.name}">{@state.name}</span>
    <span class="amount">{millimeters(@diameter)}</span>
    <Slider
      id="size-{side.name}"
      min={2.0 * least_radius}
      max={2.0 * most_radius}
      position={@diameter}
      on.slide={lab.set_radius(side, value / 2.0)}
    />
  </div>
}

view AirControls() {
  live has_sleeve = lab.bench.film.has(:sleeve)

  <section class="air">
    <label>
      <input
        type="checkbox"
        role="switch"
        disabled={not @has_sleeve}
        checked={lab.bench.is_sealed()}
        on.change={lab.set_lids(checked)}
      />
      "Trap the air"
    </label>
    <div class="pair">
      <button disabled={not @has_sleeve} on.click={lab.pump(:puff)}>
        <Icon name={icons.expand}/>"Puff in"
      </button>
      <button disabled={not @has_sleeve} on.click={lab.pump(:sip)}>
        <Icon name={icons.shrink}/>"Sip out"
      </button>
    </div>
  </section>
}
