// Each pulse as it looks from the positive end of its axis, where a turn is flat and easy to read.
import ../drawing/shapes { arc, arrowhead, line }
import ../drawing/space { Camera, Spot, middle, radius, vector_of }
import ../rules/bloch { Direction, Pulse, positive_end, run }

pub view Dials(start: Direction, pulses: List<Pulse>) {
  <section class="steps" aria-label="Pulse by pulse">
    <h3 class="eyebrow">"Seen from the + end of each pulse’s axis"</h3>
    <ol>
      for i, pulse in pulses key i {
        <li><Dial from={run(start, pulses[..i])} pulse={pulse}/></li>
      }
    </ol>
  </section>
}

pub view Dial(from: Direction, pulse: Pulse) {
  live camera = Camera.facing(pulse.axis)
  live to = pulse.apply(from)

  <figure class="dial axis-{pulse.axis.name}">
    <svg
      viewBox="-10 -10 620 620"
      role="img"
      aria-label="Seen from {positive_end(pulse.axis).label}"
    >
      <circle class="face" cx={middle} cy={middle} r={radius}/>
      for end in Direction.all {
        if end.axis == pulse.axis { continue }
        spot = @camera.label_spot(end)
        <text x={spot.x} y={spot.y} class.reached={end == @to}>{end.label}</text>
      }
      if from != @to { <Sweep from={from} pulse={pulse} camera={@camera}/> }
      <circle class="hub" cx={middle} cy={middle} r={if from == @to { 36 } else { 16 }}/>
    </svg>
    <figcaption>
      <b>{pulse.label()}</b>
      <span>
        if from == @to { "stays at {from.label}" } else { "{from.label} → {@to.label}" }
      </span>
    </figcaption>
  </figure>
}

view Sweep(from: Direction, pulse: Pulse, camera: Camera) {
  live points = arc(vector_of(from).scaled(0.72), pulse.axis, F64(pulse.turn.quarters))
  live spots = @points.map(point => camera.project(point))
  live neck = @spots.size - 7

  <path class="fan" d={line([Spot { x: middle, y: middle }] + @spots)}/>
  <path class="turn" d={line(@spots[..@neck + 1])}/>
  <path class="head" d={arrowhead(@spots[@neck], @spots[@spots.size - 1], 32.0)}/>
}
