// One frame of a film, in two layers of SVG. The labels on the far side go between them.
import ../drawing/film { Film, Sweep, sweeps, tip_after }
import ../drawing/shapes { Curve, arrowhead, curl, curve, dots, equator, line, specks }
import ../drawing/space { Camera, Spot, Vector, middle, radius, vector_of }
import ../rules/bloch { Axis, Direction, Pulse }

const center = Spot { x: middle, y: middle }
const most_trails = 6

pub view Globe(film: Film, time: F64, camera: Camera) {
  live spin = sweeps(film.start, film.pulses, time).last()

  <Ball spin={@spin} camera={camera}/>
  for end in Direction.all {
    <Spoke end={end} is_active={@spin?.pulse.axis == end.axis} camera={camera}/>
  }
}

pub view Arrows(film: Film, time: F64, camera: Camera) {
  live played = sweeps(film.start, film.pulses, time)
  live imagined = sweeps(film.start, film.ghost, time)

  if @played.last() is some(sweep) {
    <path
      class="fan axis-{sweep.pulse.axis.name}"
      d={line([center] + sweep.path().map(point => camera.project(point)))}
    />
    <Curl pulse={sweep.pulse} camera={camera}/>
  }
  <Trails played={@played} camera={camera}/>
  if not film.ghost.is_empty() {
    <g class="imagined">
      <Trails played={@imagined} camera={camera}/>
      <Arrow tip={tip_after(film.start, @imagined)} camera={camera}/>
    </g>
  }
  <g class="arrow"><Arrow tip={tip_after(film.start, @played)} camera={camera}/></g>
}

view Ball(spin: Sweep?, camera: Camera) {
  <radialGradient id="glaze" cx="36%" cy="28%" r="80%">
    <stop offset="0" stop-color="#3559bd"/>
    <stop offset="0.55" stop-color="#183384"/>
    <stop offset="1" stop-color="#091646"/>
  </radialGradient>
  <circle class="ball" cx={middle} cy={middle} r={radius} fill="url(#glaze)"/>
  <path class="specks" d={dots(spun(specks, spin), camera)}/>
  for axis in Axis.all {
    <g class="grid"><Stroke path={curve(spun(equator(axis), spin), camera)}/></g>
  }
}

fn spun(points: [Vector], spin: Sweep?) -> List<Vector> {
  sweep = spin else return points
  points.map(point => point.turned(sweep.pulse.axis, sweep.quarters))
}

view Stroke(path: Curve) {
  <path class="far" d={path.far}/>
  <path class="near" d={path.near}/>
}

view Spoke(end: Direction, is_active: Bool, camera: Camera) {
  live dot = camera.project(vector_of(end))

  <g class="spoke axis-{end.axis.name}" class.behind={@dot.nearness < 0.0} class.active={is_active}>
    <path d={line([center, camera.label_spot(end)])}/>
    <circle cx={@dot.x} cy={@dot.y} r={5.5 + 1.5 * @dot.nearness}/>
  </g>
}

view Curl(pulse: Pulse, camera: Camera) {
  live spots = curl(pulse).map(point => camera.project(point))
  live neck = @spots.size - 9

  <g class="curl axis-{pulse.axis.name}">
    <path d={line(@spots[..@neck + 1])}/>
    <path class="head" d={arrowhead(@spots[@neck], @spots[@spots.size - 1], 6.0)}/>
  </g>
}

view Trails(played: List<Sweep>, camera: Camera) {
  for i, sweep in played[max(played.size - most_trails, 0)..] key i {
    <g class="trail axis-{sweep.pulse.axis.name}"><Stroke path={curve(sweep.path(), camera)}/></g>
  }
}

view Arrow(tip: Vector, camera: Camera) {
  live neck = camera.project(tip.scaled(0.84))

  <path class="shaft" d={line([center, @neck])}/>
  <path class="head" d={arrowhead(@neck, camera.project(tip), 10.0 + 3.0 * @neck.nearness)}/>
  <circle cx={middle} cy={middle} r="6"/>
}
