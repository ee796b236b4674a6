// The Bloch sphere, with a button at each of its six directions. A drag turns the camera.
import icons { Icon }
import extra/gestures
import ../drawing/shapes { Curve, arrowhead, curve, equator, line }
import ../drawing/space { Camera, Spot, Vector, middle, picture_size, radius, vector_of }
import ../rules/bloch { Axis, Direction }

const center = Spot { x: middle, y: middle }

// Every sphere shares this, so the view stays put from one question to the next.
var camera = Camera {}

pub view Sphere(arrow: Direction, can_pick: Bool, on.pick: Direction) {
  var pointers = gestures.Pointers.new()

  fn drag(event: PointerEvent) {
    motion = @pointers.move(event) else return
    scale = picture_size / event.width
    @camera.follow(motion.dx * scale, motion.dy * scale)
  }

  fn lift(event: PointerEvent) {
    is_tap = @pointers.lift(event)
    scale = picture_size / event.width
    tapped = @camera.direction_at(event.x * scale, event.y * scale) else return
    if is_tap and can_pick { on.pick(tapped) }
  }

  <div class="sphere">
    <svg
      class="globe"
      viewBox="0 0 {picture_size} {picture_size}"
      role="img"
      aria-label="A sphere, with an arrow along {arrow.label}"
      on.pointerdown={@pointers.press(event)}
      on.pointermove={drag(event)}
      on.pointerup={lift(event)}
      on.pointercancel={@pointers.cancel(event)}
    >
      <Ball/>
      for axis in Axis.all {
        <g class="grid"><Stroke path={curve(equator(axis), @camera)}/></g>
      }
      for end in Direction.all { <Spoke end={end}/> }
      <g class="arrow"><Arrow tip={vector_of(arrow)}/></g>
    </svg>
    for end in Direction.all {
      <Pole end={end} disabled={not can_pick} on.click={on.pick(end)}/>
    }
    if @camera != Camera {} {
      <button class="reset ghost small" on.click={@camera = Camera {}}>
        <Icon name={icons.rotate_3d}/>"Reset view"
      </button>
    }
  </div>
}

view Ball() {
  <radialGradient id="glaze" cx="36%" cy="28%" r="80%">
    <stop offset="0" stop-color="#3f66cf"/>
    <stop offset="0.55" stop-color="#1a368c"/>
    <stop offset="1" stop-color="#0b1a52"/>
  </radialGradient>
  <circle class="ball" cx={middle} cy={middle} r={radius} fill="url(#glaze)"/>
}

view Stroke(path: Curve) {
  <path class="far" d={path.far}/>
  <path class="near" d={path.near}/>
}

view Spoke(end: Direction) {
  live dot = @camera.project(vector_of(end))

  <g class="spoke axis-{end.axis.name}" class.behind={@dot.nearness < 0.0}>
    <path d={line([center, @camera.label_spot(end)])}/>
    <circle cx={@dot.x} cy={@dot.y} r={5.5 + 1.5 * @dot.nearness}/>
  </g>
}

view Arrow(tip: Vector) {
  live neck = @camera.project(tip.scaled(0.84))

  <path class="shaft" d={line([center, @neck])}/>
  <path class="head" d={arrowhead(@neck, @camera.project(tip), 10.0 + 3.0 * @neck.nearness)}/>
  <circle cx={middle} cy={middle} r="6"/>
}

view Pole(end: Direction, ...button) {
  live spot = @camera.label_spot(end)

  <button
    class="pole plain axis-{end.axis.name}"
    class.behind={@spot.nearness < 0.0}
    style.left="{100.0 * @spot.x / picture_size}%"
    style.top="{100.0 * @spot.y / picture_size}%"
    aria-label={end.label}
    ...
  >
    <b>{end.label}</b>
    <span>{end.ket}</span>
  </button>
}
