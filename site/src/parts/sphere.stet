// The Bloch sphere, with a button at each of its six directions. A drag or an arrow key turns the
// camera.
import icons { Icon }
import extra/gestures
import ../drawing/film { Film }
import ../drawing/space { Camera, middle, picture_size }
import ../drawing/staging { Tag }
import ../rules/bloch { Direction, run }
import ./scene { Arrows, Globe }

// Every sphere shares this, so the view stays put from one screen to the next.
var camera = Camera {}

pub view Sphere(film: Film, time: F64, tags: List<Tag>, can_pick: Bool, on.pick: Direction) {
  var pointers = gestures.Pointers.new()
  var was_tap = false

  fn drag(event: PointerEvent) {
    motion = @pointers.move(event) else return
    scale = picture_size / event.width
    @camera.follow(motion.dx * scale, motion.dy * scale)
  }

  // A key's motion would scroll a picture. This turns the sphere's near side toward the arrow.
  fn nudge(event: KeyEvent) {
    motion = gestures.key(event, picture_size, picture_size) else return
    event.prevent_default()
    @camera.follow(-motion.dx, -motion.dy)
  }

  // A dot waits for a click, as a button does, since Stet drops one that was meant for a control
  // that has gone. But a drag ends in a click too.
  fn pick_dot(event: PointerEvent) {
    if not can_pick or not @was_tap { return }
    scale = picture_size / event.width
    if @camera.direction_at(event.x * scale, event.y * scale) is some(tapped) { on.pick(tapped) }
  }

  <div id="sphere" class="sphere">
    <div
      class="picture"
      role="img"
      aria-label={describe(film)}
      tabindex="0"
      on.keydown={nudge(event)}
    >
      <svg
        class="globe"
        viewBox="0 0 {picture_size} {picture_size}"
        role="presentation"
        on.pointerdown={if event.button == 0 { @pointers.press(event) }}
        on.pointermove={drag(event)}
        on.pointerup={@was_tap = @pointers.lift(event)}
        on.pointercancel={@pointers.cancel(event)}
        on.click={pick_dot(event)}
      >
        <Globe film={film} time={time} camera={@camera}/>
      </svg>
    </div>
    <svg class="arrows" viewBox="0 0 {picture_size} {picture_size}" aria-hidden="true">
      <Arrows film={film} time={time} camera={@camera}/>
    </svg>
    for end in Direction.all {
      <Pole end={end} disabled={not can_pick} on.click={on.pick(end)}/>
    }
    for end in Direction.all {
      <Tags end={end} tags={tags.filter(tag => tag.at == end)}/>
    }
    if @camera != Camera {} {
      <button
        class="reset ghost icon"
        aria-label="Reset view"
        data-tip="Reset view"
        on.click={@camera = Camera {}}
      >
        <Icon name={icons.locate_fixed}/>
      </button>
    }
  </div>
}

fn describe(film: Film) -> Text {
  if film.pulses.is_empty() { return "A sphere, with an arrow along {film.start.label}" }
  end = run(film.start, film.pulses)
  "A sphere, with an arrow that starts at {film.start.label} and ends at {end.label}"
}

view Pole(end: Direction, ...button) {
  live spot = @camera.label_spot(end)

  <button
    class="pole plain axis-{end.axis.name}"
    class.behind={@spot.nearness < 0.0}
    style.left="{100.0 * @spot.x / picture_size}%"
    style.top="{100.0 * @spot.y / picture_size}%"
    aria-label={end.label}
    ...
  >
    <b>{end.label}</b>
    <span>{end.ket}</span>
  </button>
}

view Tags(end: Direction, tags: List<Tag>) {
  live spot = @camera.label_spot(end)

  <div
    class="tags {end.name}"
    class.above={@spot.y < middle}
    style.left="{100.0 * @spot.x / picture_size}%"
    style.top="{100.0 * @spot.y / picture_size}%"
    aria-hidden="true"
  >
    for tag in tags key tag.mark {
      <span class="tag {tag.mark.name}">{tag.mark.caption}</span>
    }
  </div>
}
