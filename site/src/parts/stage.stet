// The tile that the sphere is painted on. It plays each film that it's given.
import icons { Icon }
import ../drawing/film { Film, sweeps }
import ../drawing/staging { Tag }
import ../rules/bloch { Direction }
import ./pulses { Chip }
import ./sphere { Sphere }

const seconds_per_pulse = 1.5
const most_seconds = 8.0

pub view Stage(film: Film, can_pick: Bool, tags: List<Tag> = [], on.pick: Direction) {
  var time = 0.0
  live length = F64(film.pulses.size)

  action play(from: F64, to: F64) {
    restart if running

    pace = max(1.0 / seconds_per_pulse, (to - from) / most_seconds)
    @time = from
    var last_frame = await Window.next_frame()
    while @time < to {
      now = await Window.next_frame()

      // A hidden tab gets no frames, and shouldn't come back to find the film over.
      @time = min(@time + pace * min(now - last_frame, 250.0) / 1000.0, to)
      last_frame = now
    }
  }

  task play_each_film {
    restart on film

    is_still = Window.matches_media("(prefers-reduced-motion: reduce)")
    play(if is_still { @length } else { F64(film.seen) }, @length)
    if not film.must_be_in_view { return }
    Window.scroll_into_view("sphere")

    // After a reload, the browser scrolls back to where the page was, which undoes that.
    _ = await Window.next_frame()
    Window.scroll_into_view("sphere")
  }

  fn replay() {
    Window.scroll_into_view("sphere")
    play(0.0, @length)
  }

  fn scrub(to: F64) {
    play.stop()
    @time = to
  }

  <section class="tile dark" aria-label="The Bloch sphere">
    for corner in 0..4 { <Ornament corner={corner}/> }
    <Sphere film={film} time={@time} tags={tags} can_pick={can_pick} on.pick={on.pick(value)}/>
    <div class="player">
      if film.pulses.first() is some(first) {
        <button class="ghost small" on.click={replay()}>
          <Icon name={icons.play}/>"Replay"
        </button>
        <input
          type="range"
          aria-label="Pulses played"
          min="0"
          max={@length}
          step="0.05"
          value={@time}
          on.input={scrub(value)}
        />
        <Chip pulse={sweeps(film.start, film.pulses, @time).last()?.pulse else first}/>
      } else {
        <p>"Drag the sphere to look round it."</p>
      }
    </div>
  </section>
}

// The ox-head scroll that's painted in the corners of a Delft tile.
view Ornament(corner: Int) {
  <svg class="ornament corner-{corner}" viewBox="0 0 60 60" aria-hidden="true">
    <path d="M6 20A14 14 0 0 0 20 6M6 12A6 6 0 0 0 12 6M16 16L34 34"/>
    <path d="M20 20C26 8 42 6 44 15C45 22 36 23 36 17M20 20C8 26 6 42 15 44C22 45 23 36 17 36"/>
    <path d="M34 34Q45 35 48 48Q35 45 34 34M27 27Q33 23 38 27M27 27Q23 33 27 38M49 8H55M8 49V55"/>
  </svg>
}
