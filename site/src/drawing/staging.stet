// What the sphere shows at each step of the drill.
import ../rules/bloch { Direction, Pulse, run }
import ../rules/examples { example }
import ../rules/habits { Habit, Mix }
import ../rules/session { Entry, Step }
import ./film { Film }

pub table Mark | caption: Str {
  start        | "start"
  goal         | "goal"
  guess        | "your answer"
  finish       | "ends here"
}

pub data Tag { at: Direction, mark: Mark }

// While a question is open, its film has no pulses, so nothing on the sphere gives the answer away.
pub fn film_of(step: Step, example_number: Size) -> Film {
  claim if step is :asking(_) { result.pulses.is_empty() and result.ghost.is_empty() }
  claim if step is :asking(:predict(prediction)) { result.start == prediction.start }
  claim if step is :asking(:steer(target)) { result.start == target.start }

  // A review plays the answer's own pulses, and its orange arrow has the habit that was blamed.
  claim if step is :reviewing(entry) {
    result.start == entry.answer.start
      and result.pulses == entry.answer.pulses
      and if entry.cause is some(habit) {
        result.ghost == Mix.having(habit).misread(result.start, result.pulses)
      } else {
        result.ghost.is_empty()
      }
  }

  // A lesson's orange arrow has the habit that's taught, and ends apart from the true one. A pulse
  // that's turned the wrong way is played alone.
  claim if step is :teaching(habit) {
    result.ghost == Mix.having(habit).misread(result.start, result.pulses)
      and run(result.start, result.ghost) != run(result.start, result.pulses)
      and if habit is :wrong_way(pulse) { result.pulses == [pulse] }
  }

  claim result.must_be_in_view == (step is :reviewing(_) | :teaching(_))

  match step {
    :asking(:predict(prediction)) => Film { start: prediction.start }
    :asking(:steer(target)) => Film { start: target.start }
    :reviewing(entry) => acted_out(entry.answer.start, entry.answer.pulses, entry.cause)
    :teaching(habit) => {
      shown = example(habit, example_number)
      acted_out(shown.start, shown.pulses, habit)
    }
    :finished(:clear | :mended(_)) => lap_of_honor()
    :finished(_) => Film { start: :plus_z }
  }
}

// The arrow visits all six directions, and comes home.
fn lap_of_honor() -> Film {
  half: List<Pulse> = [
    Pulse { axis: :y, turn: :plus },
    Pulse { axis: :z, turn: :plus },
    Pulse { axis: :x, turn: :minus },
  ]
  Film { start: :plus_z, pulses: half + half }
}

fn acted_out(start: Direction, pulses: [Pulse], cause: Habit?) -> Film {
  Film {
    start,
    pulses,
    ghost: cause.map(habit => Mix.having(habit).misread(start, pulses)) else [],
    must_be_in_view: true,
  }
}

pub fn tags_of(step: Step) -> List<Tag> {
  // No tag gives a prediction away.
  claim if step is :asking(:predict(prediction)) {
    every tag in result { tag.at == prediction.start and tag.mark == :start }
  }

  match step {
    :asking(:predict(prediction)) => [Tag { at: prediction.start, mark: :start }]
    :asking(:steer(target)) => [
      Tag { at: target.start, mark: :start },
      Tag { at: target.goal, mark: :goal },
    ]
    :reviewing(entry) => review_tags(entry)
    :teaching(_) | :finished(_) => []
  }
}

fn review_tags(entry: Entry) -> List<Tag> {
  answer = entry.answer
  var tags: List<Tag> = [
    Tag { at: answer.start, mark: :start },
    Tag { at: run(answer.start, answer.pulses), mark: :finish },
  ]

  if entry.question is :steer(_) {
    tags.push(Tag { at: answer.end, mark: :goal })
  } else if not answer.is_right() {
    tags.push(Tag { at: answer.end, mark: :guess })
  }

  tags
}
