// A question, the controls for answering it, and what's said about the answer.
import icons { Icon }
import ../parts/dials { Dials }
import ../parts/pulses { Circuit, Rack }
import ../rules/bloch { run }
import ../rules/habits { Answer }
import ../rules/session { Entry }
import ../rules/survey { Question }
import ../rules/target { Target }
import ../student
import ../words { habit_name }

pub view QuestionPrompt(question: Question, answer: Answer?) {
  match question {
    :predict(prediction) => {
      end = if answer is none { "?" } else { run(prediction.start, prediction.pulses).label }
      <h2 id="prompt" tabindex="-1">"Where does the arrow end up?"</h2>
      <Circuit start={prediction.start.label} pulses={prediction.pulses} end={end}/>
    }
    :steer(target) => {
      <h2 id="prompt" tabindex="-1">"Steer from {target.start.label} to {target.goal.label}"</h2>
      <p>
        "Any pulses that get there count. "
        "For a challenge, do it without {target.shortcut().axis.letter} pulses."
      </p>
    }
  }
}

pub view Instructions(is_new: Bool) {
  <p><b>"Click your answer on the sphere."</b>" Pulses act from left to right."</p>
  if is_new {
    <p class="muted">
      "The arrow is a qubit’s state, and a pulse turns it about an axis. A positive angle goes "
      "counterclockwise, seen from the + end of that axis."
    </p>
    <p class="muted">
      "In about eleven questions, this drill finds out whether there’s a pulse that you keep "
      "turning the wrong way, and then helps you mend it."
    </p>
  }
}

pub view Steering(target: Target) {
  <Rack on.choose={student.choose(value)}/>
  <Circuit start={target.start.label} pulses={student.chosen} end="?"/>
  <div class="row">
    <button disabled={student.chosen.is_empty()} on.click={student.unchoose()}>
      <Icon name={icons.undo_2}/>"Undo"
    </button>
    <button class="primary end" disabled={student.chosen.is_empty()} on.click={student.fire()}>
      <Icon name={icons.zap}/>"Fire the pulses"
    </button>
  </div>
}

pub view Review(entry: Entry) {
  live is_right = entry.answer.is_right()

  <div class="verdict" class.right={@is_right}>
    <div id="verdict">
      <h3>
        <Icon name={if @is_right { icons.check } else { icons.x }}/>{headline(entry.answer)}
      </h3>
      if remark(entry) is some(text) { <p>{text}</p> }
    </div>
    <GoOn label="Next" aria-describedby="verdict"/>
  </div>
  <Dials start={entry.answer.start} pulses={entry.answer.pulses}/>
}

fn headline(answer: Answer) -> Text {
  end = run(answer.start, answer.pulses).label
  if answer.is_right() {
    "Right, it ends at {end}."
  } else {
    "It ends at {end}, not {answer.end.label}."
  }
}

fn remark(entry: Entry) -> Text? {
  if entry.cause is some(habit) {
    return "It would reach {entry.answer.end.label} with {habit_name(habit)}, as the orange arrow shows."
  }

  :steer(target) = entry.question else {
    return if entry.answer.is_right() {
      none
    } else {
      "No single habit leads there, so it may be a slip."
    }
  }

  if entry.answer.is_right() and target.is_detour(entry.answer.pulses) {
    "And you did it without {target.shortcut().axis.letter} pulses."
  } else if entry.answer.pulses == [target.shortcut()] {
    "That's the shortest way."
  } else {
    "The shortest way is {target.shortcut().label()}."
  }
}

// An answer moves the focus here. A held Enter is ignored, or it would skip the review unread.
pub view GoOn(label: Str, ...button) {
  <button
    class="primary go-on"
    id="go-on"
    on.keydown={if event.repeat and event.key == "Enter" { event.prevent_default() }}
    on.click={student.go_on()}
    ...
  >
    {label}<Icon name={icons.arrow_right}/>
  </button>
}
