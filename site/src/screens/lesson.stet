// The suspected pulse by itself, and the ladder of practice that follows.
import icons { Icon }
import ../parts/dials { Dial }
import ../parts/pulses { Circuit }
import ../rules/bloch { run }
import ../rules/diagnosis { seems_left_handed }
import ../rules/habits { Mind }
import ../rules/ladder { rung_length, rungs }
import ../rules/practice { Practice, most_misses }
import ../rules/probe { Probe, fewest_pulses, needs_lead_in }
import ../rules/session { Session }
import ../student
import ../words { accusation, advice }
import ./question { GoOn }

pub view LessonPrompt(example: Probe) {
  live end = run(example.start, example.pulses)

  <h2 id="prompt" tabindex="-1">{accusation(example.aim)}</h2>
  <Circuit start={example.start.label} pulses={example.pulses} end={@end.label}/>
}

pub view Lesson(example: Probe) {
  live end = run(example.start, example.pulses)
  live imagined = Mind.having(example.aim).predict(example.start, example.pulses)
  live motion = if example.aim == :always_flips { "stays at" } else { "goes to" }

  <div class="lesson">
    <div class="advice">
      <p role="status">
        "The white arrow {@motion} {@end.label}, as the qubit does. "
        <b>"The orange one goes your way, to {@imagined.label}."</b>
      </p>
      <p>{advice(example.aim)}</p>
      if example.aim != :left_hand and seems_left_handed(example.aim, student.progress.answers) {
        <p>"More than one of your pulses goes the wrong way. Are you using your left hand?"</p>
      }
    </div>
    <div class="row">
      for i, pulse in example.pulses key i {
        <Dial from={run(example.start, example.pulses[..i])} pulse={pulse}/>
      }
    </div>
  </div>
  <div class="row">
    <GoOn label="Now I’ll try"/>
    <button on.click={student.next_example()}>"Another example"</button>
  </div>
}

pub view Ladder(progress: Session, practice: Practice) {
  <section class="ladder" aria-label="Practice">
    <ol>
      for rung, length in rung_lengths(progress, practice) key rung {
        <li
          class.done={rung < practice.rung}
          aria-current={if rung == practice.rung { "step" } else { "false" }}
        >
          if rung < practice.rung { <Icon name={icons.check}/> }

          // A lesson that has come back can't tell how long the next question will be.
          if rung == practice.rung and practice.misses > 0 and progress.step is :teaching(_) {
            "Try again"
          } else if length == fewest_pulses(practice.habit) {
            "Alone"
          } else if rung == 0 and length == 2 and needs_lead_in(practice.habit, practice.opening) {
            "Lead-in"
          } else {
            "Hidden in {length}"
          }
        </li>
      }
    </ol>
    if practice.misses > 0 {
      <p class="muted">"Misses: {practice.misses} of {most_misses}"</p>
    }
  </section>
}

// How many pulses each rung had when it was last asked, or else is planned to have.
pub fn rung_lengths(progress: Session, practice: Practice) -> List<Int> {
  answers = progress.practice_answers()
  var asked = answers.filter(answer => answer.is_right()).map(answer => answer.pulses.size)
  if progress.step is :asking(:predict(open)) {
    asked.push(open.pulses.size)
  } else if answers.last() is some(last) and not last.is_right() {
    asked.push(last.pulses.size)
  }

  count = if practice.has_passed(answers) {
    practice.rung
  } else {
    max(practice.rung + 1, rungs(practice.habit))
  }

  List.filled_by(
    count,
    rung => asked.get(rung) else rung_length(practice.habit, practice.opening, rung),
  )
}
