// The suspected pulse by itself, beside the student's version of it.
import ../parts/dials { Dial }
import ../parts/pulses { Circuit }
import ../rules/bloch { run }
import ../rules/diagnosis { seems_left_handed }
import ../rules/habits { Mix }
import ../rules/prediction { Prediction }
import ../student
import ../words { accusation, advice }
import ./question { GoOn }

pub view LessonPrompt(example: Prediction) {
  live end = run(example.start, example.pulses)

  <h2 id="prompt" tabindex="-1">{accusation(example.aim)}</h2>
  <Circuit start={example.start.label} pulses={example.pulses} end={@end.label}/>
}

pub view Lesson(example: Prediction) {
  live end = run(example.start, example.pulses)
  live imagined = Mix.having(example.aim).predict(example.start, example.pulses)
  live motion = if example.aim == :always_flips { "stays at" } else { "goes to" }

  <div class="lesson">
    <div class="advice">
      <p role="status">
        "The white arrow {@motion} {@end.label}, as the qubit does. "
        <b>"The orange one goes your way, to {@imagined.label}."</b>
      </p>
      <p>{advice(example.aim)}</p>
      if example.aim != :left_hand and seems_left_handed(example.aim, student.progress.answers) {
        <p>"More than one of your pulses goes the wrong way. Are you using your left hand?"</p>
      }
    </div>
    <div class="row">
      for i, pulse in example.pulses key i {
        <Dial from={run(example.start, example.pulses[..i])} pulse={pulse}/>
      }
    </div>
  </div>
  <div class="row">
    <GoOn label="Now I’ll try"/>
    <button on.click={student.next_example()}>"Another example"</button>
  </div>
}
