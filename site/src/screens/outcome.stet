// How a round ended.
import ../rules/climb { Climb }
import ../rules/diagnosis { diagnose }
import ../rules/habits { Answer }
import ../rules/practice { most_misses }
import ../rules/session { Outcome }
import ../words { habit_name }
import ./question { GoOn }

pub view OutcomePrompt(outcome: Outcome) {
  <h2 id="prompt" tabindex="-1">
    match outcome {
      :clear => "No bad habits found"
      :no_pattern => "No clear pattern yet"
      :mended(_) => "That one’s mended"
      :unmended(_) => "That one needs more time"
    }
  </h2>
}

pub view Summary(outcome: Outcome, answers: List<Answer>, climb: Climb?, on.explore) {
  <p class="summary">{summary(outcome, answers, climb)}</p>
  <div class="row">
    <GoOn label="Start a new round"/>
    <button on.click={on.explore()}>"Open the playground"</button>
  </div>
}

fn summary(outcome: Outcome, answers: [Answer], climb: Climb?) -> Text {
  score = "You got {answers.count(answer => answer.is_right())} of {answers.size} right"
  match outcome {
    // A saved verdict is believed, but its answers may say nothing of the habits added since.
    :clear if diagnose(answers) != :clear => {
      "{score}, and your answers rule out every habit that this drill looked for then. "
        + "A new round will look for more."
    }
    :clear => "{score}, and your answers rule out every habit that this drill looks for."
    :no_pattern => {
      "{score}, and your answers don’t settle on any habit. "
        + "It may help to watch single pulses in the playground first."
    }
    :mended(habit) => {
      rungs = climb?.rungs else panic("a habit is only mended in practice")
      longest = rungs.map(rung => rung.length).max() else panic("a ladder has rungs")
      first = match rungs[0].cover {
        :alone => "alone, and "
        :lead_in => "after one other pulse, and "
        :hidden | :undecided => ""
      }

      "The habit was {habit_name(habit)}. You now get it right {first}hidden in "
        + "{longest} pulses. A new round will look for any other."
    }
    :unmended(habit) => {
      "The suspect was {habit_name(habit)}, and practice stops after {most_misses} misses. "
        + "A second habit may be in the way, so a new round will look again."
    }
  }
}
