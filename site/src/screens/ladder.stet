// The rungs of practice, and the misses so far.
import icons { Icon }
import ../rules/climb { Climb }
import ../rules/practice { most_misses }

pub view Ladder(climb: Climb) {
  <section class="ladder" aria-label="Practice">
    <ol>
      for i, rung in climb.rungs key i {
        <li
          class.done={i < climb.passed}
          aria-current={if i == climb.passed { "step" } else { "false" }}
        >
          if i < climb.passed { <Icon name={icons.check}/> }
          match rung.cover {
            :alone => "Alone"
            :lead_in => "Lead-in"
            :hidden => "Hidden in {rung.length}"
            :undecided => "Try again"
          }
        </li>
      }
    </ol>
    if climb.misses > 0 {
      <p class="muted">"Misses: {climb.misses} of {most_misses}"</p>
    }
  </section>
}
