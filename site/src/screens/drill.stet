// The drill's screen. One sphere stays in place, and the words round it follow the session's step.
import ../drawing/staging { film_of, tags_of }
import ../parts/stage { Stage }
import ../rules/climb { climb_of }
import ../rules/examples { example }
import ../rules/session { Session }
import ../student
import ./board { Board }
import ./ladder { Ladder }
import ./lesson { Lesson, LessonPrompt }
import ./outcome { OutcomePrompt, Summary }
import ./question { Instructions, QuestionPrompt, Review, Steering }

pub view Drill(on.explore) {
  live step = student.progress.step
  live climb = climb_of(student.progress, student.starts)

  <div class="bench">
    <header class="prompt">
      <p class="eyebrow">{place_in(student.progress)}</p>
      match @step {
        :asking(question) => <QuestionPrompt question={question} answer={none}/>
        :reviewing(entry) => <QuestionPrompt question={entry.question} answer={entry.answer}/>
        :teaching(habit) => <LessonPrompt example={example(habit, student.example_number)}/>
        :finished(outcome) => <OutcomePrompt outcome={outcome}/>
      }
    </header>
    // Two steps in a row can have the same film. With a key, each still plays it.
    <Stage
      key={@step}
      film={film_of(@step, student.example_number)}
      tags={tags_of(@step)}
      can_pick={@step is :asking(:predict(_))}
      on.pick={student.play(:point(value))}
    />
    <div class="details">
      match @step {
        :asking(:predict(_)) => <Instructions is_new={student.progress.log.is_empty()}/>
        :asking(:steer(target)) => <Steering target={target}/>
        :reviewing(entry) => <Review entry={entry}/>
        :teaching(habit) => <Lesson example={example(habit, student.example_number)}/>
        :finished(outcome) => <Summary
          outcome={outcome}
          answers={student.progress.answers}
          climb={@climb}
          on.explore={on.explore()}
        />
      }
      if @climb is some(climb) { <Ladder climb={climb}/> }
    </div>
    <label class="starts">
      <input
        type="checkbox"
        role="switch"
        checked={student.starts == :ground}
        on.change={student.start_from(if checked { :ground } else { :anywhere })}
      />
      "Start from |0⟩"
    </label>
    <Board progress={student.progress}/>
  </div>
}

fn place_in(progress: Session) -> Text {
  round = "Round {progress.outcomes.size + 1}"
  match (progress.step, progress.practice) {
    (:finished(_), _) => "Round {progress.outcomes.size} · Result"
    (:teaching(_), _) => "{round} · A closer look"
    (_, some(_)) => "{round} · Practice"
    (:asking(_), none) => "{round} · Question {progress.answers.size + 1}"
    (:reviewing(_), none) => "{round} · Question {progress.answers.size}"
  }
}
