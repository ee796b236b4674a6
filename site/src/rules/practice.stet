// The count that's kept of practice, and what follows from it. Its questions are in ladder.stet.
import json { Json }
import random { Rng }
import ./habits { Answer, Habit }
import ./ladder { draw_after_miss, draw_rung, holdouts, rungs }
import ./prediction { Prediction }
import ./starts { Starts }

pub const most_misses = 3

// `rung` counts the right answers so far, and decides how well the suspect is hidden next.
// `opening` is the starts that the first rung was last drawn from.
pub data Practice { habit: Habit, rung: Size = 0, misses: Size = 0, opening: Starts = :anywhere }

pub Practice is Json

// A habit's plan is the rungs that it takes with no miss.
pub type Phase =
  // With no miss so far, each rung has its planned length, and stops its own share of the mixes.
  | on_plan
  // The whole plan was climbed with no miss, which is enough to pass.
  | flawless
  // A miss has shown its answer, so the rest of the plan is climbed with new questions.
  | after_miss
  // The plan was climbed with a miss. There are extra rungs for as long as any holdout is left.
  | past_plan

// All that differs before and after a miss goes by this.
pub fn Practice.phase(self) -> Phase {
  has_planned_rungs_left = @rung < rungs(@habit)
  if @misses == 0 {
    if has_planned_rungs_left { :on_plan } else { :flawless }
  } else {
    if has_planned_rungs_left { :after_miss } else { :past_plan }
  }
}

// Whether these answers in practice have shown enough to call its habit mended.
pub fn Practice.has_passed(self, answers: [Answer]) -> Bool {
  match @phase() {
    :on_plan | :after_miss => false
    :flawless => true
    :past_plan => holdouts(@habit, answers).is_empty()
  }
}

// Until the first rung is passed, the opening follows the starts that are asked for.
pub fn Practice.drawn_from(self, starts: Starts) -> Practice {
  if @rung == 0 { Practice { ..self, opening: starts } } else { self }
}

// The question that follows these answers in practice.
pub fn Practice.draw(self, answers: [Answer], starts: Starts, edit rng: Rng) -> Prediction {
  proved require @can_ask() and self == @drawn_from(starts)

  if @phase() == :on_plan { return draw_rung(@habit, @opening, @rung, starts, edit rng) }
  draw_after_miss(@habit, @opening, @rung, answers, starts, edit rng)
}

// Whether the count allows another question.
pub spec fn Practice.can_ask(self) -> Bool { @misses < 3 and @phase() != :flawless }

// Whether the count allows a pass. Past the plan it allows both, and the answers decide.
pub spec fn Practice.can_pass(self) -> Bool { @misses < 3 and @phase() is :flawless | :past_plan }
