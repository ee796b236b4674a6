// The drill's course. A round asks questions until there's a verdict. If that names a habit, the
// habit is taught alone, and then practiced in longer and longer sequences.
import json { Json }
import random { Rng }
import ./bloch { Direction, Pulse, run }
import ./diagnosis { diagnose, likeliest_cause, weigh_all }
import ./grounds { is_earned }
import ./habits { Answer, Habit, Mix, all_habits }
import ./ladder { holdouts, rung_length, rungs }
import ./practice { Practice, most_misses }
import ./prediction { Prediction }
import ./starts { Starts }
import ./survey { Question, next_question }

pub data Entry { question: Question, answer: Answer, cause: Habit? }

pub type Outcome = clear | no_pattern | mended(Habit) | unmended(Habit)

pub type Step = asking(Question) | reviewing(Entry) | teaching(Habit) | finished(Outcome)

// All that a student can do.
pub type Move = point(Direction) | fire(List<Pulse>) | go_on(seed: Int, starts: Starts)

pub type Session {
  pub readonly step: Step,
  // This round's answers, apart from practice. A lesson changes the student, so rounds share none.
  pub readonly answers: List<Answer> = [],
  pub readonly practice: Practice? = none,
  pub readonly log: List<Entry> = [],
  pub readonly outcomes: List<Outcome> = [],
}
  // Each practice question tests the suspected habit, and is as long as its rung says. After a miss
  // it may be longer.
  claim if @practice is some(practice) and @step is :asking(question) {
    question is :predict(asked)
      and asked.aim == practice.habit
      and asked.pulses.size >= rung_length(practice.habit, practice.opening, practice.rung)
      and (practice.misses > 0
        or asked.pulses.size == rung_length(practice.habit, practice.opening, practice.rung))
  }
  claim fits(@step, @practice)
  // Only a miss leads to extra rungs, and each of those took an answer that's in the log. No proof
  // needs the log's size here. It's for saved progress, which is checked against these claims: the
  // page draws every rung, so a made-up count of billions would hang it.
  claim if @practice is some(practice) {
    most_extra_rungs = if practice.phase() == :past_plan { @log.size } else { 0 }
    practice.rung <= rungs(practice.habit) + most_extra_rungs
  }
  // A new session is earned, and stays so. Saved progress isn't checked for that, since retuning
  // the diagnosis would then cost students their logbooks.
  claim every pub method {
    if is_earned(old self) { is_earned(self) }
  }
  // Nothing that's in the logbook is ever changed or dropped.
  claim every method {
    is_prefix(old @log, @log) and is_prefix(old @outcomes, @outcomes)
  }

// The habit that's taught, practiced and called mended is the same one. Practice stops at the third
// miss.
spec fn fits(step: Step, underway: Practice?) -> Bool {
  match (step, underway) {
    (:asking(_) | :reviewing(_) | :finished(:clear | :no_pattern), none) => true
    (:asking(_), some(practice)) => practice.can_ask()
    (:reviewing(_), some(practice)) => practice.misses <= 3
    (:teaching(habit), some(practice)) => habit == practice.habit and practice.can_ask()
    (:finished(:mended(habit)), some(practice)) => habit == practice.habit and practice.can_pass()
    (:finished(:unmended(habit)), some(practice)) =>
      habit == practice.habit and practice.misses == 3
    else => false
  }
}

spec fn is_prefix<T: Equal>(earlier: [T], later: [T]) -> Bool {
  earlier.size <= later.size and later[..earlier.size] == earlier
}

pub Entry is Json
pub Outcome is Json
pub Step is Json
pub Session is Json

// Everyone starts with the lab's most common pulse, on the ground state.
pub fn Session.new() -> Session {
  claim is_earned(result) and result.log.is_empty() and result.outcomes.is_empty()

  pulse = Pulse { axis: :x, turn: :plus }
  opener = Prediction.checked(:wrong_way(pulse), :plus_z, [pulse]) else panic("the opener is fair")
  Session { step: :asking(:predict(opener)) }
}

// The answers of this round's practice, which are the last in the log. Saved progress that was made
// up may count more than it has logged.
pub fn Session.practice_answers(self) -> List<Answer> {
  practice = @practice else return []
  @log[max(@log.size - practice.rung - practice.misses, 0)..].map(entry => entry.answer)
}

// A move that doesn't fit the step, such as a second answer to one question, does nothing.
pub fn Session.play(edit self, move: Move) {
  claim if old @step is :asking(:predict(asked)) and move is :point(end) {
    @step is :reviewing(entry)
      and entry.question == :predict(asked)
      and entry.answer == Answer { start: asked.start, pulses: asked.pulses, end }
      and entry.answer.is_right() == (run(asked.start, asked.pulses) == end)
  }

  claim if old @step is :asking(:steer(target)) and move is :fire(pulses) {
    @step is :reviewing(entry)
      and entry.question == :steer(target)
      and entry.answer == Answer { start: target.start, pulses, end: target.goal }
      and entry.answer.is_right() == (run(target.start, pulses) == target.goal)
  }

  // That entry is logged, and outside practice its answer is weighed. Nothing else is.
  claim if is_answer(old @step, move) {
    @step is :reviewing(entry)
      and is_blamed_fairly(entry)
      and @log == old @log + [entry]
      and @answers
        == if old @practice is none { old @answers + [entry.answer] } else { old @answers }
  } else {
    @log == old @log
      and if old @step is :finished(_) and move is :go_on(_, _) {
        @answers.is_empty()
      } else {
        @answers == old @answers
      }
  }

  claim if not is_answer(old @step, move) and not is_going_on(old @step, move) {
    identical(self, old self)
  }

  // After each review in the survey, the verdict on this round's answers decides what comes next.
  claim if old @step is :reviewing(_) and old @practice is none and move is :go_on(_, _) {
    match diagnose(@answers) {
      none => @step is :asking(_) and @practice is none
      some(:clear) => @step == :finished(:clear)
      some(:no_pattern) => @step == :finished(:no_pattern)
      some(:suspect(habit)) => @step == :teaching(habit)
        and @practice == Practice { habit, rung: 0, misses: 0 }
    }
  }

  // In practice, a right answer climbs one rung, a wrong one is one miss, and nothing else counts.
  claim if old @practice is some(before) and old @step is not :finished(_) {
    @practice is some(now)
      and now.habit == before.habit
      and (now.rung - before.rung, now.misses - before.misses)
        == if is_answer(old @step, move) and @step is :reviewing(entry) {
          if entry.answer.is_right() { (1, 0) } else { (0, 1) }
        } else {
          (0, 0)
        }
  }

  // In practice, a mistake that the suspected habit would make is blamed on it before any other.
  claim if is_answer(old @step, move) and @step is :reviewing(entry) and @practice is some(now) {
    (entry.cause == now.habit) == Mix.having(now.habit).explains(entry.answer)
  }

  // A lesson leads to a question, and comes back when that mistake does. The end of practice is
  // spelled out from the count, so that this checks `phase` and `has_passed` too.
  claim if old @step is :teaching(_) and move is :go_on(_, _) { @step is :asking(_) }
  claim if old @step is :reviewing(last)
      and old @practice is some(practice)
      and move is :go_on(_, _) {
    if practice.misses == 3 {
      @step == :finished(:unmended(practice.habit))
    } else if practice.rung >= rungs(practice.habit)
        and (practice.misses == 0 or holdouts(practice.habit, old @practice_answers()).is_empty()) {
      @step == :finished(:mended(practice.habit))
    } else if last.cause == practice.habit {
      @step == :teaching(practice.habit)
    } else {
      @step is :asking(_)
    }
  }

  // A round's outcome is written down once, and the next round starts with a survey.
  claim @outcomes
    == if old @step is not :finished(_) and @step is :finished(outcome) {
      old @outcomes + [outcome]
    } else {
      old @outcomes
    }

  claim if old @step is :finished(_) and move is :go_on(_, _) {
    @step is :asking(_) and @practice is none
  }

  // A question that's drawn from the ground state starts at +z, whichever kind it is.
  claim if is_going_on(old @step, move)
      and move is :go_on(_, :ground)
      and @step is :asking(question) {
    question.start() == :plus_z
  }

  // After a miss, practice asks nothing that it has asked before.
  claim if is_going_on(old @step, move)
      and @step is :asking(:predict(asked))
      and @practice is some(now)
      and now.misses > 0 {
    asked.is_new(@practice_answers())
  }

  // A ladder's opening is set when its first rung is drawn, and at no other time.
  claim if old @practice is some(before) and @practice is some(now) {
    is_opened = before.rung == 0 and old @step is not :asking(_) and @step is :asking(_)
    now.opening == if is_opened and move is :go_on(_, starts) { starts } else { before.opening }
  }

  match (@step, move) {
    (:asking(:predict(asked)), :point(end)) => @record(:predict(asked), asked.answer(end))
    (:asking(:steer(target)), :fire(pulses)) => @record(:steer(target), target.answer(pulses))
    (_, :go_on(seed, starts)) => @go_on(seed, starts)
    else => {}
  }
}

spec fn is_answer(step: Step, move: Move) -> Bool {
  (step, move) is (:asking(:predict(_)), :point(_)) | (:asking(:steer(_)), :fire(_))
}

spec fn is_going_on(step: Step, move: Move) -> Bool {
  step is not :asking(_) and move is :go_on(_, _)
}

// A mistake is blamed on a habit that would give it, and is called a slip only if none would.
spec fn is_blamed_fairly(entry: Entry) -> Bool {
  match entry.cause {
    some(habit) => not entry.answer.is_right() and Mix.having(habit).explains(entry.answer)
    none => entry.answer.is_right()
      or every habit in all_habits { not Mix.having(habit).explains(entry.answer) }
  }
}

fn Session.record(edit self, question: Question, answer: Answer) {
  proved require @step is :asking(_)

  if @practice is none { @answers.push(answer) }
  entry = Entry { question, answer, cause: @cause_of(answer) }
  @log.push(entry)
  @step = :reviewing(entry)
  if edit @practice is some(practice) {
    if answer.is_right() { practice.rung += 1 } else { practice.misses += 1 }
  }
}

fn Session.cause_of(self, answer: Answer) -> Habit? {
  if @practice is some(practice) and Mix.having(practice.habit).explains(answer) {
    return practice.habit
  }

  likeliest_cause(answer, weigh_all(@answers))
}

fn Session.go_on(edit self, seed: Int, starts: Starts) {
  var rng = random.new(seed)
  match (@step, @practice) {
    (:asking(_), _) => {}
    (:finished(_), _) => @start_round(starts, edit rng)
    (_, none) => @go_on_surveying(starts, edit rng)
    (:teaching(_), some(practice)) => @ask_practice(practice, starts, edit rng)
    (:reviewing(entry), some(practice)) => @go_on_practicing(practice, entry, starts, edit rng)
  }
}

fn Session.start_round(edit self, starts: Starts, edit rng: Rng) {
  @answers = []
  @practice = none
  @step = :asking(next_question([], starts, edit rng))
}

fn Session.go_on_surveying(edit self, starts: Starts, edit rng: Rng) {
  require @practice is none

  match diagnose(@answers) {
    none => @step = :asking(next_question(@answers, starts, edit rng))
    some(:clear) => @finish(:clear)
    some(:no_pattern) => @finish(:no_pattern)
    some(:suspect(habit)) => {
      @step = :teaching(habit)
      @practice = Practice { habit }
    }
  }
}

fn Session.go_on_practicing(
  edit self,
  practice: Practice,
  last: Entry,
  starts: Starts,
  edit rng: Rng,
) {
  require @practice == practice

  if practice.misses >= most_misses {
    @finish(:unmended(practice.habit))
  } else if practice.has_passed(@practice_answers()) {
    @finish(:mended(practice.habit))
  } else if last.cause == practice.habit {
    @step = :teaching(practice.habit)
  } else {
    @ask_practice(practice, starts, edit rng)
  }
}

fn Session.ask_practice(edit self, practice: Practice, starts: Starts, edit rng: Rng) {
  require @practice == practice
  proved require practice.can_ask()

  now = practice.drawn_from(starts)
  @step = :asking(:predict(now.draw(@practice_answers(), starts, edit rng)))
  @practice = now
}

fn Session.finish(edit self, outcome: Outcome) {
  proved require fits(:finished(outcome), @practice)

  @outcomes.push(outcome)
  @step = :finished(outcome)
}
