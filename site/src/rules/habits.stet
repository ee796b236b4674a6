// The ways in which a student may misread pulses, and what such a student would answer.
import json { Json }
import ./bloch { Axis, Direction, Pulse, Turn, all_pulses, opposite, run }

// A half turn ends in the same place whichever way it goes, so only these have a wrong way.
pub type QuarterTurn = Pulse where it.turn != :half

pub table AxisPair | first: Axis | second: Axis {
  xy               | :x          | :y
  yz               | :y          | :z
  xz               | :x          | :z
}

fn AxisPair.exchange(self, axis: Axis) -> Axis {
  if axis == @first { @second } else if axis == @second { @first } else { axis }
}

pub type Habit =
  | wrong_way(QuarterTurn)
  | swapped(AxisPair)
  | reversed_order
  | always_flips
  | stops_short
  | minus_ignored
  | left_hand

pub const quarter_turns: List<QuarterTurn> = all_pulses.filter_map(pulse => QuarterTurn.of(pulse))
pub const wrong_ways: List<Habit> = quarter_turns.map(pulse => Habit.wrong_way(pulse))
pub const swaps: List<Habit> = AxisPair.all.map(pair => Habit.swapped(pair))
pub const half_turn_habits: List<Habit> = [:always_flips, :stops_short]
pub const wide_habits: List<Habit> = [:minus_ignored, :left_hand]

// Where the evidence is level, a mistake is blamed on the habit that comes first here.
pub const all_habits: List<Habit> =
  wrong_ways + swaps + [Habit.reversed_order] + half_turn_habits + wide_habits

pub fn Habit.is_about_direction(self) -> Bool {
  self is :wrong_way(_) | :minus_ignored | :left_hand
}

// Whether this habit turns the pulse the wrong way.
pub fn Habit.covers(self, pulse: Pulse) -> Bool {
  match self {
    :wrong_way(own) => pulse == own
    :minus_ignored => pulse.turn == :minus
    :left_hand => pulse.turn != :half
    else => false
  }
}

// The pulses of a habit that shows about all three axes. Any three in a row have all three.
pub fn Habit.tour(self) -> List<Pulse> {
  match self {
    :left_hand => about_each_axis(:plus) + about_each_axis(:minus)
    :minus_ignored => about_each_axis(:minus)
    :always_flips | :stops_short => about_each_axis(:half)
    :wrong_way(_) | :swapped(_) | :reversed_order => []
  }
}

fn about_each_axis(turn: Turn) -> List<Pulse> {
  [Pulse { axis: :x, turn }, Pulse { axis: :y, turn }, Pulse { axis: :z, turn }]
}

// A student's belief that these pulses take the arrow from `start` to `end`. Clicking where the
// arrow ends gives one, and so does choosing pulses for a goal.
pub data Answer { start: Direction, pulses: List<Pulse>, end: Direction }

pub AxisPair is Json
pub Habit is Json
pub Answer is Json

pub fn Answer.is_right(self) -> Bool { run(@start, @pulses) == @end }

// An answer can't show which way a pulse is turned, if the arrow lies along that pulse's own axis
// each time that it comes. It's blind to a habit if that's so for all that habit's pulses in it.
pub fn Answer.is_blind_to(self, habit: Habit) -> Bool {
  claim result == only_meets_own_axis(habit, self)

  for i, pulse in @pulses {
    if habit.covers(pulse) and run(@start, @pulses[..i]).axis != pulse.axis { return false }
  }

  @pulses.any(pulse => habit.covers(pulse))
}

pub spec fn only_meets_own_axis(habit: Habit, answer: Answer) -> Bool {
  answer.pulses.any(pulse => habit.covers(pulse)) and every i in 0..answer.pulses.size {
    pulse = answer.pulses[i]
    if habit.covers(pulse) { run(answer.start, answer.pulses[..i]).axis == pulse.axis }
  }
}

pub type HalfTurn = right | always_flips | stops_short

// A mix is all the habits that one student has. With the defaults, it has none.
pub data Mix {
  flipped: List<Pulse> = [],
  swap: AxisPair? = none,
  is_reversed: Bool = false,
  half_turn: HalfTurn = :right,
}

pub fn Mix.having(habit: Habit) -> Mix {
  claim every other: Habit { result.has_whole(other) == (other == habit) }
  claim every pulse: QuarterTurn { result.has(:wrong_way(pulse)) == habit.covers(pulse) }

  match habit {
    :wrong_way(pulse) => Mix { flipped: [pulse] }
    :swapped(pair) => Mix { swap: pair }
    :reversed_order => Mix { is_reversed: true }
    :always_flips => Mix { half_turn: :always_flips }
    :stops_short => Mix { half_turn: :stops_short }
    :minus_ignored | :left_hand => Mix { flipped: habit.tour() }
  }
}

pub fn Mix.has(self, habit: Habit) -> Bool {
  match habit {
    :wrong_way(pulse) => @flipped.has(pulse)
    :swapped(pair) => @swap == pair
    :reversed_order => @is_reversed
    :always_flips => @half_turn == :always_flips
    :stops_short => @half_turn == :stops_short
    :minus_ignored => @flips_every(:minus)
    :left_hand => @flips_every(:minus) and @flips_every(:plus)
  }
}

fn Mix.flips_every(self, turn: Turn) -> Bool {
  Axis.all.all(axis => @flipped.has(Pulse { axis, turn }))
}

// Whether the habit is a whole mistake of this student's, and not just part of a wider one.
pub fn Mix.has_whole(self, habit: Habit) -> Bool {
  @has(habit) and match habit {
    :wrong_way(pulse) => not @has(if pulse.turn == :minus { :minus_ignored } else { :left_hand })
    :minus_ignored => not @has(:left_hand)
    else => true
  }
}

pub fn Mix.has_only_wrong_ways(self) -> Bool {
  @swap is none and not @is_reversed and @half_turn == :right
}

// Whether this student's only fault is that one or more of the habit's pulses go the wrong way.
pub fn Mix.has_only_part_of(self, habit: Habit) -> Bool {
  @has_only_wrong_ways() and not @flipped.is_empty() and @flipped.all(pulse => habit.covers(pulse))
}

// Left hand and minus ignored are counted as the wrong ways that they're made of.
pub fn Mix.habit_count(self) -> Int {
  @flipped.size
    + (if @swap is none { 0 } else { 1 })
    + (if @is_reversed { 1 } else { 0 })
    + (if @half_turn == :right { 0 } else { 1 })
}

fn Mix.misread_pulse(self, pulse: Pulse, arrow: Direction) -> Pulse {
  axis = if @swap is some(pair) { pair.exchange(pulse.axis) } else { pulse.axis }
  if pulse.turn == :half and @half_turn != :stops_short {
    // To flip an arrow that lies along the axis is to turn it about another. So this habit's arrow
    // follows real pulses too, and stays on the sphere when it's drawn.
    is_forced = @half_turn == :always_flips and axis == arrow.axis
    return Pulse {
      axis: if not is_forced { axis } else if axis == :x { :z } else { :x },
      turn: :half,
    }
  }

  seen = if pulse.turn == :half { Pulse { ..pulse, turn: :plus } } else { pulse }
  Pulse { axis, turn: if @flipped.has(seen) { seen.inverse().turn } else { seen.turn } }
}

// The pulses that this student really carries out when given these.
pub fn Mix.misread(self, start: Direction, pulses: [Pulse]) -> List<Pulse> {
  claim result.size == pulses.size
  claim every i in 0..pulses.size {
    written = pulses[if @has(:reversed_order) { pulses.size - 1 - i } else { i }]
    is_read_as(self, written, result[i], run(start, result[..i]))
  }

  var imagined = List<Pulse>(), arrow = start
  for i in 0..pulses.size {
    invariant imagined.size == i and arrow == run(start, imagined)
    invariant every at in 0..i {
      written = pulses[if @is_reversed { pulses.size - 1 - at } else { at }]
      imagined[at] == @misread_pulse(written, run(start, imagined[..at]))
    }

    done = @misread_pulse(pulses[if @is_reversed { pulses.size - 1 - i } else { i }], arrow)
    imagined.push(done)
    arrow = done.apply(arrow)
  }

  imagined
}

// What the habits mean for one pulse, spelled out with none of the code that carries them out.
spec fn is_read_as(mix: Mix, written: Pulse, done: Pulse, arrow: Direction) -> Bool {
  axis: Axis = match (mix.swap, written.axis) {
    (some(:xy), :y) | (some(:xz), :z) => :x
    (some(:xy), :x) | (some(:yz), :z) => :y
    (some(:xz), :x) | (some(:yz), :y) => :z
    else => written.axis
  }

  turn: Turn = match written.turn {
    :plus if mix.has(:wrong_way(written)) => :minus
    :minus if mix.has(:wrong_way(written)) => :plus
    :half if mix.has(:stops_short) => if mix.flipped.has(Pulse {
      axis: written.axis,
      turn: :plus,
    }) {
      :minus
    } else {
      :plus
    }
    else => written.turn
  }

  if written.turn == :half and mix.has(:always_flips) {
    return done.apply(arrow) == opposite(arrow) and (done.axis == axis or arrow.axis == axis)
  }

  done.axis == axis and done.turn == turn
}

// This runs for every mix on every answer, so it builds no list.
pub fn Mix.predict(self, start: Direction, pulses: [Pulse]) -> Direction {
  claim result == run(start, @misread(start, pulses))

  var arrow = start
  for i in 0..pulses.size {
    arrow =
      @misread_pulse(pulses[if @is_reversed { pulses.size - 1 - i } else { i }], arrow).apply(arrow)
  }

  arrow
}

// Where the arrow ends for a student who has the habit in this one pulse, and reads all others
// correctly.
pub fn Habit.predict_in(self, only: Pulse, start: Direction, pulses: [Pulse]) -> Direction {
  claim if self is :always_flips | :stops_short and only.turn == :half {
    result == misread_about(only.axis, self, start, pulses)
  }

  var arrow = start
  for pulse in pulses {
    arrow = if pulse == only {
      Mix.having(self).predict(arrow, [pulse])
    } else {
      pulse.apply(arrow)
    }
  }

  arrow
}

// Where the arrow ends for a student who has a habit of half turns about one axis, and no other
// fault. That isn't any mix.
pub spec fn misread_about(
  axis: Axis,
  habit: Habit,
  start: Direction,
  pulses: [Pulse],
) -> Direction {
  last = pulses.last() else return start
  arrow = misread_about(axis, habit, start, pulses[..pulses.size - 1])
  if last != Pulse { axis, turn: :half } { return last.apply(arrow) }
  if habit == :always_flips { opposite(arrow) } else { Pulse { axis, turn: :plus }.apply(arrow) }
}

pub fn Mix.explains(self, answer: Answer) -> Bool {
  claim result == (run(answer.start, @misread(answer.start, answer.pulses)) == answer.end)

  @predict(answer.start, answer.pulses) == answer.end
}

// Every mix that has at most one swap and one habit of half turns. A student who has two habits
// gives answers that neither would explain alone, so answers are tested against all of these.
pub const all_mixes: List<Mix> = mix_habits()

fn mix_habits() -> List<Mix> {
  var mixes: List<Mix> = [Mix {}] + AxisPair.all.map(pair => Mix { swap: pair })
  mixes += mixes.map(mix => Mix { ..mix, is_reversed: true })
  for pulse in Habit.left_hand.tour() {
    mixes += mixes.map(mix => Mix { ..mix, flipped: mix.flipped + [pulse] })
  }

  HalfTurn.all.flat_map(half_turn => mixes.map(mix => Mix { ..mix, half_turn }))
}

// The prover can't unroll 1,536 mixes, so the build works this out for it.
const has_simple_mixes: Bool =
  all_mixes.has(Mix {}) and all_habits.all(habit => all_mixes.has(Mix.having(habit)))

pub proof fn simple_mixes_are_listed() {
  claim all_mixes.has(Mix {})
  claim every habit in all_habits { all_mixes.has(Mix.having(habit)) }

  prove has_simple_mixes
}

const has_few_wrong_ways: Bool = all_mixes.all(mix => mix.flipped.size <= 6)

pub proof fn wrong_ways_are_few(mix: Mix) {
  require all_mixes.has(mix)
  claim mix.flipped.size <= 6

  prove has_few_wrong_ways
}

pub proof fn covered_pulses_are_flipped(habit: Habit) {
  claim every mix: Mix {
    every pulse: Pulse {
      if mix.has(habit) and habit.covers(pulse) { mix.flipped.has(pulse) }
    }
  }
}

pub proof fn no_habits_means_right(answer: Answer) {
  claim Mix {}.explains(answer) == answer.is_right()
}

pub proof fn every_habit_is_listed(habit: Habit) { claim all_habits.has(habit) }

// On the sphere, a wrong way ends opposite the right answer, and spoils no other pulse.
pub proof fn wrong_way_ends_opposite(flipped: QuarterTurn, pulse: Pulse, start: Direction) {
  spec right = pulse.apply(start)
  claim Mix.having(:wrong_way(flipped)).predict(start, [pulse])
    == if pulse == flipped and start.axis != pulse.axis { opposite(right) } else { right }
}

// The same goes for all six quarter turns with the left hand, and for the three with a minus.
pub proof fn wide_habits_end_opposite(pulse: Pulse, start: Direction) {
  spec right = pulse.apply(start)
  claim Mix.having(:left_hand).predict(start, [pulse])
    == if pulse.turn != :half and start.axis != pulse.axis { opposite(right) } else { right }
  claim Mix.having(:minus_ignored).predict(start, [pulse])
    == if pulse.turn == :minus and start.axis != pulse.axis { opposite(right) } else { right }
}

pub proof fn reversal_changes_only_the_order(start: Direction, pulses: [Pulse]) {
  claim Mix.having(:reversed_order).misread(start, pulses) == pulses.reversed()
}

// Unless one of its pulses turns the arrow, a habit of turning direction gives the right answer. So
// such an answer is never blamed on that habit, and never helps to clear a student of it.
pub proof fn wrong_way_needs_a_turn(habit: Habit, start: Direction, pulses: [Pulse]) {
  require habit.is_about_direction()
  require every i in 0..pulses.size {
    if habit.covers(pulses[i]) { run(start, pulses[..i]).axis == pulses[i].axis }
  }

  claim Mix.having(habit).predict(start, pulses) == run(start, pulses)

  spec imagined = Mix.having(habit).misread(start, pulses)
  prove every i in 0..pulses.size {
    imagined[i].apply(run(start, pulses[..i])) == pulses[i].apply(run(start, pulses[..i]))
  }
}
