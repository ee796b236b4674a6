// What this round's answers say about each habit.
import ../rules/diagnosis { weigh_all }
import ../rules/gauges { Gauge, gauge_of }
import ../rules/habits { Habit, half_turn_habits, swaps, wide_habits, wrong_ways }
import ../rules/session { Session }
import ../words { both_axes }

pub view Board(progress: Session) {
  live answers = progress.answers
  live evidence = weigh_all(@answers)
  live shown = @evidence.map(item => gauge_of(item, progress))

  <section class="board" aria-labelledby="board-title">
    <h3 id="board-title" class="eyebrow">"What this round’s answers suggest"</h3>
    <Family title="Turned the wrong way" habits={wrong_ways} gauges={@shown}/>
    <div class="others pairs">
      <Family title="Wrong way about every axis" habits={wide_habits} gauges={@shown}/>
      <Family title="Half turns" habits={half_turn_habits} gauges={@shown}/>
    </div>
    <div class="others">
      <Family title="Axes swapped" habits={swaps} gauges={@shown}/>
      <Family title="Order" habits={[:reversed_order]} gauges={@shown}/>
    </div>
  </section>
}

view Family(title: Str, habits: List<Habit>, gauges: List<Gauge>) {
  <div class="family" style.flex-grow={habits.size}>
    <h4>{title}</h4>
    <ul class.many={habits.size > 3}>
      for i, gauge in gauges key i {
        if habits.has(gauge.habit) { <Meter gauge={gauge}/> }
      }
    </ul>
  </div>
}

view Meter(gauge: Gauge) {
  <li class="gauge {gauge.standing.name}">
    <b>{short_name(gauge.habit)}</b>
    <div class="track"><div class="level" style.width="{gauge.percent}%"></div></div>
    <span>{gauge.standing.label}</span>
  </li>
}

fn short_name(habit: Habit) -> Text {
  match habit {
    :wrong_way(pulse) => pulse.label()
    :swapped(pair) => both_axes(pair)
    :reversed_order => "Reversed"
    :always_flips => "Always flips"
    :stops_short => "Stops short"
    :minus_ignored => "Minus ignored"
    :left_hand => "Left hand"
  }
}
