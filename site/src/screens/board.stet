// What this round's answers say about each habit.
import ../rules/diagnosis { Evidence, ruled_out_lead, suspect_margin, weigh_all }
import ../rules/habits { Habit, half_turn_habits, swaps, wide_habits, wrong_ways }
import ../rules/session { Mending, Session }
import ../words { both_axes }

pub view Board(progress: Session) {
  live answers = progress.answers
  live evidence = weigh_all(@answers)

  <section class="board" aria-labelledby="board-title">
    <h3 id="board-title" class="eyebrow">"What this round’s answers suggest"</h3>
    <Family
      title="Turned the wrong way"
      habits={wrong_ways}
      evidence={@evidence}
      progress={progress}
    />
    <div class="others pairs">
      <Family
        title="Wrong way about every axis"
        habits={wide_habits}
        evidence={@evidence}
        progress={progress}
      />
      <Family
        title="Half turns"
        habits={half_turn_habits}
        evidence={@evidence}
        progress={progress}
      />
    </div>
    <div class="others">
      <Family title="Axes swapped" habits={swaps} evidence={@evidence} progress={progress}/>
      <Family title="Order" habits={[:reversed_order]} evidence={@evidence} progress={progress}/>
    </div>
  </section>
}

view Family(title: Str, habits: List<Habit>, evidence: List<Evidence>, progress: Session) {
  <div class="family" style.flex-grow={habits.size}>
    <h4>{title}</h4>
    <ul class.many={habits.size > 3}>
      for i, item in evidence key i {
        if habits.has(item.habit) {
          <Gauge item={item} mending={progress.mending(item.habit)}/>
        }
      }
    </ul>
  </div>
}

view Gauge(item: Evidence, mending: Mending?) {
  // Only a suspect fills its gauge, however sure it is that a part of it is there. And only a habit
  // that's ruled out empties it.
  live least = if item.is_ruled_out() { ruled_out_lead } else { ruled_out_lead + 1 }
  live most = if item.standing() == :suspected { suspect_margin } else { suspect_margin - 1 }
  live lead = match mending {
    some(:mended) => ruled_out_lead
    some(:practiced) => ruled_out_lead / 2
    none => item.lead().clamp(@least, @most)
  }

  live percent = 100 * (@lead - ruled_out_lead) / (suspect_margin - ruled_out_lead)

  <li class="gauge {mending?.name else item.standing().name}">
    <b>{short_name(item.habit)}</b>
    <div class="track"><div class="level" style.width="{@percent}%"></div></div>
    <span>{mending?.label else item.standing().label}</span>
  </li>
}

fn short_name(habit: Habit) -> Text {
  match habit {
    :wrong_way(pulse) => pulse.label()
    :swapped(pair) => both_axes(pair)
    :reversed_order => "Reversed"
    :always_flips => "Always flips"
    :stops_short => "Stops short"
    :minus_ignored => "Minus ignored"
    :left_hand => "Left hand"
  }
}
