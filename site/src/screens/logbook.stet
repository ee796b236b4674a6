// Every answer so far, and how each round ended.
import fields
import extra/data_table
import widgets/dialog
import ../parts/pulses { Circuit }
import ../rules/bloch { run }
import ../rules/habits { Answer }
import ../rules/session { Entry, Outcome }
import ../student
import ../words { habit_name }

data Row { number: Int, task: Text, expected: Text, result: Text }
Row is fields.Fields

pub view Logbook(on.watch: Answer) {
  live log = student.progress.log
  live outcomes = student.progress.outcomes

  <div class="logbook stack">
    if @log.is_empty() {
      <p class="empty">
        "Nothing here yet. Each answer that you give in the drill is written down here."
      </p>
    } else {
      <dl class="stats">
        <div><dt>"Answers"</dt><dd>"{@log.size}"</dd></div>
        <div><dt>"Right"</dt><dd>"{@log.count(entry => entry.answer.is_right())}"</dd></div>
        <div><dt>"Rounds"</dt><dd>"{@outcomes.size}"</dd></div>
      </dl>
      <div class="rounds">
        for i, outcome in @outcomes key i { <p><b>"Round {i + 1}"</b>" {finding(outcome)}."</p> }
      </div>
      <Answers log={@log} on.watch={on.watch(value)}/>
      <div><button on.click={await ask_to_erase()}>"Erase my progress"</button></div>
    }
  </div>
}

view Answers(log: List<Entry>, on.watch: Answer) {
  live rows = List.filled_by(log.size, i => row_of(i + 1, log[i]))
  live columns = [
    data_table.column("number", "No."),
    data_table.column("task", "Task"),
    data_table.column("pulses", "What the qubit did", sortable: false, has_data: false),
    data_table.column("expected", "You expected"),
    data_table.column("result", "Result"),
    data_table.column("watch", "Playground", sortable: false, has_data: false),
  ]
  live table = data_table.table(@rows, row => "{row.number}", @columns, default_sort: "-number")

  <data_table.Table table={@table} label="Your answers">
    view cell(row, field) {
      answer = log.get(row.number - 1)?.answer else return
      match field {
        "pulses" => <Circuit
          start={answer.start.label}
          pulses={answer.pulses}
          end={run(answer.start, answer.pulses).label}
        />
        "result" => <span class={if answer.is_right() { "right" } else { "wrong" }}>
          {row.result}
        </span>
        "watch" => <button
          class="small"
          aria-label="Watch answer {row.number}"
          on.click={on.watch(answer)}
        >
          "Watch"
        </button>
        else => "{@table.cell_text(row, field)}"
      }
    }
  </data_table.Table>
  <data_table.Footer table={@table}/>
}

fn row_of(number: Int, entry: Entry) -> Row {
  Row {
    number,
    task: if entry.question is :steer(_) { "Steer" } else { "Predict" },
    expected: entry.answer.end.label,
    result: result_of(entry),
  }
}

fn result_of(entry: Entry) -> Text {
  if entry.answer.is_right() { return "Right" }
  habit = entry.cause else return "Wrong"
  "Wrong, as if with {habit_name(habit)}"
}

fn finding(outcome: Outcome) -> Text {
  match outcome {
    :clear => "found no bad habits"
    :no_pattern => "found no clear pattern"
    :mended(habit) => "found {habit_name(habit)}, and you mended it"
    :unmended(habit) => "found {habit_name(habit)}, which needed more time"
  }
}

fn ask_to_erase() {
  is_sure = await dialog.confirm(
    "Erase your progress?",
    detail: "The logbook is emptied, and the drill starts again from its first question.",
    accept: "Erase",
    is_destructive: true,
  )

  if is_sure { student.erase() }
}
