# Where the Qubit Points

A drill in predicting a single qubit's turns on the Bloch sphere. It finds the habit behind your mistakes, such as a pulse that you turn the wrong way, and helps you mend it. It's a web page with no server, written in Stet, whose pages are experimental. It has been tried only in Chromium.

    stet run --watch    # serves the page, and prints its address
    stet prove          # proves the claims
    stet test           # runs the tests, which need Node 22.15 or later, and Chromium
    stet release        # writes the site to site/dist

## Using it

- **Drill.** Click where the arrow ends after a few pulses, or choose pulses that steer it to a goal. If a habit explains a wrong answer, an orange arrow acts it out beside the true one. After about eleven questions, the page names a habit, clears you, or says that it sees no pattern. A suspected pulse is animated alone, and then hidden in longer and longer sequences.
- **Start from |0⟩.** Turn on this switch in the drill, and every question starts at +z, as an experiment in the lab does.
- **Playground.** Fire any pulses and watch, with nothing scored.
- **Logbook.** See and replay every answer. Progress is kept in your browser, and can be erased here.

To look round the sphere, drag it, or tab to it and use the arrow keys. Move the slider to go through a turn slowly. Help lists the keys.

## Rules

**Habits**

- Pulses act from left to right, and |0⟩ is +z. A positive angle follows the right hand, as exp(−iθσ/2) does.
- There are fourteen habits:
  - each of the six quarter turns going the **wrong way**
  - **left hand,** where all six do, and **minus ignored,** where the three −90° pulses do
  - each of the three pairs of **axes swapped,** so that a pulse turns about the other axis of the pair
  - **reversed order**
  - **always flips,** where 180° sends the arrow to its opposite even along the pulse's own axis
  - **stops short,** where 180° is read as +90° before any other habit acts
- The wrong ways, left hand and minus ignored are about turning direction, so no question on them has a pulse that meets an arrow along its own axis. Always flips is tested there on purpose.

**Finding them**

- Answers are weighed against all 1,536 mixes that have at most one swap, and at most one of always flips and stops short.
- It takes at least three wrong answers to name a habit, and at least two answers to rule it out. It takes more while another mix fits them too. "No bad habits found" needs all fourteen ruled out. A round gives up after five answers that its best explanation can't account for, or 24 in all.
- Always flips and stops short are each ruled out only once, for each axis, the student has got right an answer that the habit about just that axis would get wrong. Someone who misreads one half turn in either way is told of that habit, or of no clear pattern.
- The whole mistake is named. A pulse, or minus ignored, isn't named until the answers also tell it from each wider habit that covers it. Till then its gauge stops at "Possible". Nobody whose only fault is some wrong quarter turns is told of a habit that covers a pulse they turn correctly.
- A single pulse may be named on the whole round's evidence, even if another habit cancelled it in each answer where it turned the arrow. If it's level with stops short, that's named first.
- If a habit of turning direction has pulses in an answer, and they only meet arrows along their own axes, that answer is left out when that habit is weighed. It still counts for the others.
- A faultless student is cleared in at most 14 answers on average, and one slip is forgiven.
- After a mistake, a round's questions have as few half turns as they can, since a guess too easily fits some misreading of one.
- Each round starts its evidence afresh, since a lesson changes the student.

**Lessons and practice**

- A lesson animates one pulse alone, or for reversed order a pair. For left hand, minus ignored, always flips and stops short, any three examples in a row have all three axes, and so do the questions of practice between them.
- With no miss, practice takes four right answers, of 1 to 4 pulses, or 2 to 5 for reversed order. Left hand takes six, of 1, 2, 3, 3, 4 and 4 pulses. A Z pulse from +z differs, as below. A student with just that habit would get every question wrong.
- The same mistake brings the lesson back, and three misses end the round.
- No habit is called mended for a student who still answers as a mix with that habit would. Nor is left hand or minus ignored, if the student's only fault is that some of its pulses still go the wrong way. Both hold even if the student recalls the answers that they've missed in that practice.
- Those two promises go for every gauge too. When left hand or minus ignored is mended, the gauge of a habit that it covers says "Mended" if practice has shown that much of it, and otherwise "Practiced".
- After a miss, practice asks only questions that it hasn't asked. Where a rung has no new one, as with X +90° alone from +z, it asks a longer one. And if the right answers still fit a student who hasn't changed, the ladder gets another rung, as long as its last.

**Start from |0⟩**

- While the switch is on, predictions, steering and practice all start at +z, and a goal is still a quarter turn away. Lessons keep their examples, and the playground is unchanged. While it's off, as it is at first, questions start from all six directions.
- It can be flipped at any step, and takes effect from the next question that's drawn. A flip never changes the open question, the logbook, a gauge, or the right answers and misses of practice. Answers from before and after count together.
- The browser remembers it across reloads and rounds, and erasing progress leaves it as it was.
- Each of the fourteen habits alone is still named in the first round, and practice with no miss takes as many right answers. Where the short questions from +z are used up, or can't tell two explanations apart, the round asks one of up to four pulses.
- A Z pulse can't turn an arrow at +z. So from there, practice of Z +90° or Z −90° opens with a **lead-in,** a quarter turn before the pulse, and has 2, 2, 3 and 4 pulses. A second habit can cancel the first in such a pair. So the later questions are chosen to stop whoever it let through, even if the switch has been turned off by then.
- From +z, practice of always flips opens with Z 180°, the only half turn that shows it there.

**The sphere**

- When an answer's or a lesson's turn starts to play, the page scrolls so that the whole ball and its six labels are in view, in any window of at least 340 pixels each way. Replay and the logbook's "Watch" do that too. In a short window the picture shrinks, and on a phone that's held sideways the words go beside it.
- In every view that a drag or the keys can reach, a click on the middle of a direction's dot or label picks that direction. So the view goes all the way round, but only from 13° to 25° above the equator.

## Limits

- A lab that uses the other sign would see its own convention named as the left hand.
- The drill looks for steady habits, so one that comes and goes may be cleared.
- Rounds are short, at the price of an occasional wrong verdict. Someone who clicks at random is told of a habit in at most one round in ten. Very rarely, many habits at once cancel in every answer and are cleared.
- A student who hasn't changed may still pass practice by a lucky guess, or by recalling a lesson's example or an answer from before that practice.
- A reload drops pulses that are lined up but not fired, and the playground's, which "Watch" also replaces. A browser that's killed can lose the last minute of answers. Storage fills at about 19,000 answers, and the page then says that it can't save.
- Saved progress that contradicts itself is refused, and a saved verdict is believed. So progress from the page that knew ten habits keeps every entry and outcome, and a round that's underway plays to an end.

## The rules, and what's proved

These are proved for every input, with "Start from |0⟩" on, off or flipped along the way. A mix is a set of habits that one student has at once. The files are in site/src/rules, apart from the page's.

**Pulses and habits** (bloch.stet, habits.stet)

- **States are exact.** The arrow is always one of the six axis directions, and any sequence leaves it where the right-handed rotation matrices do.
- Each habit does what its name says, in any mix and on any sequence. A wrong way changes the sign of that one pulse, a swap exchanges two axes and keeps the angle, and reversed order changes only the order. Left hand is all six wrong ways, and minus ignored is the three with a minus. Always flips sends the arrow to its opposite at every 180°, and stops short reads 180° as +90° before the rest act.

**Questions** (probe.stet, target.stet, examples.stet)

- **Any pulses that reach the goal are accepted,** however many there are, and no others. A prediction is right just when it's where the arrow ends.
- **In a question that tests turning direction, no pulse meets an arrow along its own axis,** and a pulse under test is always among them. That covers left hand and minus ignored. A question about order, axes or half turns may put a pulse on its own axis on purpose, and a student who's steering may too.
- Each prediction tests one habit, and a student with just that habit would get it wrong.
- Each question is checked against those two rules as it's made. It's proved that the check passes just the ones that keep them.
- A lesson's example is one pulse, or a pair for reversed order. For a wrong way, it's that pulse.

**Verdicts** (diagnosis.stet)

A verdict is how a round's questions end: a habit is named, "No bad habits found" or "No clear pattern". It's proved to follow the drill's own scoring of the answers. That the scoring finds a student's habit, or clears a faultless student, is only tested.

- A habit is named just when a gauge reaches "Suspected", and it's the one that scores highest. That takes at least three wrong answers in the round, though they needn't all be that habit's doing.
- "No bad habits found" comes just when every gauge says "Ruled out" and, for each of the fourteen habits, the student got two answers right that it would have got wrong.
- A gauge says "Ruled out" only after two answers that a student with just that habit wouldn't give.
- The gauges of always flips and stops short also need, for each axis, a right answer that the habit about just that axis would get wrong. So **a student who steadily misreads one half turn in either way, and nothing else, is never cleared.**
- If a pulse only meets arrows along its own axis in an answer, that answer doesn't move the pulse's gauge, isn't blamed on its turning direction, and doesn't help to rule it out. If the pulse also turns the arrow somewhere in that answer, the whole answer counts. The same goes for the pulses of left hand, and of minus ignored.
- If a student answers steadily with just one habit, the verdict neither clears them nor names another. The words after a wrong answer may still blame another habit that gives it too, such as X +90° for a left hand.
- If a student's only fault is that some quarter turns always go the wrong way, the verdict never covers a pulse that they turn correctly.
- There's always a verdict by the 24th answer, and "No clear pattern" takes at least five.

**The round** (session.stet, ladder.stet)

- An answer is logged with the start, the pulses and the end that the student was shown or gave. Outside practice, that same answer counts toward the verdict, and each round starts with none.
- Playing on never changes an earlier entry or outcome in the logbook. A move that doesn't fit, such as a second answer to one question, changes nothing.
- A question that's drawn with "Start from |0⟩" on starts at +z, whether it's a prediction, steering or practice. That the switch on the page sets this, and changes nothing else, is only tested.
- A mistake is blamed only on a habit that would give it, and is called a slip only if no single habit would.
- A lesson, "No bad habits found" and "No clear pattern" each follow the verdict on this round's answers, which are the last ones logged before practice.
- The habit that's named is the one that's taught, practiced, and called mended or not. Each practice question tests it, and has the number of pulses that the rules above give, lead-in included. After a miss it has at least that many, and is new to that practice. The same mistake brings the lesson back, unless it's the third miss.
- "Mended" takes four right answers in practice, or six for left hand: exactly that many with no miss, and at least that many after one. The third miss ends the round.
- If a student answers in practice as one of the 1,536 mixes would, apart from questions that they've already missed in it, no habit of that mix is called mended, even where two habits cancel. Nor is left hand or minus ignored, if their only fault is that some of its pulses still go the wrong way. **That needs every other answer:** a student with two habits can pass by one lucky guess, or by recalling a lesson's example.
- The same holds for each gauge that says "Mended", including those of the habits that left hand and minus ignored cover. The mended habit's own gauge always says so.

**The page** (site/src/drawing/staging.stet, site/src/app.stet)

- While a question is open, the sphere is given its start and no pulses to play, and a prediction has no tag but the start. A review gives it the answer's own pulses, and the orange arrow gets those of the habit that's blamed or taught.
- "Erase my progress" erases nothing without a yes in a dialog. This rests on Stet's experimental model of pages.

## Where the proofs stop

- They cover calls that return. None says that a move can't panic, or that the search for a fair question ends.
- They start at `Session.play`, and end at the values that the views are given. Turning a click into a move, and a step into words and pictures, is only tested.
- Saved progress is checked at run time, as it's read. It's refused if a question is unfair, or if the step, the habit and the counts of practice don't agree. Its answers and its verdict are believed, so progress that was edited by hand, or saved under an older diagnosis, may have a lesson or an outcome that today's verdict wouldn't give. Practice that the page with ten habits began still counts, and may rarely call a habit mended for a student who hasn't changed and also misreads half turns. Practice in which an older page asked a missed question again counts too. The recalled answer keeps its rung, and it's only tested that the rest of that practice makes up for it. A "mended" that such a page had already saved stands.

## What's only tested

- That a fair question is always found, from +z too, and that a whole round comes to an end, even from saved answers that were made up.
- That a student who slips once or twice in practice is still mended, with at most one more rung, in 16 patterns of slips for each habit.
- That the 1,536 mixes are all listed, once each.
- That habits are found. Each of the fourteen alone is named within 12 answers, on ten seeds. Simulated students with each of the 1,535 mixes are told of a whole mistake that they have, on one seed each. A student with none is cleared in about 11 answers and within 14, on 30 seeds, and is still cleared after one slip. One who misreads a single half turn is told of that habit or of no pattern, on eight seeds for each habit and axis. Someone who clicks at random is now and then suspected, in at most 10 of the test's 100 rounds. All of these are run with the switch off and with it on. A steady habit is also named and mended while the switch is flipped at random.
- That the switch is remembered, that it reaches the next question, and that a flip changes nothing of the progress, which is saved under another key. That with it off all six starts come up, and two rounds ask just what they asked before there was a switch.
- That a lesson's examples, and the questions of practice, reach all three axes. Each question is checked for its axis as it's drawn, apart from an extra rung, and the first of always flips from +z, whose other three have an axis each.
- That progress from the page with ten habits, the one with no switch and the one that repeated missed questions loads and plays on. Eight such saves are in site/src/old_saves.
- That a round gives up at the fifth answer that can't be explained, and which of several possible habits a mistake in the survey is blamed on.
- That the kets are right, against the gates acting on two complex amplitudes.
- All that the page shows, and all else that it does. The page tests use a pupil that reads the screen and shares no code with the rules. They read back the arrows, trails, dials, gauges and logbook, and try reloads, two tabs, damaged or full storage, the keyboard, held keys, double clicks and a small phone. That a turn starts in view is measured in eight windows, from 340 × 340 up. That no label covers another direction's dot is worked out for views a degree apart, and clicked in 16 of them.

## The code

| In site/src | Has |
|-|-|
| rules/ | pulses, habits, questions, the diagnosis and the session, with no vars or views |
| drawing/ | the camera, the paths and the timing, also with no vars or views |
| parts/ | the sphere, its tile, the dials and the pulses' buttons |
| screens/ | the drill, the playground, the logbook and the help |
| student.stet | the saved session, and the switch |

The page uses Stet's look, icons, tabs, dialog, shortcuts, tooltips, extra/data_table and extra/gestures. It leaves extra/zoomable, which pans a flat picture where the sphere needs a camera to turn. It leaves toasts, since what's said about an answer has to stay until it's read.
