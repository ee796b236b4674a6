# Where the Qubit Points

A drill in predicting a single qubit's turns on the Bloch sphere. It finds the pulse that you turn the wrong way, and helps you mend it. It's a web page with no server, written in Stet, whose pages are experimental. It has been tried only in Chromium.

    stet run --watch    # serves the page, and prints its address
    stet prove          # proves the claims
    stet test           # runs the tests, which need Node 22.15 or later, and Chromium
    stet release        # writes the site to site/dist

## Using it

- **Drill.** Click where the arrow ends after a few pulses, or choose pulses that steer it to a goal. If a habit explains a wrong answer, an orange arrow acts it out beside the true one. After about eight questions, the page names a habit, clears you, or says that it sees no pattern. A suspected pulse is animated alone, and then hidden in longer and longer sequences.
- **Playground.** Fire any pulses and watch, with nothing scored.
- **Logbook.** See and replay every answer. Progress is kept in your browser, and can be erased here.

Drag the sphere to look round it, and drag the slider to go through a turn slowly. Help lists the keys.

## Choices that the brief left open

- Pulses act from left to right, and |0⟩ is +z. A positive angle follows the right hand, as exp(−iθσ/2) does. **A lab that uses the other sign would see its own convention marked as a habit.**
- There are ten habits: each of the six quarter turns going the wrong way, each of the three pairs of axes swapped, and reversed order. A swap means that a pulse turns about the other axis of the pair.
- Answers are weighed against all 512 mixes of those that have at most one swap. With no answers the other way, three telling ones name a habit, and two rule it out. A round gives up after five answers that its best explanation can't account for, or 24 in all.
- If a pulse only meets arrows along its own axis in an answer, that answer is left out when the pulse's turning direction is weighed. It still counts for the other habits.
- Practice takes four right answers. The same mistake brings the lesson back, and three misses end the round. For reversed order, "alone" means a pair of pulses.
- Each round starts its evidence afresh, since a lesson changes the student.

## The rules, and what's proved

These are proved for every input, in site/src/rules unless another file is named.

- **States are exact.** The arrow is always one of the six axis directions, and any sequence leaves it where the right-handed rotation matrices do.
- **Any pulses that reach the goal are accepted,** however many there are, and no others. A prediction is right just when it's where the arrow ends.
- **In a question that tests turning direction, no pulse meets an arrow along its own axis.** And whichever habit a prediction is aimed at, a student with just that habit would get it wrong. Both are checked on every question as it's made, and it's proved that none gets past the check. A question about order or axes may have such a pulse on purpose.
- A lesson's example of a wrong way is that pulse alone. Each practice question is aimed at the suspected habit, and has one more pulse for each rung of the ladder.
- No round names a habit on fewer than three wrong answers. If one habit explains every answer, the verdict neither clears the student nor names another.
- While a question is open, the sphere is given no pulses to play (site/src/drawing/staging.stet).

## What's only tested

- What each habit does to a sequence. The proofs above take that as given.
- That a fair question is always found, and that a round ends and takes its steps in order.
- That habits are found. Simulated students with each of the 511 mixes are told of a habit that they have, on one seed each. One slip doesn't stop a student from being cleared. Someone who clicks at random is now and then suspected, in at most 10 of the test's 100 rounds.
- That the kets are right, against the gates acting on two complex amplitudes.
- All that the page shows and does. The page tests use a pupil that reads the screen and shares no code with the rules. They read back the arrows, trails, dials, gauges and logbook, and try reloads, two tabs, damaged or full storage, the keyboard and a small phone.

## The code

| In site/src | Has |
|-|-|
| rules/ | pulses, habits, questions, the diagnosis and the session, with no vars or views |
| drawing/ | the camera, the paths and the timing, also with no vars or views |
| parts/ | the sphere, its tile, the dials and the pulses' buttons |
| screens/ | the drill, the playground, the logbook and the help |
| student.stet | the saved session |

The page uses Stet's look, icons, tabs, dialog, shortcuts, tooltips, extra/data_table and extra/gestures. It leaves extra/zoomable, which pans a flat picture where the sphere needs a camera to turn. It leaves toasts, since what's said about an answer has to stay until it's read.
