# Where the Qubit Points

This is a drill for students who picture a qubit's state as an arrow on the Bloch sphere. You predict how control pulses turn the arrow. The drill finds the habit behind your mistakes, such as a pulse that you turn the wrong way, and helps you mend it. It's a web page with no server, written in Stet, whose pages are experimental. It has been tried only in Chromium.

## Try it

You need Stet, and Node 22.15 or later. Run this in the project's folder, and open the address that it prints.

    $ stet run
    Open http://127.0.0.1:8080

The first question is "Where does the arrow end up?", for an arrow at +z and the pulse X +90°. Click **+y** on the sphere. The arrow turns, and the page says:

> It ends at −y, not +y.
>
> It would reach +y with X +90° turned the wrong way, as the orange arrow shows.

Press **Next** to go on. In the **Playground** you can fire any pulses, with nothing scored. The **Logbook** lists and replays your answers, and can erase the progress that your browser keeps. Drag the sphere or use the arrow keys to look round it, and move the slider to go through a turn slowly. **Help** lists the keys.

## Words

A **pulse** turns the arrow about X, Y or Z, by a quarter turn (+90° or −90°) or a half turn (180°). A question is either a **prediction,** where you click where the arrow ends, or **steering,** where you choose pulses to reach a goal. The **switch** is "Start from |0⟩", and |0⟩ is +z.

A **habit** is a steady way of misreading pulses. There are fourteen.

- Each of the six quarter turns can go the **wrong way.** With **left hand** all six do, and with **minus ignored** the three −90° pulses do. Those two are **wide** habits, which cover others, and all eight are habits of **turning direction.**
- Each of the three pairs of axes can be **swapped,** so that a pulse turns about the other axis of the pair.
- With **reversed order,** the last pulse acts first.
- With **always flips,** 180° sends the arrow to its opposite even along the pulse's own axis. With **stops short,** 180° is read as +90° before any other habit acts.

A **mix** is all the habits that one student has. The drill scores your answers against the 1,536 mixes that have at most one swap and one habit of half turns. Each habit has a **gauge,** a bar that shows the evidence for it.

A **round** asks about eleven questions, and then gives a **verdict.** It names a habit, clears you with "No bad habits found", or sees "No clear pattern". A named habit gets a **lesson,** which animates it, and then **practice,** which hides it in longer and longer sequences. Practice is a **ladder,** on which each right answer climbs one **rung,** and each wrong one is a **miss.** Passing it **mends** the habit.

## Rules that must always hold

These are proved for every input, wherever the switch stands.

**Questions**

- The arrow is always exactly one of the six axis directions. Pulses act from left to right, and a positive angle follows the right hand, as exp(−iθσ/2) does. Each habit acts as described above, in any mix.
- Any pulses that reach the goal are accepted, and no others. A prediction is right just when it's where the arrow ends.
- Each prediction tests one habit, and a student with just that habit would get it wrong. In a test of turning direction, a pulse under test is always there, and no pulse meets an arrow along its own axis. Other questions may put one there on purpose. Each prediction is checked for this as it's made, and the check passes just the fair ones.
- A question that's drawn with the switch on starts at +z.
- While a question is open, the sphere plays no pulses, and a prediction has only its start marked. A review plays the answer's own pulses, and an orange arrow acts out the habit that's blamed or taught.
- A mistake is blamed only on a habit that would give it, and is called a slip only if no single habit would.

**Verdicts**

- A verdict follows the scoring of this round's answers alone. It comes by the 24th answer, and "No clear pattern" takes at least five.
- A habit is named just when a gauge says "Suspected", and it's the one that scores highest. That takes at least three wrong answers, though they needn't all be its doing.
- A gauge says "Ruled out" only after two answers that a student with just that habit wouldn't give. A habit of half turns also needs, for each axis, a right answer that the habit about just that axis would get wrong. So a student whose only fault is to misread one half turn in either of those ways is never cleared.
- A student is cleared just when all fourteen gauges say "Ruled out", and each habit would have got two of their right answers wrong.
- If the pulses of a habit of turning direction only meet arrows along their own axes in an answer, that answer neither moves the habit's gauge nor is blamed on it. It still counts for the other habits.
- A student who answers steadily with one habit is neither cleared nor given a verdict of another. If their only fault is some wrong quarter turns, the verdict never covers a pulse that they turn correctly.

**Lessons and practice**

- The habit that's named is the one that's taught, practiced, and called mended or not. A lesson shows one pulse alone, or a pair for reversed order. For a wrong way, it's that very pulse.
- With no miss, practice takes four right answers, of 1, 2, 3 and 4 pulses. For reversed order they have 2, 3, 4 and 5, and left hand takes six, of 1, 2, 3, 3, 4 and 4. A Z pulse can't turn an arrow at +z, so if practice of Z +90° or Z −90° opens with the switch on, they have 2, 2, 3 and 4.
- Repeating the habit's mistake brings the lesson back, and the third miss ends the round.
- After a miss, each question is new to that practice, and at least as long as its rung. The ladder gets more rungs for as long as the right answers still fit a student who hasn't changed.
- No habit is called mended, in the result or on a gauge, for a student who still answers as a mix with that habit would. Nor is a wide habit, if their only fault is that some of its pulses still go the wrong way. Both hold even if two habits cancel, or the student recalls answers that they've missed in that practice.
- The mended habit's gauge says "Mended", and each gauge that it covers says that or "Practiced".

**The logbook**

- Each answer is logged as it was asked and given, and playing on never changes an earlier entry or outcome. A move that doesn't fit, such as a second answer to one question, does nothing.
- Progress is erased only after a yes in a dialog. That proof rests on Stet's experimental model of pages.

The proofs run from a student's move to the values that the views are given, so turning clicks into moves, and values into words and pictures, is only tested. They don't show that a move can't panic, or that a fair question is always found. Saved progress is checked as it's read, but its answers and its verdict are believed.

## Rules that are only tested

The tests play whole rounds with simulated students, with the switch off and on. They read the page with a pupil that shares no code with the rules.

**Finding habits**

- A question is always found, and every round ends. Before a round's lesson, its third question and every fourth after it are steering, to a goal that's a quarter turn away.
- Each habit alone is named in the first round, within 12 answers in the tests. A student with any mix is told of a habit that they have. One who misreads a single half turn is told of that habit, or of no pattern.
- A faultless student is cleared in at most 14 answers on average, and one slip is forgiven. Someone who clicks at random is told of a habit in at most one round in ten. A round gives up at the fifth answer that its best explanation can't account for.
- Naming a habit or ruling it out takes longer while another mix fits the answers too. A gauge stops at "Possible" until the answers tell its habit from each wider one, so that the whole mistake is named.
- A pulse may be named on the whole round's evidence, even if another habit cancelled it in each answer where it turned the arrow. If it's level with stops short, that's named first.
- A mistake that several habits would give is blamed on the likeliest so far, which the verdict may not name. After a mistake, questions have as few half turns as they can, since a guess too easily fits some misreading of one.

**Practice**

- For the wide habits and those of half turns, any three examples in a row have all three axes, and so does practice.
- After a miss, a question is longer if its rung has no new one. An extra rung is as long as the last, and a student who slips once or twice is mended with at most one.
- From +z, practice of a Z quarter turn opens with a **lead-in,** another quarter turn before it, and practice of always flips opens with Z 180°.
- A covered gauge says "Mended" whenever practice has shown that much of it.

**The switch**

- It's off at first, and questions then start from all six directions. While it's on, a round may ask up to four pulses, where shorter questions are used up or tell too little. Lessons and the playground ignore it.
- It can be flipped at any step, and takes effect from the next question. A flip changes nothing of the round or the logbook, and answers from before and after count together. The browser remembers it, even when progress is erased.

**The sphere**

- Each direction is labeled with its ket, which is checked against the gates' amplitudes.
- Whenever an answer's or a lesson's turn starts, including by Replay or Watch, the page scrolls the ball and its six labels into view. That holds in any window of at least 340 pixels each way. In a short window the picture shrinks, and on a sideways phone the words go beside it.
- A click on the middle of a direction's dot or label always picks that direction. So the view goes all the way round, but only from 13° to 25° above the equator.

**Saved progress**

- Progress that contradicts itself is refused. Progress from any earlier version plays on, with every entry and outcome, even where today's rules would have judged otherwise. Practice that was underway keeps its rungs, so it may rarely pass a student who hasn't changed.

## Limits

- A lab that uses the other sign would see its own convention named as the left hand.
- A habit that comes and goes may be cleared. Very rarely, so are many habits at once that cancel in every answer.
- A student who hasn't changed may pass practice by a lucky guess, or by recalling a lesson's example or an answer from before that practice.
- A lesson on swapped axes says that the white arrow "goes to +x" even where it stays at +x.
- A reload drops pulses that are lined up but not fired, and the playground's, which Watch also replaces. A browser that's killed can lose the last minute of answers. Storage fills at about 19,000 answers, and the page then says that it can't save.

## Working on it

`stet prove` proves the claims, `stet test` runs the tests, which need Chromium, and `stet release` writes the site to site/dist.

The code is in site/src. The rules are in rules/, where session.stet is the place to start, and the main promises are there and in diagnosis.stet and grounds.stet. The camera and the timing are in drawing/, the sphere and its controls are in parts/, and the screens are in screens/. student.stet saves the progress and the switch. Tests lie beside what they test, and share pupil.tests, browsing.tests, reading.tests and rules/simulation.tests.

The page uses Stet's look, icons, tabs, dialog, shortcuts, tooltips, extra/data_table and extra/gestures. It leaves extra/zoomable, which pans a flat picture where the sphere needs a camera to turn. It leaves toasts, since what's said about an answer has to stay until it's read.
