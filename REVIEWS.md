# Reviews

## 2027-01-08, at 0f20c15

**No bug found.**

### For the owner to decide

README.md names both gaps. Each can tell a student "That one's mended" when it isn't.

1. **Recalling one answer can pass practice, mostly with "Start from |0⟩" on.** From +z, a missed question is often asked again straight after its answer was shown. On the page, with the switch on, a student turned both Y +90° and Z +90° the wrong way, and was taught Z +90°. They missed X +90° Z +90°, were asked it again, and clicked the +x that they'd just seen. They gave every other answer their old way, got three right because the two habits cancel, and were told that Z +90° was mended. In simulation that student was called mended in 16 rounds of 60, and in none with the switch off. Over the 74 mixes of one or two habits (not left hand or minus ignored), it was 98 rounds of 4,440 with the switch on, and 22 with it off. It never happened with one habit alone. Should a question that has just been missed count as a right answer?
2. **Practice that the page with ten habits began can pass an unchanged student.** That page (bfd70fd) saved practice of "X and Y swapped", with Y 180° from +x open. A student who swaps X and Y and also always flips gets that right. Played on by today's rules, they were called mended in 2 rounds of 1,000. It can touch only the one round that was underway.

### What was tried

On a copy of the rules, with the switch off, on, and flipped at random. Simulated students steered by random routes of their own.

| Student | Rounds | Result |
|-|-|-|
| each of the fourteen habits alone | 25,200 | always named, in at most 15 answers |
| each of the 1,535 mixes | 27,630 | always told of a whole mistake that they have |
| one habit and one slip (switch off and on) | 5,600 | always told of that habit |
| faultless | 900 | always cleared, in under 10 answers on average and at most 13 |
| one slip, at each of the first ten questions | 9,000 | always cleared |
| clicks and steers at random | 18,000 | told of a habit in about 5%, and never cleared |

On the built page, in Chromium, at desktop and phone sizes:

- Whole rounds from +z with a lead-in and a relapse, in two tabs at once, and flipping the switch in either tab with pulses lined up.
- A double click or tap at every step of a round, held Enter and space, Caps Lock, Ctrl and Alt, and keys while Help is open.
- Steering with 300 pulses, sorting the logbook and watching an answer, and declining and accepting an erase.
- Saved progress that's cut short, a damaged switch, a save from the page with ten habits, 18,000 answers (about a second a step), and full storage, where the page says that it can't save.

README.md said that two telling answers rule a habit out. That's the least it takes: after right answers to X +90° Z +90° and Y +90° Z +90° from +z, the gauge of Z +90° is still "Open". That's fair, since a left hand gets both right, so it's the wording that's off.

## 2027-01-08, at de1e7f4

This looked where the review above didn't: at students who fit no mix, at many rounds in a row, and at what's drawn.

**No bug found.**

### For the owner to decide

The two questions above are still open. README.md names none of these three.

1. **A student who misreads half turns about just one axis is usually cleared.** On the page, with the switch on, a student thought that Z 180° flips an arrow along z, and made no other mistake. In 8 rounds of 10 they were told "No bad habits found", with Always flips "Ruled out". Four of those rounds never asked a question that would show it. In simulation, always flips or stops short about one axis was cleared in 505 rounds of 600, and about two axes in 104 of 600. It isn't one of the fourteen habits, but practice does test each axis, and no such student passed it in 24,000 tries. Should clearing a student test each axis too, at the price of longer rounds?
2. **A habit that comes and goes is often cleared.** With one habit used in 9 answers of 10, the student was cleared in 4 rounds of 1,680. At 7 of 10 it was 129 rounds, and at half it was 624. Two lucky answers can rule a habit out, and a few rounds cleared a student who had made the same mistake four times. They're told "your answers rule out every habit that this drill looks for". Should that be softer, or should Limits say that the drill looks for steady habits?
3. **On a short screen, an answer scrolls its own animation out of view.** In a phone's window of 375 × 553, tap +y on the first question. The page jumps to put "Next" in the middle, and leaves only the bottom 42% of the sphere in view. Nearly all of the turn is played above that, while the words say "as the orange arrow shows". About two thirds is left at 360 × 640 and 390 × 664, and none on a phone that's held sideways (844 × 340). At 393 × 730 it all stays. The student can scroll back and press Replay. Should the sphere stay in view?

Two smaller things:

- A lesson on swapped axes says "The white arrow goes to +x" for X +90° from +x, where the arrow stays put and the dial says "stays at +x".
- With the view dragged to its highest, and x or y toward the student, labels cover the dots of +z and −z. A click on the tip of an arrow at +z was then scored as −x. The labels for +z and −z can still be clicked.

### What was tried

On a copy of the rules, with the switch off and on, besides the students above:

- 703 students with a mix of habits, who dropped each habit as it was taught, and played until they were cleared. That took at most 9 rounds. None of the 2,326 lessons named a habit that the student didn't have, and nobody was cleared early. 724 of them ended in "needs more time" because of another habit, as the page says may happen.
- Students who drop a habit after making its mistake once or twice were always cleared (3,360 rounds).
- Every rung of every ladder found a question, 300 times for each setting of the switch before and after the first rung.

On the built page, in Chromium, served from a subfolder:

- A whole round for each of the fourteen habits, with the view dragged at random, against rotation matrices written for this review. The arrows at 500 places on the slider, the dials' captions, each blame and 98 lesson examples all agreed.
- Those 152 answers in the logbook, on every page and sorted by each column. Erasing, clearing and putting back the save from a second tab, and erasing there while the first tab was asking whether to.
- The playground's slider, Undo, Clear and Replay in the middle of a pulse, with and without reduced motion.
- Taps on the dots after a drag by touch, keys after the focus is lost, a QWERTZ keyboard, dark mode and forced colors.
- Blocked storage, where a round plays to its end and the page says that it can't save. Opened as a file, the page says that it needs a web server.
