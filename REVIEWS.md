# Reviews

## 2027-01-08, at 0f20c15

**No bug found.**

### For the owner to decide

README.md names both gaps. Each can tell a student "That one's mended" when it isn't.

1. **Recalling one answer can pass practice, mostly with "Start from |0⟩" on.** From +z, a missed question is often asked again straight after its answer was shown. On the page, with the switch on, a student turned both Y +90° and Z +90° the wrong way, and was taught Z +90°. They missed X +90° Z +90°, were asked it again, and clicked the +x that they'd just seen. They gave every other answer their old way, got three right because the two habits cancel, and were told that Z +90° was mended. In simulation that student was called mended in 16 rounds of 60, and in none with the switch off. Over the 74 mixes of one or two habits (not left hand or minus ignored), it was 98 rounds of 4,440 with the switch on, and 22 with it off. It never happened with one habit alone. Should a question that has just been missed count as a right answer?
2. **Practice that the page with ten habits began can pass an unchanged student.** That page (bfd70fd) saved practice of "X and Y swapped", with Y 180° from +x open. A student who swaps X and Y and also always flips gets that right. Played on by today's rules, they were called mended in 2 rounds of 1,000. It can touch only the one round that was underway.

### What was tried

On a copy of the rules, with the switch off, on, and flipped at random. Simulated students steered by random routes of their own.

| Student | Rounds | Result |
|-|-|-|
| each of the fourteen habits alone | 25,200 | always named, in at most 15 answers |
| each of the 1,535 mixes | 27,630 | always told of a whole mistake that they have |
| one habit and one slip (switch off and on) | 5,600 | always told of that habit |
| faultless | 900 | always cleared, in under 10 answers on average and at most 13 |
| one slip, at each of the first ten questions | 9,000 | always cleared |
| clicks and steers at random | 18,000 | told of a habit in about 5%, and never cleared |

On the built page, in Chromium, at desktop and phone sizes:

- Whole rounds from +z with a lead-in and a relapse, in two tabs at once, and flipping the switch in either tab with pulses lined up.
- A double click or tap at every step of a round, held Enter and space, Caps Lock, Ctrl and Alt, and keys while Help is open.
- Steering with 300 pulses, sorting the logbook and watching an answer, and declining and accepting an erase.
- Saved progress that's cut short, a damaged switch, a save from the page with ten habits, 18,000 answers (about a second a step), and full storage, where the page says that it can't save.

README.md said that two telling answers rule a habit out. That's the least it takes: after right answers to X +90° Z +90° and Y +90° Z +90° from +z, the gauge of Z +90° is still "Open". That's fair, since a left hand gets both right, so it's the wording that's off.
