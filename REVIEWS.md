# Reviews

## 2027-01-07, at a51d490

### What I tried
I drove the built program through a terminal, and changed no code.
- Each of the 33 habits, worked out by separate arithmetic: 100 first checks, 60 checks in a row by
  one learner, and 500 moves of habits, right answers and guesses. Every first check found its habit
  within five answers. Every "Last missed" was right, and every "Habit behind it" gave the picked
  answer.
- Learners who guess at random or keep to one letter, and lessons that run out of new problems.
- Odd and longest names, a terminal that shrinks, ten idle minutes, and a restart after `kill -9`.
- Files that are empty, cut short, edited to break a rule, copied or linked, a second copy through a
  link, and a class folder that's replaced while in use.

### Bugs, worst first
1. **A learner who just presses B is usually told that they have a habit, and so is the teacher.**
   - Input: sign in as a new learner, open any lesson, and press B and Enter on every problem.
   - Right answer: seldom a confirmed mistake. This learner uses no method, and one letter over and
     over is a common way to guess. README.md promised that "guessing confirms a mistake in no more
     than 10 of 200 checks".
   - What it did: it confirmed one in **130 of 200** checks, and in over half in each of the eight
     lessons. One note read "Mistake: finding a common bottom but not changing the tops. It fits 4
     of the answers, such as 3/4 - 1/6 = 2/12." The counts for A, C, D and a random letter were 8,
     0, 0 and 4. B in practice leads to "Mistake in practice" too.
   - It shows from the other side as well. Once a learner who adds the bottoms had picked that
     answer, it was next under B 216 times, under A 84 times, and never under C or D.
2. **Late in a lesson, a check can clear a learner whose habit it never tested.**
   - Input: in lesson 2, always answer by subtracting the tops and multiplying the bottoms. After
     each result, go through the steps and press T.
   - Right answer: that habit, as in the checks before. SPEC.md has the tutor choose problems that
     tell the methods apart, and README.md promised that "a learner with any one of the mistakes is
     diagnosed within six answers".
   - What it did: for 12 learners of 12, the 28th or 29th check confirmed nothing. For one it was
     5/6 - 3/4, 3/10 - 1/4 and 9/10 - 3/4, where that habit happens to give the correct value each
     time. The note said "3 of 3 right in the check. No pattern of mistakes."
   - It's rare, but doesn't need many checks. After one check and 105 practice problems, about half
     of them right, 2 learners of 4 kept to the habit in a second check and were told "Your method
     looks right". Nine other amounts of practice, from 100 to 200, didn't show it.
3. **With a Turkish name, case makes a different learner.**
   - Input: work as "Işık Yıldız", and come back as "IŞIK YILDIZ". Or work as "ipek", and come back
     as "İpek".
   - Right answer: the same work, by rule 9 in NOTES.md and its rule that case doesn't make a
     different name.
   - What it did: it greeted a new learner, and Y started a second file. It does ask "Is this your
     first time here?", and the first file is kept.

### For the owner to decide
These follow NOTES.md or README.md, or lie at their edge, but could hurt someone. I saw each one.
- **Two presses of N erase a habit that practice confirmed.** Get three right in a check, add the
  bottoms in six practice problems, and press N for two more. The note loses "Mistake in practice",
  and doesn't get it back after T. R says "Your method looks right", with 0 of 8 right in practice.
- **The all-clear ignores N.** N, N, right, N, N and three right give "Your method looks right" and
  "4 of 8 right in the check. No pattern of mistakes." Both stay through ten more Ns in practice.
- **Most guessers get a "Habit behind it".** Of 200 checks answered at random, 153 had that line and
  70 had "Possible", though only 4 confirmed a mistake. A teacher with a minute may take it as a
  finding. This bears on the open question in NOTES.md.
- **Anyone can work under a classmate's name,** since there's no PIN. They see that classmate's
  result, and their answers go into that classmate's note. "Weiß" and "Weiss" are one name too.
- **Anyone can close the tutor** with Ctrl-Q at the welcome, and reach whatever started it.
- **Replacing the class folder while the tutor is open lets a second copy start,** as when a backup
  is restored. With one learner signed in to both, the first copy then overwrote two answers that
  the second had saved, with no warning.
- **`--notes` doesn't report a file that's under the wrong name.** With ann.json copied to bo.json,
  Bo can't sign in and is sent to the teacher, who sees only Ann's note again, with no file name.

## 2027-01-07, second review, at 0635916

### What I tried
I drove the built program through a terminal, where the first review hadn't, and changed no code.
Its three bugs are still open, so the numbers go on from there.
- **Saves that fail:** a class folder that goes away and comes back, a file that's put back during a
  sign-in, a limit on file size, Q and X with unsaved work, and closing the window. This found bug 4.
- **Upgrades:** 1,200 learners' files, written by builds of four earlier versions. Each opened with
  its answers and place intact. Only the first version's notes lost lines, by rules changed since.
- **Each of the 33 habits,** by separate arithmetic. All 33,000 first checks found theirs within five
  answers. With one answer in five guessed, 847 of 990 did, and none confirmed another habit.
- **Long lessons:** 1,200 right answers in practice in each of the eight, with no key that I timed
  over 15 ms. I took up each habit after every count from 40 to 365, and every hundredth to 1,200.
  Practice always named it within eight answers, and so did a new check. Bug 2 came after mixed
  answers, so this doesn't clear it.
- **The terminal:** broken escape sequences, bytes that aren't UTF-8, pasted names, names such as
  ".Ann" and "Ann.json", three small sizes, eight time zones, and stray files under `--notes`.

### Bugs
4. **If the class folder is away for a moment, a returning learner's work is overwritten.**
   - Input: Ann finishes the checks in lessons 1 and 4, and presses Q. With the tutor still open,
     the folder goes away (`mv class class.away`), as when it's moved or its drive comes loose. Ann
     types her name, and is asked "Is this your first time here?" Her spelling is right, so she
     presses Y, and then 2. The screen says "Your latest work isn't saved. Please show your
     teacher". The teacher puts the folder back, with her file whole, and nobody presses a key.
   - Right answer: her saved work survives, by rule 6 in NOTES.md. The tutor can't tell that a
     learner is new when the whole class is missing, and shouldn't replace work that it never read.
   - What it did: within six seconds the warning went away, and **both lessons were gone for good**,
     with "Mistake: adding the bottom numbers together". Her note had only "Subtracting: the check
     isn't finished." and her place. There's no other copy, and nothing says that work was lost.
   - If the folder is back before she picks a lesson, it's lost with no warning at all. The same
     happens when just her file is away as she types her name, and is back before her first save.
     A teacher could do that by moving a damaged file, as NOTES.md says to, and restoring a backup.

### For the owner to decide
These follow NOTES.md, but could hurt someone. I saw each one.
- **A habit that shows half the time gets the all-clear in one check of four.** Of 990 learners who
  used their habit or the correct method by the toss of a coin, 259 got "No pattern of mistakes".
  Three right answers can end a check.
- **T clears a lesson's scores at one press,** with no question and no way back. So does a classmate
  who types their name without looking, before the ten idle minutes are up. "Tina Dunn" and Enter,
  on Ann's feedback screen, took "Practice: 3 of 3 right" and her last miss out of her note, and
  put in a miss that she never made.
