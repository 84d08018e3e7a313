# Reviews

## 2027-01-07, at a51d490

### What I tried
I drove the built program through a terminal, and changed no code.
- Each of the 33 habits, worked out by separate arithmetic: 100 first checks, 60 checks in a row by
  one learner, and 500 moves of habits, right answers and guesses. Every first check found its habit
  within five answers. Every "Last missed" was right, and every "Habit behind it" gave the picked
  answer.
- Learners who guess at random or keep to one letter, and lessons that run out of new problems.
- Odd and longest names, a terminal that shrinks, ten idle minutes, and a restart after `kill -9`.
- Files that are empty, cut short, edited to break a rule, copied or linked, a second copy through a
  link, and a class folder that's replaced while in use.

### Bugs, worst first
1. **A learner who just presses B is usually told that they have a habit, and so is the teacher.**
   - Input: sign in as a new learner, open any lesson, and press B and Enter on every problem.
   - Right answer: seldom a confirmed mistake. This learner uses no method, and one letter over and
     over is a common way to guess. README.md promised that "guessing confirms a mistake in no more
     than 10 of 200 checks".
   - What it did: it confirmed one in **130 of 200** checks, and in over half in each of the eight
     lessons. One note read "Mistake: finding a common bottom but not changing the tops. It fits 4
     of the answers, such as 3/4 - 1/6 = 2/12." The counts for A, C, D and a random letter were 8,
     0, 0 and 4. B in practice leads to "Mistake in practice" too.
   - It shows from the other side as well. Once a learner who adds the bottoms had picked that
     answer, it was next under B 216 times, under A 84 times, and never under C or D.
2. **Late in a lesson, a check can clear a learner whose habit it never tested.**
   - Input: in lesson 2, always answer by subtracting the tops and multiplying the bottoms. After
     each result, go through the steps and press T.
   - Right answer: that habit, as in the checks before. SPEC.md has the tutor choose problems that
     tell the methods apart, and README.md promised that "a learner with any one of the mistakes is
     diagnosed within six answers".
   - What it did: for 12 learners of 12, the 28th or 29th check confirmed nothing. For one it was
     5/6 - 3/4, 3/10 - 1/4 and 9/10 - 3/4, where that habit happens to give the correct value each
     time. The note said "3 of 3 right in the check. No pattern of mistakes."
   - It's rare, but doesn't need many checks. After one check and 105 practice problems, about half
     of them right, 2 learners of 4 kept to the habit in a second check and were told "Your method
     looks right". Nine other amounts of practice, from 100 to 200, didn't show it.
3. **With a Turkish name, case makes a different learner.**
   - Input: work as "Işık Yıldız", and come back as "IŞIK YILDIZ". Or work as "ipek", and come back
     as "İpek".
   - Right answer: the same work, by rule 9 in NOTES.md and its rule that case doesn't make a
     different name.
   - What it did: it greeted a new learner, and Y started a second file. It does ask "Is this your
     first time here?", and the first file is kept.

### For the owner to decide
These follow NOTES.md or README.md, or lie at their edge, but could hurt someone. I saw each one.
- **Two presses of N erase a habit that practice confirmed.** Get three right in a check, add the
  bottoms in six practice problems, and press N for two more. The note loses "Mistake in practice",
  and doesn't get it back after T. R says "Your method looks right", with 0 of 8 right in practice.
- **The all-clear ignores N.** N, N, right, N, N and three right give "Your method looks right" and
  "4 of 8 right in the check. No pattern of mistakes." Both stay through ten more Ns in practice.
- **Most guessers get a "Habit behind it".** Of 200 checks answered at random, 153 had that line and
  70 had "Possible", though only 4 confirmed a mistake. A teacher with a minute may take it as a
  finding. This bears on the open question in NOTES.md.
- **Anyone can work under a classmate's name,** since there's no PIN. They see that classmate's
  result, and their answers go into that classmate's note. "Weiß" and "Weiss" are one name too.
- **Anyone can close the tutor** with Ctrl-Q at the welcome, and reach whatever started it.
- **Replacing the class folder while the tutor is open lets a second copy start,** as when a backup
  is restored. With one learner signed in to both, the first copy then overwrote two answers that
  the second had saved, with no warning.
- **`--notes` doesn't report a file that's under the wrong name.** With ann.json copied to bo.json,
  Bo can't sign in and is sent to the teacher, who sees only Ann's note again, with no file name.
