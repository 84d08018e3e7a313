# Notes

## Open questions
None.

## Rules that must always hold
1. Every problem has exactly one choice with the correct value, and no two choices are equal,
   whatever their forms.
2. Nobody is told, and no teacher reads, that they make a mistake because of one answer.
3. When two mistakes give the answer that I picked, both stay under suspicion.
4. My next problem gives different choices for the mistakes that I'm most suspected of.
5. The steps that I'm shown are correct, and end in simplest form. Carrying, borrowing and
   converting never change a number's value.
6. When I come back, I'm where I left off, and my teacher's note matches my work. The tutor never
   replaces saved work that it hasn't read.
7. Nobody is told, and no teacher reads, that a check showed no pattern when one mistake fits two of
   its answers. Nor am I told that my method looks right while my teacher's note has a mistake in my
   practice of that lesson.
8. No amount of earlier work hides a habit. If I keep to one, my check finds it, and the practice
   problems that I got right before don't outweigh what my latest answers show.
9. Two ways of typing the same name open the same work, and different names never do.
10. My answers in one lesson never count for or against a habit in another, even one with the same
    name.
11. The missed problem in my note is the latest that I missed in that lesson since its check began,
    with the answer that I really gave, and the answer that it calls correct is correct.
12. Whichever letter I keep pressing, I'm no likelier to be given a habit than if I guessed at
    random.

## Other rules
An answer *fits* a mistake if that mistake's wrong answer was picked. It *passes over* the mistake
if that answer was offered and wasn't picked.

### Finding a habit
- A mistake is suspected from an answer that fits it until two later answers have passed it over.
  That steers the next problem, and isn't enough to show the mistake to anyone. A new check starts
  with no suspects, and they carry on into its practice.
- A suspect is confirmed when four more answers fit it than pass it over, and two of them fit no
  other mistake. A check is judged on all its answers. Practice is judged on its latest eight alone,
  so its habit leaves the feedback, the result and the note once those no longer confirm it.
- A check ends when a mistake is confirmed, after three correct answers in a row with no suspect
  left, after three Ns in a row, or after eight answers.
- A check shows no pattern if it ends on three correct answers with no suspect left, and no mistake
  fits two of its answers. Otherwise, if it confirms nothing, each mistake that fits two answers,
  and at least as many as pass it over, is possible, even if it's no longer suspected. The note
  lists those that fit most first, and the learner is told only that no one habit showed.
- Every N passes over all the choices, counts in the score and as a miss, and steers the next
  problem, so that a learner whose answer isn't offered is offered others. But one that's given
  while practice confirms a habit is left out of judging that practice, then and later. It neither
  counts against a habit there nor takes a place among the latest eight.
- While practice confirms a habit, the result names it as seen in practice, in place of the
  all-clear or of saying that no one habit showed. If the check confirmed one too, it comes first,
  and is the one that's explained. A habit that both confirmed is named once.

### Problems
- A problem's three wrong choices go to the three suspects that fit the most answers, and any other
  suspect waits its turn. Choices that they leave free go to the mistakes that have gone longest
  without one, and always to one that has had none since the check began, while there is one. The
  four choices are put under their letters at random.
- A problem is repeated, even after a new check, only when no new one would separate the suspects
  and offer the untried mistake that's next in line. Then it's the one that was asked longest ago.
- A problem has two different numbers, with fractions that are proper and in lowest terms, and a
  common bottom of at most 24. In the lessons on fractions, bottoms go up to 12, other than 7
  and 11.
- With mixed numbers, whole parts are 1 to 5, and bottoms are 2, 3, 4, 5, 6 or 8. In multiplying and
  dividing, they stop at 3 and 5. Subtracting always needs borrowing and ends above zero, and one
  problem in five, at random, starts with a whole number.
- Each lesson on mixed numbers has four habits. A habit has no answer where it would be right, give
  zero or need a negative number. Dividing separately has none unless the first whole part is a
  multiple of the second. So these lessons prefer a problem that offers the answer of the habit
  that has gone longest without a choice.
- A choice is shown as its method leaves it, though with no pieces it's 4 and not 4 0/2. If it
  differs, it's also shown simplified: in lowest terms, or with mixed numbers in simplest form,
  which is a whole number, a proper fraction in lowest terms, or both. A whole part stands beside a
  stacked fraction. In a line of text it's "3 1/2", which is never split across lines.
- In the steps with mixed numbers, adding finds a common bottom, adds and carries if it must.
  Subtracting finds a common bottom, borrows and subtracts. Their bars show the fraction parts, and
  from the step that carries or borrows, that whole beside its pieces. Multiplying and dividing
  convert both numbers, work as with fractions, and convert back.

### The note
- The note has the lessons on fractions and then those on mixed numbers, each in the order that they
  were started.
- The lines "Possible before this check" follow those "Before this check", in the order that their
  check gave them, and leave out any habit that the lesson's lines already name. Learners aren't
  shown them.
- A lesson's lines end with its last miss, even during a check. The picked answer is as its method
  leaves it, or "none", and the correct one is simplified. If both confirmed habits give the picked
  answer, the one behind it is the check's.
- `--notes` prints each note as it was last saved, so an older note follows today's rules only from
  that learner's next save.

### Signing in and saving
- No learner's screen lists anyone else's name or note.
- A name has letters, combining marks, digits, spaces, hyphens, apostrophes, periods and commas,
  with at least one letter or digit. A letter and its accent count as one of its 40 characters if
  Unicode has one for them, and any other mark counts by itself. Case, extra spaces, a curly
  apostrophe (‘ or ’) and how an accent is typed don't make a different name, but a comma, a period,
  a hyphen or an accent does. A refusal gives the first character that isn't allowed, as a code such
  as U+00A0 if it can't be seen, or else says that the name is too long, or else that it needs a
  letter or a digit.
- A save replaces only a version of the learner's file that was read or written since they signed
  in. Any other is left alone, and opens at their next sign-in. That may be a file that turns up
  after they signed in as new, or a backup that's restored during their sitting. Their new work is
  then unsaved, even if it had been saved before, and they're told at their next step, or in place
  of being signed out. While the class folder is missing, nobody can sign in, at their name or at Y,
  and they're told to show their teacher. Starting the tutor makes a missing folder.
- Ten idle minutes also clear a name or a message that's left on the welcome screen. Any key starts
  them again, even Ctrl-C or Ctrl-Z.
- Besides Ctrl-Q at the welcome, only a signal from outside or the end of the input closes the
  tutor.
