# Notes

## Open questions
None.

## Rules that must always hold
1. Every problem has exactly one choice with the correct value, and no two choices are equal,
   whatever their forms.
2. Nobody is told, and no teacher reads, that they make a mistake because of one answer.
3. When two mistakes give the answer that I picked, both stay under suspicion.
4. My next problem gives different choices for the mistakes that I'm most suspected of.
5. The steps that I'm shown are correct.
6. When I come back, I'm where I left off, and my teacher's note matches my work.
7. Nobody is told, and no teacher reads, that a check showed no pattern when one mistake fits two of
   its answers.
8. However many practice problems I got right before, they don't hide a habit that my latest answers
   show.
9. Two ways of typing the same name open the same work, and different names never do.
10. I'm never told that my method looks right while my teacher's note has a mistake in my practice
    of that lesson.
11. Carrying, borrowing and converting in my steps never change a number's value, and the steps end
    in simplest form.
12. My answers in one lesson never count for or against a habit in another, even one with the same
    name.
13. The missed problem in my note is the latest that I missed in that lesson since its check began,
    with the answer that I really gave.
14. The answer that my note calls correct is correct.
15. The tutor never replaces saved work that it hasn't read.
16. Whichever letter I keep pressing, I'm no likelier to be given a habit than if I guessed at
    random.
17. If I keep to one habit, my check finds it, however long I've worked.

## Other rules
- A check says nothing about right or wrong until it's over, so that it sees the learner's own
  method. Practice gives feedback after each answer.
- A mistake is suspected from the time its answer is picked until that answer has been offered and
  passed over twice. "None of these" passes over every choice. A new check starts with no suspects.
  Being suspected isn't enough for a mistake to be shown to anyone.
- A problem has three wrong choices, which go to the three suspects that fit the most answers. Any
  other suspect waits its turn, and stays under suspicion meanwhile. Choices that the suspects leave
  free go to the mistakes that have gone longest without one. While a mistake has had none since the
  check began, a free choice always goes to such a mistake. So a check confirms a steady habit
  within six answers.
- The four choices are put under their letters at random, in checks and in practice. That order is
  saved with the learner's place.
- A suspect is confirmed when it's been picked four more times than it's been passed over, and two
  of those answers fit no other mistake.
- A check ends when a mistake is confirmed, after three correct answers in a row with no suspect
  left, after "none of these" three times in a row, or after eight answers.
- A check shows no pattern of mistakes if it ends on three correct answers with no suspect left, and
  no mistake fits two of its answers.
- Otherwise, if it confirms nothing, the note lists as possible each mistake that fits two answers
  and was picked at least as often as it was passed over, even one that's no longer suspected. Those
  that fit most come first. The learner is told only that no one habit showed.
- All the answers since the latest check began steer the next problem, and the practice score counts
  every practice answer among them.
- Practice can confirm a mistake that's still suspected, from its latest eight answers alone. That
  one leaves the feedback, the result screen and the note's "Mistake in practice" again once the
  latest eight no longer confirm it.
- An N that's given while practice confirms a habit is left out of judging that practice, then and
  later: it neither counts against a habit nor takes a place among the latest eight. Any other N
  counts. Every N counts in the score and as a miss, and steers the next problem, so that a learner
  whose answer isn't among the choices is offered others.
- While practice confirms a habit, the result screen names it as seen in practice, in place of the
  all-clear or of saying that no one habit showed. If the check confirmed one too, it comes first,
  and is the one that's explained. A habit that both confirmed is named once.
- A new check starts that lesson's scores again. The note keeps each mistake that an earlier
  check confirmed, or that the practice after it still confirmed at its end.
- After those, the note lists the possible mistakes of the check just before the current one, in
  their order, as "Possible before this check". It leaves out any that it already names for that
  lesson. Those of older checks go, and learners aren't shown any of them.
- A lesson's lines end with "Last missed", if any answer in its current check, finished or not, or
  in its practice wasn't the correct one. Later right answers leave it there, and a new check clears
  it. The picked answer is as its method leaves it, or "none" after N. The correct one is in lowest
  terms, or with mixed numbers in simplest form.
- "Habit behind it" follows only if a habit that the lesson's lines have as "Mistake" or "Mistake in
  practice" gives the picked answer. If both do, it's the check's.
- The note has the lessons on fractions and then those on mixed numbers, each in the order that they
  were started.
- A problem has two different numbers, with fractions that are proper and in lowest terms, and a
  common bottom of at most 24. One is repeated, even after a new check, only when no new one would
  separate the suspects and offer the answer of the untried mistake that's next in line. Then it's
  the one that was asked longest ago.
- In the lessons on fractions, bottoms go up to 12, other than 7 and 11.
- In the lessons on mixed numbers, whole parts are 1 to 5, and bottoms are 2, 3, 4, 5, 6 or 8. In
  multiplying and dividing, they stop at 3 and 5. Subtracting always needs borrowing and ends above
  zero, and one problem in five, at random, starts with a whole number.
- Each lesson on mixed numbers has four habits. A habit has no answer where it would be right, give
  zero or need a negative number. Dividing separately has none unless the first whole part is a
  multiple of the second. So these lessons prefer a problem that offers the answer of the habit
  that has gone longest without a choice.
- A choice is shown as its method leaves it. If that differs, it's also shown in lowest terms, or
  with mixed numbers in simplest form: a whole number, a proper fraction in lowest terms, or both.
  A method that leaves no pieces gives just the whole number, as 4 and not 4 0/2.
- A whole part stands beside a stacked fraction. In a line of text it's "3 1/2", which is never
  split across lines.
- With mixed numbers, adding finds a common bottom, adds and carries if it must. Subtracting finds a
  common bottom, borrows and subtracts. Their bars show the fraction parts, and from the step that
  carries or borrows, that whole beside its pieces. Multiplying and dividing convert both numbers,
  work as with fractions, and convert back.
- No learner's screen lists anyone else's name or note.
- A name has up to 40 letters, combining marks, digits, spaces, hyphens, apostrophes, periods and
  commas, with at least one letter or digit. A letter and its accent count as one if Unicode has one
  character for them, however they're typed. Any other mark counts by itself.
- Case, extra spaces, a curly apostrophe (‘ or ’) for a straight one, and typing an accent after its
  letter don't make a different name. A comma, a period or an accent does, and so does the case of a
  Turkish ı or İ.
- A refused name is told the first character that isn't allowed, or else that it's too long, or else
  that it needs a letter or a digit. A character that can't be seen is given by its code, as U+00A0.
- Work is saved after every step. If that fails, the learner is told and can carry on, and the save
  is tried every five seconds. Q then doesn't sign them out, and X does, without the unsaved work.
- While the class folder is missing, nobody can sign in, at their name or at Y, and they're told to
  show their teacher. Starting the tutor makes a missing folder.
- A save replaces only a version of the learner's file that was read or written since they signed
  in. Any other, such as a file that turns up after they signed in as new or an older backup, is
  left untouched, and their next sign-in opens it. Their new work is then unsaved, even if it had
  been saved before that file took its place. They're told at their next step, or in place of being
  signed out.
- `--notes` prints each note as it was last saved, so an older note follows these rules only from
  that learner's next save.
- A learner whose work is saved is signed out after ten minutes with no key. A name or a message
  that's left on the welcome screen is cleared then too.
- A learner whose file is damaged can't sign in until the teacher moves it. `--notes` reports such a
  file, prints the other notes and exits with 1.
- Ctrl-C and Ctrl-Z do nothing, on every screen. Like any other key, they start the ten minutes
  again. Only Ctrl-Q at the welcome, a signal from outside or the end of the input closes the tutor.
- Only one copy of the tutor can be open for a class. `--notes` works beside it.
