# Notes

## Open questions
- **Should a learner's work be protected by a PIN?** The spec doesn't ask for one. Nobody's name or
  note is listed on the learners' screens, but anyone who types a classmate's name gets that
  classmate's place. Two learners with one name have to add an initial or a number.
- **Which fraction skills does the class need?** The spec names only one mistake. The tutor covers
  adding, subtracting, multiplying and dividing two proper fractions. Problems have no mixed or
  negative numbers.

## Rules that must always hold
1. Every problem has exactly one choice with the correct value, and no two choices are equal.
2. Nobody is told, and no teacher reads, that they make a mistake because of one answer.
3. When two mistakes give the answer that I picked, both stay under suspicion.
4. My next problem gives different choices for the mistakes that I'm most suspected of.
5. The steps that I'm shown are correct.
6. When I come back, I'm where I left off, and my teacher's note matches my work.
