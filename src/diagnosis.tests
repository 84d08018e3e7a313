import ./helpers { answer_of }

fn answers_of(lines: [Str]) -> List<Answer> { lines.map(line => answer_of(line)) }

const across = ["1/2 + 1/3 = 2/5", "1/2 + 1/4 = 2/6", "3/4 + 1/6 = 4/10", "1/4 + 1/6 = 2/10"]
const correct = ["1/2 + 1/3 = 5/6", "1/2 + 1/4 = 3/4", "3/4 + 1/6 = 11/12"]

// Where one bottom divides the other, keeping the larger is the same as finding a common one.
const ambiguous = ["1/2 + 1/4 = 2/4", "1/3 + 1/6 = 2/6", "1/4 + 1/8 = 2/8"]

test "one answer raises a suspicion, and reports nothing" {
  answers = answers_of(across[..1])
  expect suspects(answers) == [:add_across]
  expect finding_from(answers) == :unclear([]) and not is_check_over(answers)
}

test "two answers make a mistake possible, and four confirm it" {
  expect finding_from(answers_of(across[..2])) == :unclear([:add_across])
  expect not is_check_over(answers_of(across[..3]))
  expect finding_from(answers_of(across)) == :confirmed(:add_across)
  expect is_check_over(answers_of(across))
}

test "two mistakes that give the same answers both stay, until two answers tell them apart" {
  both: List<Mistake> = [:add_larger_bottom, :add_unchanged_tops]
  var answers = answers_of(ambiguous)
  expect suspects(answers) == both and finding_from(answers) == :unclear(both)

  answers.push(answer_of("3/4 + 1/6 = 4/12"))
  expect finding_from(answers) == :unclear([:add_unchanged_tops, :add_larger_bottom])

  answers.push(answer_of("1/4 + 1/6 = 2/12"))
  expect suspects(answers) == [:add_unchanged_tops]
  expect finding_from(answers) == :confirmed(:add_unchanged_tops)
}

test "two mistakes that shared an answer both outlast one pass, and a second clears each" {
  shared = answers_of(["1/2 + 1/4 = 2/4", "1/3 + 1/6 = 3/6"])
  expect suspects(shared) == [:add_larger_bottom, :add_unchanged_tops]
  expect suspects(shared + answers_of(["1/4 + 1/8 = ?"])).is_empty()
  expect suspects(shared + answers_of(["3/4 + 1/6 = 4/6"])) == [:add_larger_bottom]
}

test "a slip is forgiven" {
  slip = answers_of(across[..1])
  expect suspects(slip + answers_of(correct[..1])) == [:add_across]
  expect suspects(slip + answers_of(correct[..2])).is_empty()
  expect not is_check_over(slip + answers_of(correct[..2]))
  expect finding_from(slip + answers_of(correct)) == :no_mistake
}

test "a suspect isn't cleared by problems that didn't offer its answer" {
  answers = answers_of(["1/2 + 1/4 = 2/8", "3/4 + 1/6 = 11/12", "1/4 + 1/6 = 5/12"])
  expect suspects(answers) == [:add_multiplied_bottoms]
}

test "a mistake that's passed over as often as it's picked isn't confirmed" {
  answers = answers_of([correct[0], across[0], correct[1], across[1], correct[2], across[2]])
  expect finding_from(answers) == :unclear([:add_across]) and not is_check_over(answers)
}

test "a mistake that's mostly passed over is suspected, but isn't named" {
  answers = answers_of([correct[0], across[0], correct[1], correct[2], across[1]])
  expect suspects(answers) == [:add_across] and finding_from(answers) == :unclear([])
}

test "a cleared mistake is listed with the suspects, by how many answers it fits" {
  answers = answers_of(across[1..]) + answers_of(["1/2 + 1/4 = 2/8", "1/3 + 1/6 = 2/18"])
  expect suspects(answers) == [:add_multiplied_bottoms]
  expect finding_from(answers) == :unclear([:add_across, :add_multiplied_bottoms])
}

test "a mistake that's picked twice but mostly passed over is neither named nor ruled out" {
  answers = answers_of(across[..2]) + answers_of(correct)
  expect finding_from(answers) == :unclear([])
  expect is_check_over(answers) and not is_check_over(answers[..4])
}

test "a check ends after eight answers, or three in a row with no choice picked" {
  mixed = answers_of([correct[0], "1/2 + 1/4 = ?"])
  expect not is_check_over(mixed + mixed + mixed + mixed[..1])
  expect is_check_over(mixed + mixed + mixed + mixed)

  unsure = answers_of(["1/2 + 1/3 = ?", "1/2 + 1/4 = ?", "3/4 + 1/6 = ?"])
  expect not is_check_over(unsure[..2])
  expect is_check_over(unsure) and finding_from(unsure) == :unclear([])
}

expect finding_from([]) == :unclear([]) and not is_check_over([])
