// Where the class is kept, a second copy of the tutor, and `--notes`.
import server/scenarios { CommandResult, read_file, run_command, start_command, write_file }
import ./machine { learner_in, note_in, on_machine, press, screen, start_tutor }

with scenarios

test "with no folder named, the class is kept under HOME" {
  on_machine(() => {
    _ = press(start_tutor(""), "Ann\ry1")
    expect note_in("/home/class/.local/share/fraction_tutor/ann.json")
      .starts_with("Ann, last worked on 2027-03-01")
  })
}

test "XDG_DATA_HOME comes before LOCALAPPDATA, and that before HOME" {
  (settings, folder): (List<Str>, Str) = each(
    (["XDG_DATA_HOME=/xdg", "LOCALAPPDATA=/local", "HOME=/home/class"], "/xdg"),
    (["LOCALAPPDATA=/local", "HOME=/home/class"], "/local"),
  )
  on_machine(settings, () => {
    _ = press(start_tutor(""), "Ann\ry1")
    note = note_in("{folder}/fraction_tutor/ann.json")
    expect note.starts_with("Ann, last worked on")
    expect run_command("--notes") == CommandResult { stdout: "{note}\n\n" }
  })
}

test "with none of those set, a folder has to be named" {
  on_machine([], () => {
    expect run_command("--notes") == CommandResult {
      exit_code: 1,
      stderr: "fraction_tutor: HOME isn't set, so name a folder for the class\n",
    }
  })
}

test "a second copy for the same class is refused while the first is open" {
  on_machine(() => {
    first = start_tutor()
    second = start_command("class", has_terminal: true)
    expect second.wait_for_exit(1s) == 1 and screen(second).contains("already open")
    expect press(first, "Ann\ry1").contains("problem 1 of")
  })
}

// The problems are drawn at random, so this gets the latest from the learner's saved answers.
fn line_after_n(file: Str) -> Text {
  problem =
    learner_in(file).lessons[0].check.last()?.question.problem else panic("it has no answer")
  "Last missed: {problem}, picked none, correct {problem.solution().in_lowest_terms()}."
}

test "the teacher can print every note while the tutor is open, even past a damaged file" {
  on_machine(() => {
    tutor = start_tutor()
    expect run_command("--notes class").stdout == "Nobody in this class has started yet.\n"

    _ = press(tutor, "Cy\ry2n\rqAnn\ry1n\rn\rn\r")
    notes = """
      Ann, last worked on 2027-03-01
        Adding: 0 of 3 right in the check.
          No mistake was confirmed. Ask to see a problem worked on paper.
          {line_after_n("class/ann.json")}
        Place: Adding, the check's result.

      Cy, last worked on 2027-03-01
        Subtracting: the check isn't finished.
          {line_after_n("class/cy.json")}
        Place: Subtracting, problem 2 of the check.


      """
    expect run_command("--notes class") == CommandResult { stdout: notes }

    write_file("class/bo.json", "shopping list")
    printed = run_command("--notes class")
    expect printed.exit_code == 1 and printed.stdout == notes and printed.stderr.contains("bo.json")
  })
}

test "the notes are in the order of the names, whatever their case, and other files are ignored" {
  on_machine(() => {
    _ = press(start_tutor(), "Cy\ry1qann\ry1qBo\ry1q")
    write_file("class/roster.txt", "Cy, ann and Bo")
    write_file("class/bo.json.old", read_file("class/bo.json") else panic("Bo wasn't saved"))
    notes = ["ann", "Bo", "Cy"].map(
      name => "{name}, last worked on 2027-03-01\n  Adding: the check isn't finished.\n  Place: Adding, problem 1 of the check.\n\n"
    )
    expect run_command("--notes class") == CommandResult { stdout: notes.join("") }
  })
}

test "the notes of a folder that isn't there are an error" {
  on_machine(() => {
    printed = run_command("--notes clas")
    expect printed.exit_code == 1 and printed.stderr.contains("no such file or folder")
  })
}
