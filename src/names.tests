// Whose work a name opens.
import server/scenarios { read_file, run_command, write_file }
import ./machine { on_machine, press, start_tutor }

with scenarios

test "learners who take turns keep their own places" {
  on_machine(() => {
    tutor = start_tutor()
    ann = press(tutor, "Ann\ry1a\r")
    bo = press(tutor, "qBo\ry2a\rb\r")
    expect press(tutor, "qAnn\ry") == ann and press(tutor, "qBo\ry") == bo
  })
}

test "a learner comes back to their place, however they type the same name" {
  (first, again) = each(
    ("Smith, John", "Smith, John"),
    ("राम सिंह", "राम सिंह"),
    ("D'Andre Lee", "d’andre lee"),
    ("D‘Andre Lee", "D'Andre Lee"),
    ("Jos\u{e9}", "Jose\u{301}"),
  )
  on_machine(() => {
    tutor = start_tutor()
    expect press(tutor, "{first}\r").contains("Hello, {first}")
    place = press(tutor, "y1a\r")
    expect press(tutor, "q{again}\r").contains("Welcome back, {first}")
    expect press(tutor, "y") == place and place.contains("problem 2 of")
    expect run_command("--notes class").stdout.starts_with("{first}, last worked on")
  })
}

test "an accent or a comma makes a different learner" {
  (first, other) = each(("Jos\u{e9}", "Jose"), ("Smith, John", "Smith John"), ("राम", "रम"))
  on_machine(() => {
    expect press(start_tutor(), "{first}\ry1a\rq{other}\r").contains("Hello, {other}")
  })
}

test "the case of a Turkish ı or İ makes a different learner" {
  (first, other) = each(("Işık", "IŞIK"), ("ipek", "İpek"))
  on_machine(() => {
    expect press(start_tutor(), "{first}\ry1q{other}\r").contains("Is this your first time here?")
  })
}

test "a name that isn't confirmed leaves no file" {
  on_machine(() => {
    _ = press(start_tutor(), "Anm\rn")
    expect read_file("class/anm.json") is none
  })
}

test "a file that's damaged, or is someone else's, is refused and left alone" {
  on_machine(() => {
    tutor = start_tutor()
    _ = press(tutor, "Ann\ry1a\rq")
    good = read_file("class/ann.json") else panic("Ann wasn't saved")
    bad: Text = each(
      "",
      good[..good.size / 2],
      good.replace(`"name":"Ann"`, `"name":"Bo"`),
      good.replace(`"operation":"add","right"`, `"operation":"multiply","right"`),
      good.replace(`"operation":"add","stage"`, `"operation":"divide","stage"`),
    )
    write_file("class/ann.json", bad)
    expect press(tutor, "Ann\ry1").contains("I can't open the work for that name")
    expect read_file("class/ann.json") == bad
  })
}
