// A learner's name, their lessons and their place.
import json { Json }
import random
import unicode
import ./lesson { Action, Lesson }
import ./problem { Topic }

// A name has to fit on the screen's top line, and in the name of a file.
pub const longest_name = 40

pub type Name = Text where is_name(it)

fn is_name(text: Str) -> Bool {
  chars = text.char_list()
  chars.size <= longest_name
    and chars.any(char => unicode.is_letter(char) or char.is_digit())
    and chars.all(char => is_allowed(char))
}

fn is_allowed(char: Char) -> Bool {
  unicode.is_letter(char)
    or char.is_digit()
    or char is ' ' | '-' | '\'' | '‘' | '’' | '.' | ','
    or unicode.category(char) is :nonspacing_mark | :spacing_mark | :enclosing_mark
}

pub type Refusal = not_allowed(Char) | too_long | no_letter_or_digit

// Drops extra spaces, so that they don't make a second learner.
pub fn name_from(typed: Str) -> Name {
  text = composed(typed.words().list().join(" "))
  chars = text.char_list()
  if chars.first_where(char => not is_allowed(char)) is some(char) {
    fail Refusal.not_allowed(char)
  }

  if chars.size > longest_name { fail Refusal.too_long }
  Name.of(text) else fail Refusal.no_letter_or_digit
}

// NFC splits a few Indic, Tibetan and Hebrew letters, such as ज़, into a plainer one and its marks.
const split_letters: List<Text> =
  letters_that_split(0x0900, 0x1000) + letters_that_split(0xfb00, 0xfb50)

fn letters_that_split(from: u32, to: u32) -> List<Text> {
  var letters = List<Text>()
  for code in from..to {
    if Char.of(code) is some(char)
        and unicode.is_letter(char)
        and unicode.nfc("{char}").char_count() > 1 {
      letters.push("{char}")
    }
  }

  letters
}

// Joins each letter with its accents where Unicode has one character for them, so that a name's
// length doesn't depend on how they were typed.
fn composed(text: Str) -> Text {
  var joined = unicode.nfc(text)
  for letter in split_letters { joined = joined.replace(unicode.nfc(letter), letter) }
  joined
}

// Two names are the same learner's just when they have the same key. It also names their file, so a
// name's key must never change.
pub fn key_of(name: Name) -> Text { unicode.name_key(name.replace("‘", "'").replace("’", "'")) }

pub type Learner {
  pub readonly name: Name,
  pub readonly lessons: List<Lesson> = [],
  // This is none while the learner is at the menu.
  pub readonly current: Topic? = none,
}

pub Learner is Json

pub fn Learner.new(take name: Name) -> Learner { Learner { name } }

pub fn Learner.lesson_on(self, topic: Topic) -> read Lesson? {
  @lessons.first_where(lesson => lesson.topic() == topic)
}

pub fn Learner.current_lesson(self) -> read Lesson? { @lesson_on(try @current) }

// Starts this lesson, or goes back to where it was left.
pub fn Learner.open(edit self, topic: Topic, edit rng: random.Rng) {
  claim @current_lesson() is some(lesson) and lesson.topic() == topic
  claim if (old self).lesson_on(topic) is none {
    (old @lessons).is_prefix_of(@lessons)
  } else {
    @lessons == old @lessons
  }

  if @lesson_on(topic) is none { @lessons.push(Lesson(topic, edit rng)) }
  @current = topic
}

pub fn Learner.go_to_menu(edit self) {
  claim @lessons == old @lessons

  @current = none
}

pub fn Learner.apply(edit self, action: Action, edit rng: random.Rng) {
  // Work on one topic leaves the other lessons where they were.
  claim @lessons.size == old @lessons.size
    and every i, lesson in old @lessons { lesson.topic() == @current or @lessons[i] == lesson }

  // No key loses an answer.
  claim every i, lesson in old @lessons {
    @lessons[i].topic() == lesson.topic() and @lessons[i].keeps_answers_of(lesson)
  }

  for edit lesson in @lessons {
    if lesson.topic() == @current { lesson.apply(action, edit rng) }
  }
}

expect name_from("  José   O'Neil-Day Jr. ") == "José O'Neil-Day Jr."
expect name_from("48213") == "48213"
expect name_from("é".repeat(40)) == "é".repeat(40)
expect name_from(each("", "  ", "..", ",,,", "\u{301}")) fails :no_letter_or_digit
expect name_from(each("a", ",").repeat(41)) fails :too_long
expect name_from(each("a/b", "/#", "a".repeat(41) + "/")) fails :not_allowed('/')
expect name_from("a\x1b[2J") fails :not_allowed('\x1b')

test "each lesson keeps its own place" {
  var rng = random.new(0), learner = Learner("Ann")
  learner.open(:add, edit rng)
  learner.apply(:answer(0), edit rng)
  adding = copy learner.lessons[0]

  learner.go_to_menu()
  learner.open(:divide, edit rng)
  learner.apply(:answer(0), edit rng)
  learner.open(:add, edit rng)
  expect learner.current_lesson() == adding and learner.lessons.size == 2
}
