// Draws fractions as text: stacked as they are on paper, and as bars that are cut into pieces.
import ./fraction { Fraction }
import ./problem { Operation, Topic, Problem }
import ./steps { Work }

// A line of arithmetic, three rows tall.
pub type Line { pub readonly rows: [Text; 3] = ["", "", ""] }

pub fn Line.of_problem(problem: Problem) -> Line {
  var line = Line {}
  line.add_pair(problem.left, problem.topic.operation, problem.right)
  line
}

// A learner may or may not simplify, so a choice is shown both ways.
pub fn Line.of_choice(topic: Topic, choice: Fraction) -> Line {
  var line = Line {}
  line.add_fraction(choice)
  simplified = topic.simplified(choice)
  if simplified != choice { line.add_equal(:single(simplified)) }
  line
}

// Draws a problem and the work on it, going on to another line where one has no room for more.
pub fn lines_of_work(problem: Problem, works: [Work], columns: Int) -> List<Line> {
  var lines = List<Line>(), line = Line.of_problem(problem)
  for work in works {
    var part = Line {}
    part.add_equal(work)
    if line.width() + part.width() > columns { lines.push(replace(edit line, Line {})) }
    line.add_equal(work)
  }

  lines + [line]
}

pub fn Line.width(self) -> Int { @rows[1].char_count() }

pub fn Line.add_text(edit self, text: Str) { @add_column(["", text, ""]) }

pub fn Line.add_equal(edit self, work: Work) {
  @add_text(" = ")
  match work {
    :pair(left, operation, right) => @add_pair(left, operation, right)
    :single(value) => @add_fraction(value)
  }
}

fn Line.add_pair(edit self, left: Fraction, operation: Operation, right: Fraction) {
  @add_stacked(left)
  @add_text(" {operation.sign} ")
  @add_stacked(right)
}

fn Line.add_fraction(edit self, value: Fraction) {
  if value.whole == 0 and value.bottom == 1 {
    @add_text("{value.top}")
  } else {
    @add_stacked(value)
  }
}

// A whole part stands beside the fraction, or alone if there are no pieces.
fn Line.add_stacked(edit self, value: Fraction) {
  if value.top == 0 { return @add_text("{value.whole}") }
  if value.whole > 0 { @add_text("{value.whole} ") }
  (top, bottom) = ("{value.top}", "{value.bottom}")
  @add_column([top, "─".repeat(max(top.size, bottom.size) + 2), bottom])
}

// Centers each cell on the middle one, which is the widest.
fn Line.add_column(edit self, cells: [Str; 3]) {
  width = cells[1].char_count()
  for row, cell in cells {
    @rows[row].add(cell.pad_start((width + cell.char_count() + 1) / 2).pad_end(width))
  }
}

const bar_width = 48

// Draws one whole with this much of it filled. Bars with the same `common_bottom` are equally long.
pub fn bar(value: Fraction, common_bottom: Int) -> Text {
  require common_bottom > 0 and common_bottom % value.bottom == 0

  piece_width = max(bar_width / common_bottom, 2) * (common_bottom / value.bottom)
  cut_bar(value.top, value.bottom, piece_width)
}

// Draws a number from one up to two as short bars side by side: a whole, and then what's left over.
// The whole is in one piece only if the number is written with a whole part.
pub fn two_bars(value: Fraction) -> Text {
  require value.bottom <= value.pieces() < 2 * value.bottom

  piece_width = max(bar_width / 2 / value.bottom, 1)
  pieces = cut_bar(value.bottom, value.bottom, piece_width)
  first = if value.whole > 0 { "█".repeat(pieces.char_count()) } else { pieces }
  left_over = value.pieces() - value.bottom
  if left_over == 0 { first } else { "{first}   {cut_bar(left_over, value.bottom, piece_width)}" }
}

// A piece's width includes the gap after it, so the narrowest is half a block.
fn cut_bar(filled: Int, count: Int, piece_width: Int) -> Text {
  if piece_width == 1 { return "▌".repeat(filled) + "░".repeat(count - filled) }
  List
    .filled_by(count, piece => (if piece < filled { "█" } else { "░" }).repeat(piece_width - 1))
    .join(" ")
}
