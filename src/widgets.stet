// What the screens have in common.
import extra/term_ui as ui
import extra/tui { Run, Style, wrap }
import ./drawing { Line }

pub const strong = Style { bold: true }
pub const good = Style { color: :green, bold: true }
pub const caution = Style { color: :yellow, bold: true }

// Works with Caps Lock on or off.
pub fn is_letter_pressed(letter: Char) -> Bool {
  ui.is_pressed(:char(letter.lower_ascii())) or ui.is_pressed(:char(letter.upper_ascii()))
}

// The main part of a screen. It scrolls if the terminal is too small for it.
pub fn page(title: Str, children: fn()) {
  ui.scroll(title, () => ui.column(gap: 1, () => {
    ui.text(title, style: strong)
    children()
  }))
}

// Like `ui.text`, but a mixed number such as "3 1/2" is never split across rows.
pub fn paragraph(content: Str, style: Style = Style {}) {
  ui.with_size(height: :fit, (columns, _) => ui.text(wrapped(content, columns), style: style))
}

const no_break_space = "\u{a0}"

// Only a mixed number has a space between two digits. It's a plain space again in the result, since
// not every terminal draws the other kind as blank.
fn wrapped(content: Str, columns: Size) -> Text {
  var joined = "", chars = content.char_list()
  for at, char in chars {
    is_in_number = char == ' ' and [at - 1, at + 1].all(near => chars.get(near) is some('0'..='9'))
    if is_in_number { joined.add(no_break_space) } else { joined.push_char(char) }
  }

  wrap([Run { text: joined }], columns)
    .map(row => row.map(run => run.text).join("").trim_end().replace(no_break_space, " "))
    .join("\n")
}

// Lists keys, each with what it does.
pub fn key_line(keys: [(Str, Str)]) {
  ui.styled_text(keys.flat_map(((key, meaning)) => [
    Run { text: "[{key}]", style: Style { color: :cyan, bold: true } },
    Run { text: " {meaning}   " },
  ]))
}

pub fn arithmetic(line: Line, align: ui.Align = :center) {
  ui.column(() => for row in line.rows { ui.label(row, style: strong, align: align) })
}
