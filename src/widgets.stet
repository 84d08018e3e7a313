// What the screens have in common.
import extra/term_ui as ui
import extra/tui { Run, Style }
import ./drawing { Line }

pub const strong = Style { bold: true }
pub const good = Style { color: :green, bold: true }
pub const caution = Style { color: :yellow, bold: true }

// Works with Caps Lock on or off.
pub fn is_letter_pressed(letter: Char) -> Bool {
  ui.is_pressed(:char(letter.lower_ascii())) or ui.is_pressed(:char(letter.upper_ascii()))
}

// The main part of a screen. It scrolls if the terminal is too small for it.
pub fn page(title: Str, children: fn()) {
  ui.scroll(title, () => ui.column(gap: 1, () => {
    ui.text(title, style: strong)
    children()
  }))
}

// Lists keys, each with what it does.
pub fn key_line(keys: [(Str, Str)]) {
  ui.styled_text(keys.flat_map(((key, meaning)) => [
    Run { text: "[{key}]", style: Style { color: :cyan, bold: true } },
    Run { text: " {meaning}   " },
  ]))
}

pub fn arithmetic(line: Line, align: ui.Align = :center) {
  ui.column(() => for row in line.rows { ui.label(row, style: strong, align: align) })
}
