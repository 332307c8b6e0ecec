// How every screen is laid out.
import unicode

const screen_width = 80

pub fn fits_screen(text: Str) -> Bool {
  text.lines().all(line => line.char_count() <= screen_width)
}

// Lines up the columns, and indents the rows.
pub fn columns(rows: [List<Text>]) -> Text {
  unicode.format_table(rows, []).lines().map(line => "  {line.trim_end()}").join("\n")
}
