// Works out what a leading ' means in a cell of the placed stops. There are two kinds:
// - A guard is what zones.csv puts before a name that a spreadsheet would run or change, as in '=A
//   or '01. It's no part of the name.
// - Any other is part of the name, as in 'Bay, though a spreadsheet takes it to mean "this is text"
//   and hides it.
import csv
import unicode

pub data Unguarded {
  name: Text,
  visible: Text,  // the part of the name that can be seen in a spreadsheet
}

pub fn take_off(cell: Str) -> Unguarded {
  name = copy unicode.trim(csv.unescape_formula(cell))

  // A name such as '- looks guarded itself, so it's written with two, and its own is shown.
  looks_guarded = csv.unescape_formula(name) != name
  shown = if looks_guarded { name[..] } else { name.trim_prefix("'") }
  Unguarded { name, visible: unicode.trim_where(shown, c => is_invisible(c)) }
}

// What to call a zone or a hamlet. A comma can't come first, or zones.csv would have a quote and
// then a comma, and be refused for a lone quote.
pub fn Unguarded.safe_name(self) -> Text {
  if @name.starts_with(",") { "'{@name}" } else { @name }
}

fn is_invisible(c: Char) -> Bool {
  c.is_space() or unicode.is_default_ignorable(c) or unicode.category(c) is :control
}
