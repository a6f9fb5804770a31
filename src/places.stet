// A line and a column in a file.

pub type Position = Int where 1 <= it <= 2_147_483_647

pub data Place { line: Position, column: Position }

// What one request asks for. `path` is a real path.
pub data Target { path: Text, place: Place? = none }

pub Target is Shown {
  fn text(self) -> Text {
    place = @place else return "{@path}"
    "{@path}:{place.line}:{place.column}"
  }
}

// Returns none unless these are ASCII digits whose number is in range.
pub fn position(digits: Str) -> Position? { Position.of(try digits.parse_digits(10)) }
