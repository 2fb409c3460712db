// An hourly output that will do, even if the line could make more.
import ./pace

pub type Tenths = Int where it >= 1

pub data Enough { tenths: Tenths }

pub Enough is Shown {
  fn text(self) -> Text { "{@tenths / 10}.{@tenths % 10}" }
}

pub Enough is FromText {
  misfit = "must be a number above 0, with at most one decimal"

  // Like a time, it can have a point or a comma.
  fn read(text: Str) -> Enough? {
    pointed = text.replace(",", ".")
    (whole, after_point) = pointed.cut('.')
    tenth = after_point else "0"
    if whole.is_empty() or tenth.size != 1 { return none }
    Enough { tenths: try Tenths.of(try (whole + tenth).parse_digits(10)) }
  }
}

pub fn Enough.is_met_at(self, line_pace: Int) -> Bool {
  require line_pace >= 1

  pace.tenths_per_hour(line_pace) >= @tenths
}

// Returns 0 if no pace is fast enough.
pub fn Enough.slowest_pace(self) -> Int {
  claim every line_pace: Int {
    if line_pace >= 1 { @is_met_at(line_pace) == (line_pace <= result) }
  }

  10 * pace.hour / @tenths
}
