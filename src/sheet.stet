// Splits a line's or a plan's file into its sections, rows and cells, and reads the numbers in
// them.
import unicode
import ./floor { Time }

pub table Section | columns: Str {
  line            | "setting | value"
  equipment       | "name | benches"
  tasks           | "id | name | seconds | after | skills | equipment"
  workers         | "name | skills"
  plan            | "bench | workers | tasks"
}

const line_sections: List<Section> = [:line, :equipment, :tasks, :workers]

pub data Row { section: Section, line_number: Int, cells: List<Text> }

// A mistake has no line number if it's something that the file leaves out.
pub data Mistake { line_number: Int? = none, message: Text }

pub fn Row.mistake(self, message: Str) -> Mistake { Mistake { line_number: @line_number, message } }

// Marks that change the direction of text are kept, so that they're refused as control characters.
// With one of those, a row may not say what it seems to.
fn visible(text: Str) -> Text {
  var kept = ""
  for c in text.chars {
    if not unicode.is_default_ignorable(c) or c.is_unsafe_to_print() { kept.push_char(c) }
  }

  kept
}

// Every file is read through this, so nothing later meets an invisible character.
pub fn trimmed_lines(text: Str) -> List<Text> {
  visible(text).lines().map(raw => unicode.trim(raw).replace("\t", " "))
}

pub fn rows(text: Str, allowed: [Section] = line_sections) -> List<Row> {
  var found = List<Row>(), section: Section? = none
  for index, line in trimmed_lines(text) {
    line_number = index + 1

    // Comments are checked too, since an editor may show what follows such a character as a row.
    if line.char_list().any(c => c.is_unsafe_to_print()) {
      fail Mistake { line_number, message: "this line has a control character" }
    }

    if line.is_empty() or is_comment(line, line_number) { continue }
    if line.starts_with("[") and not line.contains("|") {
      section = read_heading(line, line_number, allowed)
      continue
    }

    current = section else fail Mistake {
      line_number,
      message: "expected a heading first, such as [{allowed[0].name}]",
    }

    found.push(read_row(current, line, line_number))
  }

  found
}

// "#1 | Load the board | …" could be a task or a comment, and a wrong guess would lose the task.
fn is_comment(line: Str, line_number: Int) -> Bool {
  if line.starts_with("#") and not line.starts_with("# ") and line.contains("|") {
    fail Mistake {
      line_number,
      message: "a name can't begin with #, and a comment needs a space after it",
    }
  }

  line.starts_with("#")
}

fn read_heading(line: Str, line_number: Int, allowed: [Section]) -> Section {
  var headings = allowed.map(section => "[{section.name}]")
  if headings.find(line.lower_ascii()) is some(at) { return allowed[at] }

  last = headings.pop() else panic("every file has a section")
  others = if headings.is_empty() { "" } else { "{headings.join(", ")} or " }
  fail Mistake { line_number, message: "expected {others}{last}" }
}

// A short row is refused and not filled out with blanks, since a task whose skill was left off
// would be given to anyone.
fn read_row(section: Section, line: Str, line_number: Int) -> Row {
  cells = line.split('|').map(cell => unicode.nfc(unicode.trim(cell)))
  expected = section.columns.count("|") + 1
  if cells.size != expected {
    fail Mistake {
      line_number,
      message: "expected {expected} cells ({section.columns}), but found {cells.size}",
    }
  }

  Row { section, line_number, cells }
}

// Splits a list, from a cell or the command line.
pub fn items(list: Str) -> List<Text> {
  visible(list)
    .split(',')
    .map(item => unicode.nfc(unicode.trim(item)))
    .filter(item => not item.is_empty())
}

// Reads 12.5, or 12,5 as it's written in Vietnam. A third decimal place is refused, so that 1.000
// and 1,000 can't be taken for one second by one reader and a thousand by another.
pub fn read_seconds(cell: Str) -> Time? {
  pointed = cell.replace(",", ".")
  (whole, after_point) = pointed.cut('.')
  fraction = after_point else "0"
  if not 1 <= fraction.size <= 2 { return none }

  seconds = try Time.of(try whole.parse_digits(10))
  hundredths = try Time.of(try fraction.pad_end(2, '0').parse_digits(10))
  Time.of(seconds * 100 + hundredths)
}
