// Puts invisible characters anywhere in a file, which has to mean just what it did without them.
import random
import unicode
import ./drawn
import ./line { Line }
import ./line_file
import ./old_plan { OldPlan }
import ./plan_file
import ./sheet { Mistake }

type Reading = line(Line) | plan(OldPlan) | refused(Mistake)

fn as_line(text: Str) -> Reading {
  Reading.line(line_file.read_line(text)) catch mistake { :refused(mistake) }
}

fn as_plan(text: Str, line: Line) -> Reading {
  Reading.plan(plan_file.read_plan(text, line)) catch mistake { :refused(mistake) }
}

// A byte order mark, spaces and joiners of no width, a soft hyphen, a filler, selectors and a tag.
const some_invisible =
  "\u{feff}\u{200b}\u{200c}\u{200d}\u{2060}\u{ad}\u{34f}\u{3164}\u{fe0f}\u{e0100}\u{e0041}"

// Puts one of these characters in each gap of the text, by this chance.
fn sprinkled(text: Str, extras: Str, chance: F64, edit rng: random.Rng) -> Text {
  choices = extras.char_list()
  var result = ""
  for c in text.chars {
    if rng.chance(chance) { result.push_char(choices[rng.below(choices.size)]) }
    result.push_char(c)
  }

  if rng.chance(chance) { result.push_char(choices[rng.below(choices.size)]) }
  result
}

test "a drawn file, sound or damaged, is read or refused as it is without them" (seed: u32) {
  var rng = random.new(seed)
  line = drawn.random_line(seed)
  damage = each(0.0, 0.01)
  chance = each(0.02, 1.0)

  line_text = sprinkled(drawn.file_of(line, seed), "#|,[ \r\n\u{1b}", damage, edit rng)
  expect as_line(sprinkled(line_text, some_invisible, chance, edit rng)) == as_line(line_text)

  usual = drawn.file_of_plan(drawn.random_plan(line, seed), line, seed)
  plan_text = sprinkled(usual, "#|,[ \r\n\u{1b}", damage, edit rng)
  typed = sprinkled(plan_text, some_invisible, chance, edit rng)
  expect as_plan(typed, line) == as_plan(plan_text, line)
  expect plan_file.is_replaceable(typed) == plan_file.is_replaceable(plan_text)
}

const direction_marks =
  "\u{61c}\u{200e}\u{200f}\u{202a}\u{202b}\u{202c}\u{202d}\u{202e}\u{2066}\u{2067}\u{2068}\u{2069}"

test "that goes for every invisible character, but one that turns the text around is refused" {
  set_time_limit(120s)
  text = "[line]\r\nshape|u\nbenches|1\nwalk|0\ncross|0\n[tasks]\na||1|||\n[workers]\n# B|\nAn|"
  var rng = random.new(1)
  for code in 0..=0x10ffff {
    c = Char.of(u32(code)) else continue
    if not unicode.is_default_ignorable(c) { continue }
    found = as_line(sprinkled(text, "{c}", 1.0, edit rng))
    if direction_marks.contains("{c}") {
      expect found
        == :refused(Mistake { line_number: 1, message: "this line has a control character" })
    } else {
      expect found is :line(_) and found == as_line(text)
    }
  }
}
