import unicode

// Returns who is absent after these entries.
fn absent_after(entries: List<Text>) -> List<Text> {
  var workers =
    ["Hùng", "Hưng", "Đức", "Thanh", "Thành", "Nguyễn Thị Yến"].map(name => Worker { name })
  mark_absent(edit workers, entries)
  workers.filter(worker => not worker.is_present).map(worker => worker.name)
}

test "names are listed with commas or one at a time, in any case" {
  expect absent_after([]).is_empty()
  expect absent_after(["HÙNG, đức", "Hùng"]) == ["Hùng", "Đức"]
  expect absent_after(["Hu\u{300}ng"]) == ["Hùng"]
}

test "accents can be left off where that names one person" {
  expect absent_after(["duc,nguyen thi yen"]) == ["Đức", "Nguyễn Thị Yến"]
  expect absent_after(["thanh"]) == ["Thanh"]
  expect absent_after(["Hung"]) fails NameProblem.ambiguous("Hung", ["Hùng", "Hưng"])
}

test "the wrong accent, or part of a name, is nobody" {
  expect absent_after(["Dục"]) fails NameProblem.unknown("Dục")
  expect absent_after(["Yến"]) fails NameProblem.unknown("Yến")
}

// A row has a plain letter, and then all its other forms in Vietnamese.
const letters: List<Text> = [
  "aàáảãạăằắẳẵặâầấẩẫậ",
  "dđ",
  "eèéẻẽẹêềếểễệ",
  "iìíỉĩị",
  "oòóỏõọôồốổỗộơờớởỡợ",
  "uùúủũụưừứửữự",
  "yỳýỷỹỵ",
]

test "a plain letter may have been meant for each of its accented forms, and for no other" {
  names = letters.flat_map(row => row.char_list()).map(letter => unicode.upper("{letter}"))
  for absent in names {
    found = namesakes(names.map(name => Worker { name, is_present: name != absent }))
    if letters.first_where(row => unicode.upper(row).starts_with(absent)) is some(row) {
      present = unicode.upper(row).char_list()[1..].map(letter => "{letter}")
      expect found == [Namesakes { absent, present }]
    } else {
      expect found.is_empty()
    }
  }
}
