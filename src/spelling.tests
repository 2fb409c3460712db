// Tries each way to type a name in every place where one name is matched with another.
import unicode
import ./attendance
import ./line_file

// A row has ways to type one name, and no two rows are the same name.
const names: List<List<Text>> = [
  ["Hòa", "Hoà"],
  ["Hóa", "Hoá"],
  ["Hỏa", "Hoả"],
  ["Hõa", "Hoã"],
  ["Họa", "Hoạ"],
  ["Hoa"],
  ["Hoàn"],
  ["Khỏe", "Khoẻ"],
  ["Khóe", "Khoé"],
  ["Thúy", "Thuý"],
  ["Thủy", "Thuỷ"],
  ["Thụy Hòa", "Thuỵ Hòa", "Thuỵ Hoà"],
  ["Hùng"],
  ["Hưng"],
  ["Đức", "\u{d0}ức"],  // The Icelandic letter looks the same.
  ["Dức"],
  ["Văn An", "Văn  An", "Văn\u{a0}An", "Văn \u{200b}An", "\u{feff}Văn An\u{200b}"],
  ["VănAn"],
]

// These come with the number of their row.
fn spellings() -> List<(Int, Text)> {
  var all = List<(Int, Text)>()
  for row, ways in names {
    for way in ways {
      all.extend([(row, way), (row, unicode.nfd(unicode.upper(way)))])
    }
  }

  all
}

fn file(tasks: Str, workers: Str = "An|", equipment: Str = "") -> Text {
  "[line]\nshape|straight\nbenches|1\nwalk|0\n[tasks]\n{tasks}\n[workers]\n{workers}\n[equipment]\n{equipment}"
}

fn is_read(text: Str) -> Bool {
  _ = line_file.read_line(text) catch _ { return false }
  true
}

fn is_marked_absent(listed: Str, typed: Str) -> Bool {
  var line = line_file.read_line(file("a||1|||", "{listed}|"))
  attendance.mark_absent(edit line.workers, [typed]) catch _ { return false }
  true
}

test "two spellings match just if they're the same name" {
  set_time_limit(120s)
  for (row, first) in spellings() {
    for (other_row, second) in spellings() {
      is_same = row == other_row
      line = line_file.read_line(file("a||1||{first}|", "An|{second}"))
      expect line.workers[0].is_qualified_for(line.tasks[0]) == is_same
      expect line.unneeded_skills().is_empty() == is_same
      expect is_read(file("{first}||1|||\nb||1|{second}||")) == is_same
      expect is_read(file("a||1|||{first}", equipment: "{second}|1")) == is_same
      expect is_read(file("a||1|||", "{first}|\n{second}|")) != is_same

      // A name without accents may stand for one that has them.
      if not second.is_ascii() { expect is_marked_absent(first, second) == is_same }
    }
  }
}
