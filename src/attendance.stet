// Marks who is absent, by names as the line leader types them.
import text_search
import unicode
import ./line { Worker }
import ./sheet

pub type NameProblem = unknown(name: Text) | ambiguous(name: Text, matches: List<Text>)

// Each entry is a name, or several with commas between them.
pub fn mark_absent(edit workers: List<Worker>, entries: [Text]) {
  for entry in entries {
    for name in sheet.items(entry) { workers[find_worker(workers, name)].is_present = false }
  }
}

// A name can be typed without its accents. But accents that were typed are never overlooked, since
// Hùng and Hưng are different people.
fn find_worker(workers: [Worker], name: Str) -> Size {
  key = unicode.name_key(name)
  if workers.find_where(worker => unicode.name_key(worker.name) == key) is some(at) { return at }

  matches = workers.filter(worker => without_accents(worker.name) == key)
  if matches.size > 1 {
    fail NameProblem.ambiguous(name, matches.map(worker => worker.name))
  }

  workers.find_where(worker => without_accents(worker.name) == key)
    else fail NameProblem.unknown(name)
}

fn without_accents(name: Str) -> Text { text_search.fold(name).replace("đ", "d") }
