// Marks who is absent, by names as the line leader types them.
import text_search
import ./line { Worker }
import ./sheet
import ./spelling

pub type NameProblem = unknown(name: Text) | ambiguous(name: Text, matches: List<Text>)

spec fn goes_by(own: Str, typed: Str) -> Bool {
  spelling.key(own) == spelling.key(typed) or without_accents(own) == spelling.key(typed)
}

// Each entry is a name, or several with commas between them.
pub fn mark_absent(edit workers: List<Worker>, entries: [Text]) {
  // Nobody is added, dropped, given a skill or brought back.
  claim workers.size == (old workers).size
  claim every at, before in old workers {
    workers[at] == Worker { ..before, is_present: before.is_present and workers[at].is_present }
  }

  // Each name that was typed marks someone who goes by it, and nobody else is marked.
  claim if succeeds {
    every entry in entries {
      every name in sheet.items(entry) {
        any worker in workers { goes_by(worker.name, name) and not worker.is_present }
      }
    }
  }

  claim every at, before in old workers {
    workers[at] == before or any entry in entries {
      any name in sheet.items(entry) { goes_by(before.name, name) }
    }
  }

  for entry in entries {
    for name in sheet.items(entry) { workers[find_worker(workers, name)].is_present = false }
  }
}

// A name can be typed without its accents. But accents that were typed are never overlooked, since
// Hùng and Hưng are different people.
fn find_worker(workers: [Worker], name: Str) -> Size {
  spec typed = spelling.key(name)
  claim if succeeds {
    result < workers.size and goes_by(workers[result].name, name)
  }

  // Either it's their exact name, or it's nobody's, and nobody else could be meant.
  claim if succeeds and spelling.key(workers[result].name) != typed {
    every at, worker in workers {
      spelling.key(worker.name) != typed
        and (without_accents(worker.name) == typed) == (at == result)
    }
  }

  key = spelling.key(name)
  if workers.find_where(worker => spelling.key(worker.name) == key) is some(at) { return at }

  matches = workers.filter(worker => without_accents(worker.name) == key)
  if matches.size > 1 {
    fail NameProblem.ambiguous(name, matches.map(worker => worker.name))
  }

  workers.find_where(worker => without_accents(worker.name) == key)
    else fail NameProblem.unknown(name)
}

// An absent worker, and those present who have the same name but for their accents.
pub data Namesakes { absent: Text, present: List<Text> }

// Returns the absences that may have been meant for someone else, in the workers' order.
pub fn namesakes(workers: [Worker]) -> List<Namesakes> {
  // None is missed, and nor is anyone who may have been meant.
  claim every away in workers {
    every here in workers {
      if not away.is_present
          and here.is_present
          and spelling.key(away.name) == without_accents(here.name) {
        any found in result { found.absent == away.name and found.present.has(here.name) }
      }
    }
  }

  // Nobody else is named.
  claim every found in result {
    not found.present.is_empty()
      and (any away in workers { away.name == found.absent and not away.is_present })
      and every name in found.present {
        spelling.key(found.absent) == without_accents(name)
          and any here in workers { here.name == name and here.is_present }
      }
  }

  by_plain_name = present_by_plain_name(workers)
  var doubtful = List<Namesakes>()
  for worker in workers {
    if not worker.is_present and by_plain_name.get(spelling.key(worker.name)) is some(present) {
      doubtful.push(Namesakes { absent: worker.name, present })
    }
  }

  doubtful
}

fn present_by_plain_name(workers: [Worker]) -> Map<Text, List<Text>> {
  claim every here in workers {
    if here.is_present {
      result.get(without_accents(here.name)) is some(names) and names.has(here.name)
    }
  }

  claim every plain, names in result {
    not names.is_empty() and every name in names {
      plain == without_accents(name)
        and any here in workers { here.name == name and here.is_present }
    }
  }

  var groups = Map<Text, List<Text>>()
  for worker in workers {
    if worker.is_present {
      groups.get_or_insert(without_accents(worker.name), []).push(worker.name)
    }
  }

  groups
}

fn without_accents(name: Str) -> Text { text_search.fold(spelling.key(name)).replace("đ", "d") }
