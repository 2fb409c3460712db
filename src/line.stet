// All that is known about a line before its work is divided.
import ./floor { Bench, Floor, Time }

// One kind of fixed machine. A bench is listed once for each such machine that stands at it.
pub data Equipment { name: Text, benches: List<Bench> }

pub type TaskTime = Time where it > 0

pub data Task {
  id: Text,
  name: Text = "",
  time: TaskTime,
  after: List<Size> = [],   // its prerequisites, as positions in the line's tasks
  skills: List<Text> = [],  // all of which its worker needs
  equipment: Size? = none,  // a position in the line's equipment
  line_number: Int = 0,     // of its row in the file, whose order may not be the line's
}

pub data Worker { name: Text, skills: List<Text> = [], is_present: Bool = true }

pub type CrewSize = Int where it >= 1
pub const default_max_crew = 2

// Each task comes after its prerequisites, so they can't form a circle.
pub data Line {
  product: Text = "",
  floor: Floor,
  max_crew: CrewSize = default_max_crew,  // how many people there is room for at one station
  equipment: List<Equipment> = [],
  tasks: List<Task>,
  workers: List<Worker>,
}
  where not tasks.is_empty(),
    every at, task in tasks {
      every earlier in task.after { earlier < at }
    },
    every task in tasks { task.equipment is not some(kind) or kind < equipment.size },
    every machine in equipment {
      every bench in machine.benches { bench <= floor.bench_count }
    }

pub fn Worker.is_qualified_for(self, task: Task) -> Bool {
  claim result == every skill in task.skills { @skills.has(skill) }

  task.skills.all(skill => @skills.has(skill))
}

// Returns the positions of the workers who are present.
pub fn Line.present(self) -> List<Size> {
  List.filled_by(@workers.size, at => Size(at)).filter(at => @workers[at].is_present)
}

// Returns each skill that no task needs, with the names of those who have it, present or not. Both
// are in the order that the workers give them.
pub fn Line.unneeded_skills(self) -> Map<Text, List<Text>> {
  // None is missed, and nor is anyone who has it.
  claim every worker in @workers {
    every skill in worker.skills {
      @needs(skill) or (result.get(skill) is some(names) and names.has(worker.name))
    }
  }

  // No other skill is given, and nobody else.
  claim every skill, names in result {
    not @needs(skill) and not names.is_empty() and every name in names {
      any worker in @workers { worker.name == name and worker.skills.has(skill) }
    }
  }

  needed = Set.of(@tasks.flat_map(task => task.skills))
  var unneeded = Map<Text, List<Text>>()
  for worker in @workers {
    for skill in worker.skills {
      if not needed.has(skill) { unneeded.get_or_insert(skill, []).push(worker.name) }
    }
  }

  unneeded
}

spec fn Line.needs(self, skill: Text) -> Bool {
  any task in @tasks { task.skills.has(skill) }
}

pub fn Equipment.machines_at(self, bench: Bench) -> Int { @benches.count(each => each == bench) }

// Names a task in a message.
pub fn Task.label(self) -> Text {
  if @name.is_empty() { @id } else { "{@id} ({@name})" }
}
