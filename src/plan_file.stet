// Writes a plan as a file. README.md describes the format.
import ./plan { Plan }
import ./sheet

pub fn text_of(plan: Plan) -> Text {
  var text = "[plan]\n"
  for steps in plan.layout.route.chunks_by(step => step.bench) {
    workers = plan.layout.crews[steps[0].station].map(worker => plan.line.workers[worker].name)
    tasks = steps.map(step => plan.line.tasks[step.task].id)
    text.add("{steps[0].bench} | {workers.join(", ")} | {tasks.join(", ")}\n")
  }

  text
}

// Says whether a file is empty or headed [plan]. Its rows needn't be right.
pub fn is_replaceable(contents: [u8]) -> Bool {
  lines = sheet.trimmed_lines(contents.utf8_lossy())
  heading = lines.first_where(line => not line.is_empty() and not line.starts_with("#"))
    else return lines.all(line => line.is_empty())
  heading.lower_ascii() == "[plan]"
}
