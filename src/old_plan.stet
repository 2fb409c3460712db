// What an earlier plan says. It names only what the line has, but may break any rule.
import ./floor { Bench }

// A task's bench, and how many tasks came before it there.
pub data Place { bench: Bench, turn: Size }

pub data OldPlan {
  places: List<Place?>,        // of each of the line's tasks
  benches: List<List<Bench>>,  // of each of the line's workers, rising
}
