// Keeps the best of the sketches that a search comes across.
import ./plan { Layout }
import ./sketch { Score, Sketch }

pub data Found { score: Score, layout: Layout }

pub type Best {
  pub readonly pace_limit: Int,  // the slowest that's fast enough
  pub readonly found: Found? = none,
}

pub fn Best.new(pace_limit: Int) -> Best { Best { pace_limit } }

pub fn Best.could_lose_to(self, changes: Int) -> Bool {
  @found is not some(found) or changes <= found.score.changes
}

// The sketch's paths have to be apart. In a tie, the earlier one stays.
pub fn Best.offer(edit self, sketch: Sketch) {
  if not @could_lose_to(sketch.tally.changes) { return }
  score = sketch.score() else return
  if score.pace <= @pace_limit and (@found is not some(found) or score < found.score) {
    @found = Found { score, layout: sketch.layout() }
  }
}
