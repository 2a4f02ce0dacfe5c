// Tries entries against a goal, with no dictionary and no search.
import ./commands { Step, steps_of }
import ./goal { Goal }
import ./progress { Progress }
import ./write { WriteGoal }

// The entries' texts have a slash between each two.
pub fn entries_in(texts: Str) -> List<List<Step>> { texts.split('/').map(text => steps_of(text)) }

pub fn accepts<G: Goal>(goal: G, entries: [List<Step>]) -> Bool {
  var progress = Progress<G> { state: goal.start() }
  for entry in entries {
    next = progress.after(goal, entry) else return false
    if next.rank() <= progress.rank() { panic("an entry made no progress") }
    progress = next
  }

  progress.reaches(goal)
}

pub fn may_write(phrase: Str, entries: Str) -> Bool {
  accepts(WriteGoal { text: phrase }, entries_in(entries))
}
