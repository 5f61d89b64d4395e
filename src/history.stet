// Undo and redo. A step keeps only the cues that it changed, so a long session stays small.
import ./cue { Cue }

// Replaces the cues from `start` up to `end`.
type Patch { start: Size, end: Size, cues: List<Cue> }

// Returns the patch that turns `current` into `wanted`.
fn difference(current: [Cue], wanted: [Cue]) -> Patch {
  claim result.start <= result.end <= current.size
  claim patched(current, result) == wanted

  start = current.common_prefix(wanted).size
  kept = current[start..].common_suffix(wanted[start..]).size
  Patch { start, end: current.size - kept, cues: copy wanted[start..wanted.size - kept] }
}

fn patched(cues: [Cue], patch: Patch) -> List<Cue> {
  cues[..patch.start] + patch.cues + cues[patch.end..]
}

// What the translator had at some moment.
pub data Version { cues: List<Cue>, selected: Size }

// An edit, as the way to get to its other side.
type Step { patch: Patch, selected: Size }

// The steps are Frozen because the history is copied for every key.
pub type History { past: List<Frozen<Step>> = [], future: List<Frozen<Step>> = [] }

pub fn History.new() -> History { History {} }

// Call this after each edit. `selected` is the cue that was edited.
pub fn History.record(edit self, before: [Cue], after: [Cue], selected: Size) {
  if before == after { return }
  @past.push(Frozen.of(Step { patch: difference(after, before), selected }))
  @future.clear()
}

pub fn History.undo(edit self, current: [Cue]) -> Version? {
  travel(edit @past, edit @future, current)
}

pub fn History.redo(edit self, current: [Cue]) -> Version? {
  travel(edit @future, edit @past, current)
}

// Takes the last step in `ahead`, and leaves the way back in `behind`.
fn travel(
  edit ahead: List<Frozen<Step>>,
  edit behind: List<Frozen<Step>>,
  current: [Cue],
) -> Version? {
  step = try ahead.pop()
  cues = patched(current, step.patch)
  behind.push(Frozen.of(Step { patch: difference(cues, current), selected: step.selected }))
  Version { cues, selected: step.selected }
}

// Undoing an edit brings back the cues from before it, and redoing it those from after.
pub fn undoes_and_redoes(take history: History, before: [Cue], after: [Cue]) -> Bool {
  require before != after
  claim result

  history.record(before, after, 0)
  history.undo(after) is some(undone)
    and undone.cues == before
    and history.redo(before) is some(redone)
    and redone.cues == after
}
