// Undo and redo. A step keeps only the cues that it changed, so a long session stays small.
import ./cue { Cue }

// Replaces the cues from `start` up to `end`.
type Patch { start: Size, end: Size, cues: List<Cue> }

// Returns the patch that turns `current` into `wanted`.
fn difference(current: [Cue], wanted: [Cue]) -> Patch {
  claim result.start <= result.end <= current.size
  claim after_patch(current, result) == wanted

  start = current.common_prefix(wanted).size
  kept = current[start..].common_suffix(wanted[start..]).size
  Patch { start, end: current.size - kept, cues: copy wanted[start..wanted.size - kept] }
}

fn patched(cues: [Cue], patch: Patch) -> List<Cue> {
  claim result == after_patch(cues, patch)

  cues[..patch.start] + patch.cues + cues[patch.end..]
}

spec fn after_patch(cues: [Cue], patch: Patch) -> [Cue] {
  if max(patch.start, patch.end) > cues.size { return cues }
  cues[..patch.start] + patch.cues + cues[patch.end..]
}

// What the translator had at some moment.
pub data Version { cues: List<Cue>, selected: Size }

// An edit, as the way to get to its other side.
type Step { patch: Patch, selected: Size }

// The steps are Frozen because the history is copied for every key.
pub type History { past: List<Frozen<Step>> = [], future: List<Frozen<Step>> = [] }

pub fn History.new() -> History { History {} }

// The whole copies that undoing would bring back, one after another, with the nearest last.
pub spec fn History.earlier(self, current: [Cue]) -> [[Cue]] { versions(@past, current) }

// The same for redoing.
pub spec fn History.later(self, current: [Cue]) -> [[Cue]] { versions(@future, current) }

spec fn versions(steps: [Frozen<Step>], current: [Cue]) -> [[Cue]] {
  step = steps.last() else return []
  nearest = after_patch(current, step.patch)
  versions(steps[..steps.size - 1], nearest) + [nearest]
}

// Call this after each edit. `selected` is the cue that was edited.
pub fn History.record(edit self, before: [Cue], after: [Cue], selected: Size) {
  claim if before == after {
    self == old self
  } else {
    @earlier(after) == (old self).earlier(before) + [before] and @later(after).is_empty()
  }

  if before == after { return }
  @past.push(Frozen.of(Step { patch: difference(after, before), selected }))
  @future.clear()
}

pub fn History.undo(edit self, current: [Cue]) -> Version? {
  claim match result {
    some(version) => (old self).earlier(current) == @earlier(version.cues) + [version.cues[..]]
      and @later(version.cues) == (old self).later(current) + [current]
    none => @earlier(current).is_empty() and self == old self
  }

  travel(edit @past, edit @future, current)
}

pub fn History.redo(edit self, current: [Cue]) -> Version? {
  claim match result {
    some(version) => (old self).later(current) == @later(version.cues) + [version.cues[..]]
      and @earlier(version.cues) == (old self).earlier(current) + [current]
    none => @later(current).is_empty() and self == old self
  }

  travel(edit @future, edit @past, current)
}

// Takes the last step in `ahead`, and leaves the way back in `behind`.
fn travel(
  edit ahead: List<Frozen<Step>>,
  edit behind: List<Frozen<Step>>,
  current: [Cue],
) -> Version? {
  step = try ahead.pop()
  cues = patched(current, step.patch)
  behind.push(Frozen.of(Step { patch: difference(cues, current), selected: step.selected }))
  Version { cues, selected: step.selected }
}
