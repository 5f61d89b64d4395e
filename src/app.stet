// The editor's state, and what the translator can do to it. It knows nothing about the screen.
import io
import ./cue { Cue, Edge }
import ./destination { Conflict, Destination }
import ./history { History, Version }
import ./track { Refusal, Track }

// How far one key moves an edge.
pub table Step | ms: i32 | label: Str | next: Step {
  tenth        | 100     | "0.1 s"    | :second
  second       | 1000    | "1 s"      | :thousandth
  thousandth   | 1       | "1 ms"     | :hundredth
  hundredth    | 10      | "10 ms"    | :tenth
}

// The answer to the last key.
pub data Notice { text: Text, is_problem: Bool = false }

// What the keys are being used for.
pub type Mode = browsing | confirming_quit | confirming_overwrite(then_quit: Bool) | finished

pub type App {
  pub readonly name: Text,
  pub readonly track: Track,
  pub readonly selected: Size = 0,
  pub readonly step: Step = :tenth,
  pub readonly is_modified: Bool = false,
  pub mode: Mode = :browsing,
  pub notice: Notice? = none,
  history: History = History(),
  destination: Destination,
  saved: Frozen<List<Cue>>,
}

pub fn App.new(name: Str, take cues: List<Cue>, take destination: Destination) -> App {
  require cues.size > 0

  notice: Notice? = if cues.is_sorted_by(cue => cue.start) {
    none
  } else {
    Notice { text: "The file's subtitles were out of order. They'll be saved in order of time." }
  }

  track = Track(cues)
  App { name, saved: Frozen.of(copy track.cues), track, destination, notice }
}

pub fn App.cue(self) -> read Cue { @track.cues[@selected] }

// Moves the selection, which stops at the first and the last subtitle.
pub fn App.move_by(edit self, count: Int) {
  @selected = (@selected + count).clamp(0, @track.cues.size - 1)
}

pub fn App.change_step(edit self) { @step = @step.next }

pub type Direction = earlier | later

pub fn App.nudge(edit self, edge: Edge, direction: Direction) {
  index = @selected
  delta = if direction is :later { @step.ms } else { -@step.ms }
  @change((edit track) => track.nudge(index, edge, delta))
}

// Every edit goes through here.
fn App.change(edit self, make: fn(edit Track) fails Refusal) {
  var changed = copy @track
  make(edit changed) catch refusal { return @complain(refusal.message) }
  @history.record(@track.cues, changed.cues, @selected)
  @set_track(changed)
}

pub fn App.undo(edit self) {
  @restore(@history.undo(@track.cues) else return @complain("There's nothing to undo."))
}

pub fn App.redo(edit self) {
  @restore(@history.redo(@track.cues) else return @complain("There's nothing to redo."))
}

fn App.restore(edit self, take version: Version) {
  @selected = version.selected
  @set_track(Track(version.cues))
}

fn App.set_track(edit self, take track: Track) {
  @track = track
  @is_modified = not cue.have_same_content(@track.cues, @saved.value)
}

pub fn App.save(edit self, overwrite: Bool = false, then_quit: Bool = false) {
  @mode = :browsing
  @destination.save(@track.cues, overwrite) catch e {
    match e {
      Conflict(_) => @mode = :confirming_overwrite(then_quit)
      io.Error(error) => @complain("Not saved: {error}")
    }

    return
  }

  @saved = Frozen.of(copy @track.cues)
  @is_modified = false
  @notice = Notice { text: "Saved {@track.cues.size.with_noun("subtitle", "subtitles")}." }
  if then_quit { @mode = :finished }
}

pub fn App.quit(edit self) {
  @mode = if @is_modified { :confirming_quit } else { :finished }
}

fn App.complain(edit self, text: Str) { @notice = Notice { text, is_problem: true } }
