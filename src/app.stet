// The editor's state, and what the translator can do to it. It knows nothing about the screen.
import ./cue { Cue, Edge }
import ./track { Refusal, Track }

// How far one key moves an edge.
pub table Step | ms: i32 | label: Str | next: Step {
  tenth        | 100     | "0.1 s"    | :second
  second       | 1000    | "1 s"      | :thousandth
  thousandth   | 1       | "1 ms"     | :hundredth
  hundredth    | 10      | "10 ms"    | :tenth
}

// The answer to the last key.
pub data Notice { text: Text, is_problem: Bool = false }

pub type App {
  pub readonly name: Text,
  pub readonly track: Track,
  pub readonly selected: Size = 0,
  pub readonly step: Step = :tenth,
  pub notice: Notice? = none,
}

pub fn App.new(name: Str, take track: Track) -> App { App { name, track } }

pub fn App.cue(self) -> read Cue { @track.cues[@selected] }

// Moves the selection, which stops at the first and the last subtitle.
pub fn App.move_by(edit self, count: Int) {
  @selected = (@selected + count).clamp(0, @track.cues.size - 1)
}

pub fn App.change_step(edit self) { @step = @step.next }

pub type Direction = earlier | later

pub fn App.nudge(edit self, edge: Edge, direction: Direction) {
  index = @selected
  delta = if direction is :later { @step.ms } else { -@step.ms }
  @change((edit track) => track.nudge(index, edge, delta))
}

// Every edit goes through here.
fn App.change(edit self, make: fn(edit Track) fails Refusal) {
  make(edit @track) catch refusal { @complain(refusal.message) }
}

fn App.complain(edit self, text: Str) { @notice = Notice { text, is_problem: true } }
