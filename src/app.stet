// The editor's state, and what the translator can do to it. It knows nothing about the screen.
import ./cue { Cue }
import ./track { Track }

pub type App { pub readonly name: Text, pub readonly track: Track, pub readonly selected: Size = 0 }

pub fn App.new(name: Str, take track: Track) -> App { App { name, track } }

pub fn App.cue(self) -> read Cue { @track.cues[@selected] }

// Moves the selection, which stops at the first and the last subtitle.
pub fn App.move_by(edit self, count: Int) {
  @selected = (@selected + count).clamp(0, @track.cues.size - 1)
}
