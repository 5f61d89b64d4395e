// Which part of the film the timeline shows.
import ./cue { Cue, Edge }
import ./timecode { Time }

// Milliseconds in a column. Ten columns of each make a round time, for the ruler.
const scales = [10, 20, 50, 100, 200, 500, 1000, 3000, 6000, 12_000, 30_000, 60_000, 180_000]

type Zoom = Size where it < scales.size

// `home` is where the selected cue started when it was selected. The timeline holds that still, so
// that a nudge is seen to move the cue and not the film. `edge` is the one that was last nudged.
pub type Viewport { zoom: Zoom = 3, home: Time, edge: Edge = :start }

pub fn Viewport.new(cue: Cue) -> Viewport { Viewport { home: cue.start } }

pub fn Viewport.go_to(edit self, cue: Cue) { (@home, @edge) = (cue.start, :start) }

pub fn Viewport.follow(edit self, edge: Edge) { @edge = edge }

pub fn Viewport.zoom_in(edit self) { @zoom = max(@zoom - 1, 0) }

pub fn Viewport.zoom_out(edit self) { @zoom = min(@zoom + 1, scales.size - 1) }

// `first` is the leftmost column, counted from the start of the film.
pub data Window { first: Int, columns: Size, scale: Int } where scale > 0

pub fn Viewport.window(self, selected: Cue, columns: Size) -> Window {
  // The edge that's being nudged is never off the screen.
  claim if columns > 0 { 0 <= result.column_of(selected.time_of(@edge)) < columns }

  scale = scales[@zoom]
  edge_column = selected.time_of(@edge) / scale
  margin = columns / 8
  preferred = @home / scale - columns / 3
  first = min(max(preferred, edge_column + margin + 1 - columns), edge_column - margin)
  Window { first: max(first, 0), columns, scale }
}

// The column may be off the screen.
pub fn Window.column_of(self, time: Time) -> Int { time / @scale - @first }

// Returns the first column of this span of time and the one after its last, as far as they're on
// the screen. However short the span is, it gets a column.
pub fn Window.columns_of(self, start: Time, end: Time) -> (Int, Int)? {
  left = @column_of(start)
  right = max(@column_of(end), left + 1)
  if right <= 0 or left >= @columns { none } else { (max(left, 0), min(right, @columns)) }
}
