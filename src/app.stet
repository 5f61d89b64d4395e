// The editor's state, and what the translator can do to it. It knows nothing about the screen.
import io
import ./cue { Cue, Edge }
import ./destination { Conflict, Destination, Unusable }
import ./dividing { Halves }
import ./document { Unreadable }
import ./file_format { Format }
import ./fitting
import ./history { History, Version }
import ./seconds
import ./speed
import ./timecode
import ./track { Refusal, Track, is_in_order }
import ./viewport { Viewport }
import ./warnings { Limits, Warning }
import ./word_breaks

// How far one key moves an edge.
pub table Step | ms: i32 | label: Str | next: Step {
  tenth        | 100     | "0.1 s"    | :second
  second       | 1000    | "1 s"      | :thousandth
  thousandth   | 1       | "1 ms"     | :hundredth
  hundredth    | 10      | "10 ms"    | :tenth
}

// The answer to the last key.
pub data Notice { text: Text, is_problem: Bool = false }

// Something that the translator answers by typing.
pub table Question | prompt: Str {
  speed_limit      | "Reading speed, in characters a second:"
  least_duration   | "Least duration, in seconds (0 is off):"
  least_gap        | "Least gap, in seconds (0 is off):"
  pin_time         | "Pin this subtitle's start at (h:mm:ss.mmm):"
  offset           | "Shift this subtitle and the rest by (h:mm:ss.mmm, - for earlier):"
  time_to_show     | "Go to (h:mm:ss):"
  file_name        | "Save as:"
}

// What a save does besides writing the subtitles.
pub data Saving { new_name: Text? = none, then_quit: Bool = false }

// What the keys are being used for.
pub type Mode =
  | browsing
  | splitting(word: Size)  // counted among the words that the second half could start with
  | asking(Question)
  | reading_help
  | confirming_quit
  | confirming_overwrite(Conflict, Saving)
  | finished

pub type App {
  pub readonly track: Track,
  pub readonly selected: Size = 0,
  pub readonly step: Step = :tenth,
  pub readonly limits: Limits,
  pub readonly warnings: List<Warning>,  // one for each cue
  pub readonly is_modified: Bool = false,
  pub viewport: Viewport,
  pub mode: Mode = :browsing,
  pub answer: Text = "",  // what has been typed for a Question
  pub notice: Notice? = none,
  history: History = History(),
  destination: Destination,
  saved: Frozen<List<Cue>>,
}
  // The warnings are never out of date.
  claim @warnings == warnings.find(@track, @limits)
  claim @is_modified == not cue.have_same_content(@track.cues, @saved.value)
  claim every version in @history.earlier(@track.cues) { is_in_order(version) }
  claim every version in @history.later(@track.cues) { is_in_order(version) }

// What the translator had before each edit that stands, with the latest last.
pub spec fn App.earlier(self) -> [[Cue]] { @history.earlier(@track.cues) }

// What they had before each undo that can still be redone.
pub spec fn App.later(self) -> [[Cue]] { @history.later(@track.cues) }

pub fn App.new(take cues: List<Cue>, take destination: Destination, limits: Limits) -> App {
  require cues.size > 0

  notice: Notice? = if cues.is_sorted_by(cue => cue.start) {
    none
  } else {
    Notice { text: "The file's subtitles were out of order. They'll be saved in order of time." }
  }

  track = Track(cues)
  saved = Frozen.of(copy track.cues)
  App {
    warnings: warnings.find(track, limits),
    viewport: Viewport(track.cues[0]),
    track,
    limits,
    notice,
    destination,
    saved,
  }
}

pub fn App.name(self) -> Text { @destination.name() }

pub fn App.cue(self) -> read Cue { @track.cues[@selected] }

pub fn App.format(self) -> Format { @cue().caption.format }

// Moves the selection, which stops at the first and the last subtitle.
pub fn App.move_by(edit self, count: Int) {
  @select((@selected + count).clamp(0, @track.cues.size - 1))
}

fn App.select(edit self, index: Size) {
  @selected = index
  @viewport.go_to(@track.cues[index])
}

pub fn App.change_step(edit self) { @step = @step.next }

pub type Direction = earlier | later

// Selects the nearest subtitle that has a warning, going around at the ends.
pub fn App.go_to_warning(edit self, direction: Direction) {
  count = @warnings.size
  for distance in 1..=count {
    index = (@selected + (if direction is :later { distance } else { -distance })).floor_mod(count)
    if @warnings[index].is_raised() { return @select(index) }
  }

  @notice = Notice { text: "There are no warnings." }
}

// Selects the last subtitle to have started by this time, or else the first of all.
fn App.go_to_time(edit self, time: timecode.Time) {
  @select(@track.cues.find_last_where(cue => cue.start <= time) else 0)
}

pub fn App.ask(edit self, question: Question) {
  @mode = :asking(question)
  @answer.clear()
}

// What an empty answer means.
pub fn App.default_answer(self, question: Question) -> Text {
  match question {
    :speed_limit => "{@limits.speed}"
    :least_duration => "{@limits.least}"
    :least_gap => "{@limits.gap}"
    :pin_time | :time_to_show => timecode.format(@cue().start)
    :offset => "0"
    :file_name => ""
  }
}

const time_hint = "Type a time such as 1:02:03.5, 2:03 or 123."
const offset_hint = "Type an offset such as 2.5, +1:30 or -0.04."
const speed_hint = "Type a speed such as 17 or 12.5."
const seconds_hint = "Type seconds from 0 to 10, with up to three decimals, such as 0.833."

// An answer that's refused stays on the screen, to be corrected. A save has its own outcomes.
pub fn App.submit(edit self, question: Question) {
  answer = if @answer.is_blank() { @default_answer(question) } else { copy @answer.trim() }
  match question {
    :speed_limit => {
      limit = speed.parse_limit(answer) else return @complain(speed_hint)
      @set_limits(Limits { ..@limits, speed: limit })
    }
    :least_duration => {
      least = seconds.parse(answer) else return @complain(seconds_hint)
      @set_limits(Limits { ..@limits, least })
    }
    :least_gap => {
      gap = seconds.parse(answer) else return @complain(seconds_hint)
      @set_limits(Limits { ..@limits, gap })
    }
    :pin_time => {
      time = timecode.parse(answer) else return @complain(time_hint)
      @pin(time) catch refusal { return @complain(refusal.message) }
    }
    :offset => {
      offset = timecode.parse_offset(answer) else return @complain(offset_hint)
      @shift(offset) catch refusal { return @complain(refusal.message) }
    }
    :time_to_show => @go_to_time(timecode.parse(answer) else return @complain(time_hint))
    :file_name if answer.is_empty() => return @complain("Type the name of a file.")
    :file_name => return @save(Saving { new_name: answer })
  }

  @mode = :browsing
}

fn App.set_limits(edit self, limits: Limits) {
  @limits = limits
  @warnings = warnings.find(@track, @limits)
}

pub fn App.nudge(edit self, edge: Edge, direction: Direction) {
  index = @selected
  delta = if direction is :later { @step.ms } else { -@step.ms }
  @viewport.follow(edge)
  @change_or_complain((edit track) => track.nudge(index, edge, delta))
}

// Starts choosing a word to split at, and offers a line break, or else the word nearest the middle.
pub fn App.begin_split(edit self) {
  word = word_breaks.best_word(@cue().caption.text, @format())
    else return @complain("A subtitle needs two words to be split.")
  @mode = :splitting(word)
}

pub fn App.choose_word(edit self, word: Int) {
  @mode =
    :splitting(word.clamp(0, word_breaks.word_starts(@cue().caption.text, @format()).size - 1))
}

pub fn App.halves(self, word: Size) -> Halves {
  dividing.divide_at_word(@cue().caption.text, word, @format())
}

pub fn App.split(edit self, word: Size) {
  claim @track.cues == old @track.cues or any second in @track.cues[@selected + 1..] {
    dividing.is_divided(
      (old self).cue().caption.text,
      @cue().caption.text,
      second.caption.text,
      (old self).format(),
    )
  }

  (index, halves) = (@selected, @halves(word))
  @mode = :browsing
  @change_or_complain((edit track) => { _ = track.split(index, halves) })
}

pub fn App.merge(edit self) {
  index = @selected
  @change_or_complain((edit track) => track.merge(index))
}

fn App.pin(edit self, time: timecode.Time) {
  index = @selected
  before = copy @track.cues
  @change((edit track) => track.pin(index, time))

  moved = count_retimed(before, @track.cues, apart_from: index)
  others = moved.with_noun("other subtitle", "other subtitles")
  @notice = Notice { text: "Pinned at {timecode.format(time)}, which moved {others}." }
  @select(index)
}

pub fn App.unpin(edit self) {
  if not @cue().is_anchor { return @complain("This subtitle isn't pinned.") }
  index = @selected
  @change_or_complain((edit track) => track.unpin(index))
}

fn App.shift(edit self, offset: timecode.Offset) {
  index = @selected
  @change((edit track) => track.shift(index, offset))

  count = if offset == 0 { 0 } else { @track.cues.size - index }
  @notice = Notice { text: "Shifted {count.with_noun("subtitle", "subtitles")}." }
  @select(index)
}

pub fn App.fit_selected(edit self) { @fit(@selected, @selected + 1) }

pub fn App.fit_all(edit self) { @fit(0, @track.cues.size) }

fn App.fit(edit self, first: Size, end: Size) {
  require end <= @track.cues.size
  claim @track == fitting.fit(old @track, first, end, @limits)
  claim @selected == old @selected and @limits == old @limits

  limits = @limits
  before = copy @track.cues
  @change_or_complain((edit track) => track = fitting.fit(track, first, end, limits))

  changed = count_retimed(before, @track.cues).with_noun("subtitle", "subtitles")
  left = @warnings.count(warning => warning.is_raised()).with_commas()
  @notice = Notice { text: "Changed {changed}. {left} left with warnings." }
}

// Counts the cues whose start or end has moved.
fn count_retimed(before: [Cue], after: [Cue], apart_from: Int? = none) -> Int {
  var count = 0
  for i, cue in after {
    if apart_from != i and (cue.start, cue.end) != (before[i].start, before[i].end) { count += 1 }
  }

  count
}

fn App.change_or_complain(edit self, make: fn(edit Track) fails Refusal) {
  @change(make) catch refusal { @complain(refusal.message) }
}

// Every edit goes through here.
fn App.change(edit self, make: fn(edit Track) fails Refusal) {
  claim if @track.cues == old @track.cues {
    @history == old @history
  } else {
    @earlier() == (old self).earlier() + [(old self).track.cues[..]] and @later().is_empty()
  }

  var changed = copy @track
  make(edit changed)

  // Only a split or a merge rearranges text. Finding out at the next save would be too late.
  if changed.cues.size != @track.cues.size and not @destination.can_hold(changed.cues) {
    fail Refusal.unsavable
  }

  _ = @put_in_place(:edited(changed))
}

pub fn App.undo(edit self) {
  claim if (old self).earlier().is_empty() {
    @track.cues == old @track.cues and @history == old @history
  } else {
    (old self).earlier() == @earlier() + [@track.cues[..]]
      and @later() == (old self).later() + [(old self).track.cues[..]]
  }

  index = @put_in_place(:undone) else return @complain("There's nothing to undo.")
  @select(index)
}

pub fn App.redo(edit self) {
  claim if (old self).later().is_empty() {
    @track.cues == old @track.cues and @history == old @history
  } else {
    (old self).later() == @later() + [@track.cues[..]]
      and @earlier() == (old self).earlier() + [(old self).track.cues[..]]
  }

  index = @put_in_place(:redone) else return @complain("There's nothing to redo.")
  @select(index)
}

type NextTrack = edited(Track) | undone | redone

// Replaces the track, and brings the history and all else that depends on it up to date. Returns
// the index of the cue that the edit was made at, or none if there's nothing to undo or redo.
fn App.put_in_place(edit self, take next: NextTrack) -> Size? {
  (track, index) = match take next {
    :edited(changed) => {
      @history.record(@track.cues, changed.cues, @selected)
      (changed, @selected)
    }
    :undone => restored(try @history.undo(@track.cues))
    :redone => restored(try @history.redo(@track.cues))
  }

  @track = track
  @warnings = warnings.find(@track, @limits)
  @is_modified = not cue.have_same_content(@track.cues, @saved.value)
  index
}

fn restored(take version: Version) -> (Track, Size) { (Track(version.cues), version.selected) }

pub fn App.save(edit self, saving: Saving = Saving {}, overwrite: Bool = false) {
  // A save that fails loses no edit, and doesn't end the editor.
  claim @track == old @track and @history == old @history
  claim before Destination.save(_, cues, may_replace, _) {
    cues == old @track.cues and may_replace == overwrite
  }

  claim if Destination.save returned _ {
    not @is_modified and @saved.value == @track.cues
  } else {
    @saved == old @saved and @destination == old @destination and @mode is not :finished
  }

  @mode = :browsing
  @destination.save(@track.cues, overwrite, saving.new_name) catch e {
    match e {
      Conflict(conflict) => @mode = :confirming_overwrite(conflict, saving)
      Unusable(why) => @complain("Not saved to {saving.new_name else @name()}: {why}.")
      Unreadable(_) => @complain("Not saved: it wouldn't open again as it is.")
      io.Error(error) => @complain("Not saved: {error}")
    }

    return
  }

  @saved = Frozen.of(copy @track.cues)
  @is_modified = false
  @notice = Notice { text: "Saved {@track.cues.size.with_noun("subtitle", "subtitles")}." }
  if saving.then_quit { @mode = :finished }
}

// Keeps the edits in a new file, when there's no chance to ask about them. Returns its path.
pub fn App.rescue(self) -> Path { @destination.rescue(@track.cues) }

pub fn App.quit(edit self) {
  claim (@mode is :finished) == cue.have_same_content(@track.cues, @saved.value)

  @mode = if @is_modified { :confirming_quit } else { :finished }
}

fn App.complain(edit self, text: Str) { @notice = Notice { text, is_problem: true } }
