// The file that the subtitles are saved to.
import file_details
import io
import system
import ./cue { Cue }
import ./document { Layout }
import ./file_format { Format, promised_by }

pub type Destination {
  path: Path,
  layout: Frozen<Layout>,
  // The bytes that the editor last read or wrote, and so the only ones that it may replace unasked.
  known: Frozen<List<u8>>,
  opened_as: Format?,  // what the opened file's name promised, rightly or not
}

// Saving would destroy something that the editor hasn't seen, such as a word that was corrected in
// another program.
pub table Conflict | question: Str {
  changed          | "The file on disk has contents that you didn't open. Replace them?"
  taken            | "A file with that name already exists. Replace it?"
}

// How long to wait for another program's save of the same file.
const save_wait = 2s

// Why a path can't be the place to save.
pub type Unusable = not_a_file | no_folder | other_format

pub Unusable is Shown {
  fn text(self) -> LogLine {
    match self {
      :not_a_file => "it isn't a file"
      :no_folder => "its folder doesn't exist"
      :other_format => "the editor doesn't convert between SubRip and WebVTT"
    }
  }
}

pub fn Destination.check_place(self, path: Path) {
  promised = promised_by(name_of(path)) else @layout.format
  if promised != @layout.format and promised != @opened_as { fail Unusable.other_format }

  is_file = io.stat(path).map(found => found.kind is :file) else true
  if not is_file or name_of(path) is "" | "." | ".." { fail Unusable.not_a_file }

  // A save follows a link, so it's the folder at the far end that matters.
  folder = file_details.resolve_link(path).parent() else return
  if io.stat(folder)?.kind is not :folder { fail Unusable.no_folder }
}

// Returns what follows the last slash.
fn name_of(path: Path) -> Text {
  whole = path.display()
  whole.cut_last('/').1 else whole
}

pub fn Destination.new(
  path: Path,
  take layout: Layout,
  take opened: List<u8>,
  opened_from: Path,
) -> Destination {
  opened_as = promised_by(name_of(opened_from))
  Destination { path, layout: Frozen.of(layout), known: Frozen.of(opened), opened_as }
}

pub fn Destination.name(self) -> Text { name_of(@path) }

// True if a file with these cues would read back the same, as a save requires.
pub fn Destination.can_hold(self, cues: [Cue]) -> Bool {
  _ = @layout.value.write(cues) catch _ { return false }
  true
}

// With `new_name`, that file becomes the destination, but only if the save succeeds.
pub fn Destination.save(edit self, cues: [Cue], overwrite: Bool, new_name: Str? = none) {
  claim if succeeds { io.update returned _ or io.save_new returned _ }
  claim if succeeds { @known.value == @layout.value.write(cues) } else { self == old self }

  // No other file is replaced unless the translator has said so.
  claim never uses files except [files.read, io.update, io.save_new]
  claim before io.update(written, _, _, _) {
    overwrite or written == old @path or is_same_place(written, old @path) returned true
  }

  path = if new_name is some(name) { system.any_path(name) } else { copy @path }
  if new_name is not none { @check_place(path) }
  bytes = @layout.value.write(cues)
  if overwrite or new_name is none or is_same_place(path, @path) {
    io.update(path, wait: save_wait, current => {
      claim if succeeds { result == bytes }

      // The file may already have the new bytes, if the last save failed just as it was ending.
      if not overwrite and current is some(found) and found != @known.value and found != bytes {
        fail Conflict.changed
      }

      copy bytes
    })
  } else {
    io.save_new(path, bytes, save_wait) catch io.Error { reason: :exists, .. } {
      fail Conflict.taken
    }
  }

  @path = path
  @known = Frozen.of(bytes)
}

// A hard link is another place, since a save replaces only one of a file's names. So is a path that
// can't be followed, because the answer only decides whether to ask.
fn is_same_place(a: Path, b: Path) -> Bool {
  (io.real_path(a) == io.real_path(b)) catch _ { false }
}

// Writes what a save would to a new file beside the destination, or else in the working folder.
// Returns that file's path.
pub fn Destination.rescue(self, cues: [Cue]) -> Path {
  // No file that exists is replaced or changed.
  claim never uses files except [io.save_new]
  claim before io.save_new(_, written, _) { written == @layout.value.write(cues) }
  claim if succeeds { io.save_new(result) returned _ }

  bytes = @layout.value.write(cues)
  name = @name()
  folder = copy @path.display().trim_suffix(name)
  save_under_free_name(folder, name, bytes) catch _ { save_under_free_name("", name, bytes) }
}

// `folder` is empty, or ends with its slash.
fn save_under_free_name(folder: Str, name: Str, bytes: [u8]) -> Path {
  var number = 1
  loop {
    path = system.any_path(folder + rescue_name(name, number))
    io.save_new(path, bytes, save_wait) catch io.Error { reason: :exists, .. } {
      number += 1
      continue
    }

    return path
  }
}

fn rescue_name(name: Str, number: Int) -> Text {
  mark = if number == 1 { "rescued" } else { "rescued-{number}" }
  match name.cut_last('.') {
    (stem, some(extension)) if not stem.is_empty() => "{stem}.{mark}.{extension}"
    else => "{name}.{mark}"
  }
}
