import sim
import system { FakeDisk }

const before = "1\n00:00:01,000 --> 00:00:02,000\nHej\n"
const after = "1\n00:00:01,000 --> 00:00:03,000\nHej\n"

fn disk_with_film() -> FakeDisk {
  var disk = FakeDisk.new()
  disk.files["film.srt"] = copy before.bytes
  disk
}

with Fs, Disk, FileInfo, FileControl = disk_with_film()

fn lengthen_and_save() {
  bytes = io.read("film.srt")
  var opened = document.parse(bytes)
  opened.cues[0].end = 3000
  var file = Destination("film.srt", opened.layout, bytes, "film.srt")
  file.save(opened.cues, overwrite: false)
}

test "whatever fails in a save, the file is the old one or the new one" {
  is_saved = simulate(() => sim.with_crashes(() => {
    lengthen_and_save() catch _ { return false }
    true
  }))

  Disk.restart(Sim.below(9))
  expect Fs.files["film.srt"] == after.bytes
    or (not is_saved and Fs.files["film.srt"] == before.bytes)
}

test "a symbolic link to the present file is that file, and a hard link is another" {
  file_details.make_symlink("film.srt", "soft.srt")
  file_details.make_hard_link("film.srt", "hard.srt")
  opened = document.parse(after)
  var file = Destination("film.srt", opened.layout, copy before.bytes, "film.srt")
  expect file.save(opened.cues, overwrite: false, new_name: "hard.srt") fails :taken
  file.save(opened.cues, overwrite: false, new_name: "soft.srt")
  expect io.read_text("film.srt") == after and io.read_text("hard.srt") == before
}

fn rescue_beside(path: Path) -> Text {
  opened = document.parse(after)
  Destination(path, opened.layout, [], "film.srt").rescue(opened.cues).display()
}

test "a rescue's mark goes before the name's last extension" {
  io.make_folders("v1.2")
  expect rescue_beside("film.en.vtt") == "film.en.rescued.vtt"
  expect rescue_beside("v1.2/film") == "v1.2/film.rescued"
  expect rescue_beside(".srt") == ".srt.rescued"
}

test "a rescue passes over a name that anything has" {
  io.save("film.rescued.srt", "")
  io.make_folders("film.rescued-2.srt")
  file_details.make_symlink("missing.srt", "film.rescued-3.srt")
  expect rescue_beside("film.srt") == "film.rescued-4.srt"
  expect Fs.files["film.rescued-4.srt"] == after.bytes and not io.exists("missing.srt")
}

test "a rescue goes to the working folder if it can't go beside the destination" {
  io.make_folders("locked")
  file_details.chmod("locked", 0o555)
  expect rescue_beside("locked/film.srt") == "film.rescued.srt"
  expect rescue_beside("gone/film.srt") == "film.rescued-2.srt"
}

test "whatever fails in a rescue, the old files are as they were, and a reported one is whole" {
  io.save("film.rescued.srt", before)
  name = simulate(() => sim.with_crashes(() => rescue_beside("film.srt") catch _ { "" }))
  Disk.restart(Sim.below(9))
  expect Fs.files["film.srt"] == before.bytes and Fs.files["film.rescued.srt"] == before.bytes
  expect name.is_empty() or Fs.files[name] == after.bytes
}
