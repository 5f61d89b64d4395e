import sim
import system { FakeDisk }

const before = "1\n00:00:01,000 --> 00:00:02,000\nHej\n"
const after = "1\n00:00:01,000 --> 00:00:03,000\nHej\n"

fn disk_with_film() -> FakeDisk {
  var disk = FakeDisk.new()
  disk.files["film.srt"] = copy before.bytes
  disk
}

with Fs, Disk, FileInfo, FileControl = disk_with_film()

fn lengthen_and_save() {
  bytes = io.read("film.srt")
  var opened = document.parse(bytes)
  opened.cues[0].end = 3000
  var file = Destination("film.srt", opened.layout, bytes)
  file.save(opened.cues, overwrite: false)
}

test "whatever fails in a save, the file is the old one or the new one" {
  is_saved = simulate(() => sim.with_crashes(() => {
    lengthen_and_save() catch _ { return false }
    true
  }))

  Disk.restart(Sim.below(9))
  expect Fs.files["film.srt"] == after.bytes
    or (not is_saved and Fs.files["film.srt"] == before.bytes)
}

test "a symbolic link to the present file is that file, and a hard link is another" {
  file_details.make_symlink("film.srt", "soft.srt")
  file_details.make_hard_link("film.srt", "hard.srt")
  opened = document.parse(after)
  var file = Destination("film.srt", opened.layout, copy before.bytes)
  expect file.save(opened.cues, overwrite: false, new_name: "hard.srt") fails :taken
  file.save(opened.cues, overwrite: false, new_name: "soft.srt")
  expect io.read_text("film.srt") == after and io.read_text("hard.srt") == before
}
