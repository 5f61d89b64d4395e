# Reviews

## 2027-01-06, of 0d078d3

### What was tried
All of it was on the built program, in a pseudo-terminal.
- Shifts at 0:00 and at the greatest time, with odd offsets, and together with pins, splits and fits.
- 1,200 random files in both formats and several scripts, each with 40 random keys. Every one saved
  with the words that were checked, and undoing everything gave back the file byte for byte.
- The count of characters for 26 odd texts in each format. Files that were cut short, joined to
  themselves or to the other format, or had text that resembles times.
- Saving through a link, over a replaced file, into a deleted folder and past a limit on size. Pipes.
- Rescues after a closed terminal, after Ctrl-Z, with SIGHUP ignored, and with long or non-UTF-8 names.
- Screens from 1 by 1 to 1,000 by 300. With 200,000 subtitles, or 20,000 words in one, no key took 2 s.

No bug was found in the shift. The three below are elsewhere, and each needs unusual input.

### Bugs
1. **Unsaved edits are lost if the file's name has 248 bytes or more.**
   - Input: a SubRip file whose name is `字` 82 times and then `.srt`, which is 250 bytes. Open it,
     press `.`, and close the terminal.
   - Right: the edit is in a new file. README.md promises a rescue, the folder can be written to, and
     `w` saves under names as long as 255 bytes. A long video title in Japanese makes such a name.
   - Seen: no file is made, and with the terminal gone nobody is told. After SIGTERM it prints
     `couldn't rescue the unsaved edits: … the path or the operation is invalid`. With `字` 81 times,
     the edit is rescued.
2. **A valid file doesn't open if a comment or a line of dialogue has `->` between two times.**
   - Input: `WEBVTT\n\nNOTE moved 00:00.500 -> 00:01.000\n\n00:01.000 --> 00:02.000\nHi\n`.
   - Right: it opens with one subtitle, and keeps the comment. WebVTT forbids only `-->` there. NOTES.md
     refuses a damaged line of times, and this is a comment.
   - Seen: `can't open a.vtt: line 3 should be like 00:00:01,000 --> 00:00:02,500`. With `to` for `->`
     it opens. The text `Lap time: 1:23.456 -> 1:22.901`, right below good times, is refused too, in
     both formats.
3. **A split takes the first half's position away if the `\an` code comes after the cut.**
   - Input: `1\n00:00:01,000 --> 00:00:03,000\nHello there{\an8}\n`, and then `s`, Enter and `w`.
   - Right: both halves have `{\an8}`. That code places the whole subtitle wherever it stands, which is
     why a merge drops the second's. README.md and NOTES.md say that both halves keep their styles.
   - Seen: `Hello` and `there{\an8}`, so the first half has no position, and nothing says so. The same
     happens with the code at the start of a second line. With it at the very start, both halves get it.

### For the owner to decide
Each of these was seen. They look deliberate, or no rule covers them, but they could hurt a user.
- **A split and then a shift can flatten word times.** Split `One <00:01.200>two <00:01.400>three
  <00:01.600>four`, from 1 to 5 s, and shift by `1` and then `-1`. Both `three` and `four` are now at
  2.647, the second half's start, with no warning. A word time that a fit left after an end goes to
  that end in the same way. Should a shift move each word time by just the offset?
- **After mending drift as README.md says, every shift is refused,** since the last subtitle is an
  anchor. It has to be unpinned first. This is the open question in NOTES.md.
- **Some damaged times silently become dialogue.** If a file is cut off at `4\n00:00:1`, or has
  `00:00:03,00 – 00:00:04,00` or `00:00:03 00:00:04` for a subtitle's times, it opens. That number and
  all below it, up to the next subtitle, join the text of the one before.
- **A rescue or `W` doesn't keep a file private.** From a file with mode 600, each made one with 644,
  under the usual umask. `w` keeps the mode. A rescue makes its copy unasked.
- **`W` with the other format's extension doesn't convert, or warn.** `Wf.vtt` on a SubRip file says
  `Saved 2 subtitles.`, and f.vtt has no `WEBVTT` line, so it isn't valid WebVTT.
- **Styling that the editor doesn't know can cause a speed warning.** `{f:Arial}{s:20}Hello` for 1 s is
  marked as too fast, though MicroDVD's `{y:i}` is known. A `<font …>` that's broken over two lines is
  counted too, and so is `<00:00:01,500>`. The other way round, `<door slams>` is neither shown nor counted.
- **A merge lets some styles run on.** After `{i}Red` or `{\c&H0000FF&}Red`, nothing switches the style
  off before the second text.
- **`00:00:03,1000` is read as 3.1 s,** with no warning, though a tool that rounded up would mean 4 s.
  A shift then writes it that way.
