# Reviews

## 2027-01-06, of 0d078d3

### What was tried
All of it was on the built program, in a pseudo-terminal.
- Shifts at 0:00 and at the greatest time, with odd offsets, and together with pins, splits and fits.
- 1,200 random files in both formats and several scripts, each with 40 random keys. Every one saved
  with the words that were checked, and undoing everything gave back the file byte for byte.
- The count of characters for 26 odd texts in each format. Files that were cut short, joined to
  themselves or to the other format, or had text that resembles times.
- Saving through a link, over a replaced file, into a deleted folder and past a limit on size. Pipes.
- Rescues after a closed terminal, after Ctrl-Z, with SIGHUP ignored, and with long or non-UTF-8 names.
- Screens from 1 by 1 to 1,000 by 300. With 200,000 subtitles, or 20,000 words in one, no key took 2 s.

No bug was found in the shift. The three below are elsewhere, and each needs unusual input.

### Bugs
1. **Unsaved edits are lost if the file's name has 248 bytes or more.**
   - Input: a SubRip file whose name is `字` 82 times and then `.srt`, which is 250 bytes. Open it,
     press `.`, and close the terminal.
   - Right: the edit is in a new file. README.md promises a rescue, the folder can be written to, and
     `w` saves under names as long as 255 bytes. A long video title in Japanese makes such a name.
   - Seen: no file is made, and with the terminal gone nobody is told. After SIGTERM it prints
     `couldn't rescue the unsaved edits: … the path or the operation is invalid`. With `字` 81 times,
     the edit is rescued.
2. **A valid file doesn't open if a comment or a line of dialogue has `->` between two times.**
   - Input: `WEBVTT\n\nNOTE moved 00:00.500 -> 00:01.000\n\n00:01.000 --> 00:02.000\nHi\n`.
   - Right: it opens with one subtitle, and keeps the comment. WebVTT forbids only `-->` there. NOTES.md
     refuses a damaged line of times, and this is a comment.
   - Seen: `can't open a.vtt: line 3 should be like 00:00:01,000 --> 00:00:02,500`. With `to` for `->`
     it opens. The text `Lap time: 1:23.456 -> 1:22.901`, right below good times, is refused too, in
     both formats.
3. **A split takes the first half's position away if the `\an` code comes after the cut.**
   - Input: `1\n00:00:01,000 --> 00:00:03,000\nHello there{\an8}\n`, and then `s`, Enter and `w`.
   - Right: both halves have `{\an8}`. That code places the whole subtitle wherever it stands, which is
     why a merge drops the second's. README.md and NOTES.md say that both halves keep their styles.
   - Seen: `Hello` and `there{\an8}`, so the first half has no position, and nothing says so. The same
     happens with the code at the start of a second line. With it at the very start, both halves get it.

### For the owner to decide
Each of these was seen. They look deliberate, or no rule covers them, but they could hurt a user.
- **A split and then a shift can flatten word times.** Split `One <00:01.200>two <00:01.400>three
  <00:01.600>four`, from 1 to 5 s, and shift by `1` and then `-1`. Both `three` and `four` are now at
  2.647, the second half's start, with no warning. A word time that a fit left after an end goes to
  that end in the same way. Should a shift move each word time by just the offset?
- **After mending drift as README.md says, every shift is refused,** since the last subtitle is an
  anchor. It has to be unpinned first. This is the open question in NOTES.md.
- **Some damaged times silently become dialogue.** If a file is cut off at `4\n00:00:1`, or has
  `00:00:03,00 – 00:00:04,00` or `00:00:03 00:00:04` for a subtitle's times, it opens. That number and
  all below it, up to the next subtitle, join the text of the one before.
- **A rescue or `W` doesn't keep a file private.** From a file with mode 600, each made one with 644,
  under the usual umask. `w` keeps the mode. A rescue makes its copy unasked.
- **`W` with the other format's extension doesn't convert, or warn.** `Wf.vtt` on a SubRip file says
  `Saved 2 subtitles.`, and f.vtt has no `WEBVTT` line, so it isn't valid WebVTT.
- **Styling that the editor doesn't know can cause a speed warning.** `{f:Arial}{s:20}Hello` for 1 s is
  marked as too fast, though MicroDVD's `{y:i}` is known. A `<font …>` that's broken over two lines is
  counted too, and so is `<00:00:01,500>`. The other way round, `<door slams>` is neither shown nor counted.
- **A merge lets some styles run on.** After `{i}Red` or `{\c&H0000FF&}Red`, nothing switches the style
  off before the second text.
- **`00:00:03,1000` is read as 3.1 s,** with no warning, though a tool that rounded up would mean 4 s.
  A shift then writes it that way.

## 2027-01-06, a second look, of 68c65b3

### What was tried
All of it was on the built program, in a pseudo-terminal, and aimed at what the review above left out.
- About 15,000 untidy files, with stray numbers, blank lines, broken tags and invisible characters. Each
  that opened got 20 random keys and was saved. None caused a panic. Some showed bug 1, and in 6,000
  with no stray line that starts like a time, every one that opened could be saved.
- Keys typed ahead, pastes, odd key codes, and control characters in a text or a file's name.
- Two editors on one file, saving or being rescued at the same moment. A file renamed while open. `W` to
  a dangling link, a loop of links, a hard link, a pipe and a folder.
- Correcting a pin, merging a split again, voices, ruby, right-to-left text, and comments in unsorted files.
- Sessions of up to 2,000 edits, and single texts of up to 50,000 odd characters.

A read-only file wasn't properly tried, since the review's user could write to any file.

### Bugs
Both need a SubRip file that's slightly damaged.
1. **A file can open with no warning, and then be neither saved nor rescued.**
   - Input: a file with a stray time right above a line of times,
     `1\n00:00:01,000 --> 00:00:02,000\nHi\n\n2\n00:00:03,000\n00:00:03,000 --> 00:00:04,000\nBye\n`.
     Press `.` and `w`, and then close the terminal. It's the same if the stray line is
     `00:00:03,000 00:00:04,000`, as when a damaged line was retyped below itself.
   - Right: the file is refused at the start, with the line's number, or else the edit is saved.
     README.md says that a file that opens can be saved.
   - Seen: `w`, `W` and saving at `q` all say `Not saved: it wouldn't open again as it is.`, and name no
     line or subtitle. Closing the terminal makes no rescue, so the edit is lost. After SIGTERM it prints
     `couldn't rescue the unsaved edits: Unreadable`.
2. **A subtitle's number becomes the previous one's dialogue if an invisible character is beside it.**
   - Input: `1\n00:00:01,000 --> 00:00:02,000\nSeventeen letters\n\n2\u{a0}\n` and then
     `00:00:03,000 --> 00:00:04,000\nBye\n`. That's a no-break space after the `2`. A direction mark
     (U+200E, U+200F or U+202B) or U+200B beside it is misread too. A byte-order mark in front isn't.
   - Right: the first subtitle has 17 characters and no warning, and `2` is the second's number. NOTES.md
     says that a number between a blank line and a line of times is that subtitle's number.
   - Seen: the first reads `Seventeen letters /  / 2`, and is marked as too fast at 18.0. `F` moves its end
     to 2.059. Even with no edit, `w` puts a blank line between the number and its times. `s`, Enter and
     `w` save a new subtitle, from 1.944 to 2.000, whose text is `2`.

### For the owner to decide
Each of these was seen. They follow the rules, or no rule covers them, but they could hurt a user.
- **Correcting a mistyped pin by pinning again leaves the earlier subtitles crushed.** With 2 s subtitles
  at 1:00, 5:00 and 10:30, pin the third at `10.31` by mistake, and then at `10:31`. The first two are now
  at 10:21.672 and 10:25.600, and last 33 and 32 ms. The first pin squeezed them, and the second only slid
  them. They're marked as too fast, and `u` before the second pin avoids it, but no message mentions a squeeze.
- **Dialogue in `<<` and `>>` is taken for a tag, so a fit can take away the time to read it.**
  `<<Bonjour tout le monde, dit-il>>` is shown as `<>`. If it runs from 1 to 4 s and the next from 1.2 to
  5 s, `F` cuts it to 0.2 s and says `0 left with warnings.` With `«` and `»` it's left alone.
  `<www.example.com>` is hidden too. This is README.md's limit about `<door slams>`.
- **WebVTT text below an empty line is hidden, and a merge moves it.** In
  `WEBVTT\n\n00:01.000 --> 00:02.000\n\nHello there\n\n00:03.000 --> 00:04.000\nBye\n`, the first subtitle
  is empty, with no warning. After `m` and `w`, `Hello there` is above its times.
- **In WebVTT, a line with just a space doesn't end a subtitle,** though NOTES.md says that it counts as
  blank. With `A\n \n2\n` above the next times, the identifier `2` is counted as dialogue, and a save puts
  an empty line below it. That follows the format, so perhaps only NOTES.md should change.
- **Sorting leaves the first subtitle's comment behind.** If a WebVTT file begins with `NOTE check B` and
  B, and an earlier A follows, the saved file has that comment above A. Other comments move with their subtitle.
- **A contrived text is slow.** With a space and U+200F 10,000 times between two words, a split, a merge
  and a save took 14 s together. The other long texts took 0.2 s at most.
