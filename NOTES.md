# Notes

## Open questions
- **What happens outside the anchors?** SPEC.md only says that everything between them stretches.
  Subtitles before the first anchor or after the last one slide along with it, since they couldn't
  otherwise stay in order. So one pin fixes a constant delay. To protect a part that's already
  right, pin its two ends where they are.
- **Does a pin hold the whole subtitle, or only its start?** The whole subtitle: an anchor keeps its
  length. So a squeeze can bring the next subtitle under an anchor's end, which shows as an overlap.
- **Should a pin move WebVTT's times for single words?** They're kept as written, so after a pin
  `<00:02.000>` can lie outside its subtitle. Moving them would mean that a pin changes the text.
- **Should unsaved work outlive a closed terminal, or a disk that can't be written?** It doesn't.
  That would take a recovery file, or a way to save under another name.
- **Should a merge undo SubStation's tags?** It leaves them as they are, so an open `{\i1}` in the
  first text runs on into the second, and the second's `{\an8}` may move both.
- **Which other markup should be understood?** `< i>`, `\h` and `\N` count as characters, which can
  give a false warning. `<br>` isn't a line break, so the words beside it run together in the editor.
  `<door slams>` is a tag, so it's neither shown nor counted. All of them are saved as written.
- **Should Thai, Lao, Khmer and Burmese split only at spaces?** The editor has no dictionary, so the
  place that it suggests may be inside a word, and the translator has to move it.
- **Should a line of no-break spaces be kept?** Some files put one below a text to raise it. It counts
  as blank, so saving drops it.

## Rules that must always hold
1. An anchor stays exactly where I pinned it.
2. My subtitles stay in order, and no edit leaves one with no time on the screen.
3. A subtitle is marked as too fast only by the characters that a viewer sees.
4. Every overlap is marked, and nothing else is marked as one.
5. Splitting, merging and saving never lose or change a word, in any script.
6. A time that I didn't change is saved just as it was.
7. Undo brings back exactly what I had.

## Other rules
**Warnings**
- A space between words counts as one character. A line break, and space at the end of a line, don't.
- Anything shaped like `<name …>` is a tag, even if no format defines it, and so are `</ i>` and
  `{\…}`. `&amp;` and its like are one character, in SubRip too.
- A subtitle that's exactly at the limit passes. One that ends at or before its start is too fast,
  unless it has nothing to read. Two that only touch don't overlap.

**Editing**
- A nudge is refused if it would take a start past a neighbor's start, a time below zero, or all of
  a subtitle's time. It may make an overlap.
- A split shares out the time by the visible characters in each half, with no gap. Both halves keep
  their styles. Chinese and Japanese split between characters, and Thai, Lao, Khmer and Burmese at
  any letter, but a word stays with its `<ruby>` reading. It drops the spaces at the cut, and any
  line there that has only zero-width characters.
- A merge puts the texts on separate lines. It keeps the settings that follow the first subtitle's
  times, and in WebVTT its identifier, or the second's if the first has none.
- A split or a merge is refused if the result couldn't be saved, as when it puts a tag which ends in
  `-->` next to dialogue such as `10:30:00`.
- An anchor's end can be nudged, and it can be split or take in the next subtitle. It has to be
  unpinned before its start is nudged or it's merged into the one before.
- A pin is refused if it would reach or pass another anchor, or if the subtitle starts together with
  one and would move. Subtitles that would slide to before 0:00 are squeezed in after it instead.
- Unpinning moves nothing. Anchors aren't saved, since neither format has a place for them.

**Files**
- A file in another encoding, or with a damaged line of times, isn't opened. Times go up to 999,999
  hours, and only settings such as `align:start` may follow them on their line.
- A line that has lost its arrow or its colons still counts as damaged times if it starts with the
  digits of a time, to the thousandths, and stands below a blank line or a subtitle's number or
  identifier. Anywhere else it's dialogue.
- In SubRip, a number between a blank line and a line of times is that subtitle's number. Unless the
  subtitle before has none, so is a number with blank lines on both sides, and one right above the
  times that's in sequence with the number before or after. Any other is dialogue.
- Subtitles that are out of order are sorted when the file is opened, and saved that way.
- A line that has only spaces and zero-width characters counts as blank.
- Saving tidies a file to one blank line between subtitles, one kind of line ending and one space on
  each side of `-->`. SubRip's numbers start again from 1 if the number of subtitles has changed.
  A subtitle that had no number gets one if the text above it would be read as its number.
- If a merge brings together two times as short as those in `1 --> 4`, the start is written in full.
- The editor doesn't start if the place to save is a folder, a pipe or a device.
- Saving asks first if the file has contents that the editor didn't read or write. Quitting asks
  about unsaved edits, but a signal or a closed terminal ends the editor without saving.
