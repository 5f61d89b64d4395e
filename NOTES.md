# Notes

## Open questions
None.

## Rules that must always hold
1. An anchor stays exactly where I pinned it.
2. My subtitles stay in order, and no edit leaves one with no time on the screen.
3. A subtitle is marked as too fast only by the characters that a viewer sees.
4. Every overlap is marked, and nothing else is marked as one.
5. Splitting, merging and saving never lose or change a word, in any script.
6. A time that I didn't change is saved just as it was.
7. Undo brings back exactly what I had.
8. A rescue never replaces or changes a file that exists, and `W` never replaces another file without
   asking.
9. Only a pin or a shift changes word times, and it changes nothing else in a text. Those that were in
   order stay in order, and all that it moves lie within their subtitle.
10. A fit never gives any subtitle a kind of warning that it didn't have, and never takes away time
    that a subtitle needs.
11. A fit changes no subtitle that had no warning, and no text or pin.
12. Repeating a fit straight away changes nothing.
13. A shift changes no subtitle's length, and no subtitle before the selected one.
14. From the selected subtitle on, a shift keeps the time from each start to the next exactly as it was.
15. A refused shift changes nothing.
16. If a file opens, nothing in it keeps my edits from being saved or rescued.
17. A split never parts a speaker's dash from its word, and both halves stay where the subtitle's first
    `\an` code placed it. Only that code comes back across the cut, to the front of the first half.
    `\pos`, `\move`, `\a6` and any others in its braces don't.
18. Invisible characters beside a subtitle's number change no subtitle's text, times or warnings.

## Other rules
These are the ones that neither SPEC.md nor README.md gives.

**Warnings**
- A space between words counts as one character. A line break, and space at the end of a line, don't.
- Anything shaped like `<name …>` is a tag, even if no format defines it, and so are `</ i>` and
  `{\…}`. `&amp;` and its like are one character, in SubRip too.
- In SubRip, `\N` is a line break, and so are `<br>`, `<br/>` and `<br />`, which may be in capitals.
  `\h` is a no-break space. They're shown, counted and split as such, so a split drops any at the
  cut. Otherwise they're saved as written. In WebVTT, `<br>` is a tag and the other two are text.
- A subtitle that's exactly at the limit passes. One that ends at or before its start is too fast,
  unless it has nothing to read. Two that only touch don't overlap.
- Any later subtitle in the list can make one too close, even if it has no time on the screen.
- The least duration and gap have up to three decimals, after a point or a comma. At 0, not even a
  subtitle that ends before it starts is too brief.
- The list and the timeline show every sign that applies, in the order `×»!~`. Where subtitles share
  a column, an overlap or a speed warning hides a blue one. The counts for the least duration and gap
  have a row of their own, while either is on. The counts and the list of keys fit in 80 by 24.

**Typed answers**
- A bad limit, time or offset stays to be corrected, and so does one whose pin or shift is refused.
- An empty answer keeps the reading speed, the least duration or the least gap.
- An offset is a time as at `g`, with at most one `-` or `+` right in front of it. Zero, or an empty
  answer, is never refused, changes nothing and reports `Shifted 0 subtitles.`

**Changing times**
- A nudge is refused if it would take a start past a neighbor's start, a time below zero, or all of
  a subtitle's time.
- A nudge or a shift may make any warning.
- A shift goes by the list, so an earlier subtitle stays even if it starts together with the selected
  one. It keeps the selection in view.
- A shift or a fit is one step to undo, or none if it changed nothing.
- A pin is refused if the subtitle starts together with another anchor and would move.
- An anchor's end can be nudged, and it can be split or take in the next subtitle. It has to be
  unpinned before its start is nudged or it's merged into the one before.
- Unpinning moves nothing. Anchors aren't saved, since neither format has a place for them.
- When a pin or a shift moves a WebVTT subtitle's start or end, each word time keeps its share of the
  length, to the nearest millisecond, with a half going later. One that lay outside, as it may after
  another edit, goes to the nearer edge, or to the start if the subtitle ends at or before its start.
  One that moves is written in full, and any other keeps its spelling. `<10:30>` isn't a word time.

**Fitting**
- A subtitle needs the fewest whole milliseconds, at least one, in which it's neither too fast nor too
  brief. Its latest end is the next start less the gap, or for the last, the greatest time allowed.
- An end that's past the latest end comes back to it. If the subtitle lacks time, its end moves later
  by that much, but not past the latest end.
- If it still lacks time, its start moves earlier by all of that, or not at all. It moves only if
  that's 0.5 s or less, it isn't an anchor, and the new start is at least the gap after every earlier
  subtitle's end, and before neither 0:00 nor the previous start.
- If the result is shorter than the subtitle was and shorter than it needs, the subtitle stays as it was.
- Where one subtitle's time lies wholly within another's, shared edges included, a fit changes neither.
  Nor does it change one that ends at or before its start, which is within no other. These still bound
  their neighbors.
- A subtitle with no warning stays as it is even if it's past its latest end, as when one with no time
  on the screen starts during it. `F` is `f` on each in turn, so that includes one whose only warning
  went when an earlier one was fitted.
- A fit's report counts over the whole file.

**Splitting and merging**
- A split leaves no gap between its halves. It drops the spaces at the cut, and any line there that
  has only zero-width characters. Chinese and Japanese split between characters.
- The word that a speaker's dash stays with may be anything visible but another dash, even `...` or
  `♪`. Spaces and invisible marks may come before a dash that begins a line. A dash with no word after
  it on its line splits like a word. A later dash with no space after it isn't a speaker's, so
  `-你好 -再见` can be split after its second dash.
- A merge keeps the settings that follow the first subtitle's times, and in WebVTT its identifier, or
  the second's if the first has none.
- In either format, a merge switches off any of `\i`, `\b`, `\u` and `\s` that the first text leaves
  on, at that text's end. A weight such as `\b700` counts as on, and `\r` switches all four off. It
  drops the second's `\an` codes, and any braces or line that this leaves empty. Other codes stay as
  written, even `{i}` and `\a6`.
- If dropping those braces would turn words into markup, as in `<{\an8}Help me>`, they stay as `{\}`.
  If that would too, the line stays as written.

**Files**
- A file with a damaged line of times isn't opened. Times go up to 999,999 hours, and only settings
  such as `align:start` may follow them on their line.
- A line that has lost its arrow or its colons still counts as damaged times if it starts with the
  digits of a time, to the thousandths, and stands below a blank line or a subtitle's number or
  identifier. That's so even right above good times, unless it's their identifier in WebVTT. Anywhere
  else it's dialogue.
- In SubRip, a number between a blank line and a line of times is that subtitle's number. Unless the
  subtitle before has none, so is a number with blank lines on both sides, and one right above the
  times that's in sequence with the number before or after. Any other is dialogue. Spaces and
  zero-width characters beside a number are saved with it.
- A line that has only spaces, no-break spaces and zero-width characters counts as blank. But in
  WebVTT, only an empty line ends a subtitle's text.
- Subtitles that are out of order are sorted when the file is opened, and saved that way.
- Saving tidies a file to one blank line between subtitles, one kind of line ending and one space on
  each side of `-->`. SubRip's numbers start again from 1 if the number of subtitles has changed.
  A subtitle that had no number gets one if the text above it would be read as its number.
- If a merge brings together two times as short as those in `1 --> 4`, the start is written in full.
- `W` saves under a name that's taken from the working folder, with no meaning for `~`. It asks
  about any file but the present place to save, even one with the same contents, a hard link or the
  file that was opened. Then the top line has the new name without its folder. If it's canceled or
  fails, nothing changes.
- In a rescue's name, `.rescued` goes before the last extension, or at the end if there's none.
