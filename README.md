# retime

A full-screen terminal editor for the timing of subtitles. Nudge, split, merge and stretch them
along a zoomable timeline that marks overlaps, and lines that pass too quickly to read. Give it a
client's timing rules, and it mends what timing alone can.

```
0:01      0:02      0:03      0:04      0:05      0:06      0:07      0:08
┴─────────┴─────────┴─────────┴─────────┴─────────┴─────────┴─────────┴─××××────
▏Le phare s'est éteint    ▏»Personne dans le      ▏×- Tu as la clé ? / - Non
                                                                        ▏×ENTRÉE
                          ┗━━━━━━━━━━━━━━━━┛
   ·          »        ×        ×          ·           ·           »           ·
  #  Start         End            c/s    Text
  1  00:00:01.000  00:00:03.200  14.1    Le phare s'est éteint à minuit.
▶ 2  00:00:03.600  00:00:05.400  36.7 »  Personne dans le village ne savait / p…
  3  00:00:06.000  00:00:08.600  12.0 ×  - Tu as la clé ? / - Non, et toi ?
```

An overlap is red (×), a subtitle that's too fast is yellow (»), and one that's both is magenta.
One that's only too brief (!), or too close to a later one (~), is blue.
An anchor has a ◆. The row of dots is a map of the whole film.

## Running it

    stet build
    tmp/main samples/lighthouse.srt -o tmp/mine.srt --cps 15

It opens SubRip (.srt) and WebVTT (.vtt) files in UTF-8, or in UTF-16 with a byte-order mark, and
saves in the format and encoding that it opened. Without `-o` it saves over the file. `--cps` is the
reading speed in characters a second, which is 17 by default. `--least` is the least duration and
`--gap` the least gap, in seconds from 0 to 10. Each is 0 by default, which switches its warning off.

It doesn't convert, so `W` and `-o` refuse a name that ends in the other format's extension, in capitals
or not, unless the opened file's own name does.

| Keys | What they do |
|-|-|
| arrows, `k` `j`, PgUp, PgDn, Home, End | Move between subtitles |
| `g` | Go to a time |
| `n` `N` | Go to the next or previous warning |
| `+` `-` | Zoom |
| `[` `]` | Start earlier or later |
| `,` `.` | End earlier or later |
| `t` | Change how far those move: 0.1 s, 1 s, 1 ms or 10 ms |
| `s` | Split. Choose a word with the arrows, and press Enter |
| `m` | Merge with the next |
| `a` `x` | Pin as an anchor, or unpin |
| `o` | Shift this subtitle and the rest by an offset |
| `c` | Choose the reading speed |
| `D` `G` | Choose the least duration or the least gap |
| `f` `F` | Fit this subtitle, or all of them, to those limits |
| `u` `r` | Undo or redo |
| `w` `W` | Save, or save under another name, where `w` saves from then on |
| `q` `?` | Quit, or list the keys |

**To mend drift,** select an early subtitle, press `a`, and type the time at which your player says
that it's spoken, such as `1.5` or `1:02:03.4`. Enter alone pins it where it is. Then pin a late one.
Everything between two anchors stretches evenly, and what's before the first or after the last
slides along with it. So to mend a wrong frame rate, pin the very first subtitle and the very last.
WebVTT's times for single words, such as `<00:00:02.000>`, stretch and slide with their subtitle.

**If a scene was cut or a break added,** select the first subtitle that's off, press `o`, and type the
amount, such as `2.5` for later or `-1:30` for earlier. That subtitle and all those after it move by
that much, with their word times. A shift is refused if it would take a time outside the film, put the
subtitles out of order or move an anchor, so first unpin any anchors from there on, with `x`.

**When you split dialogue,** a dash (`-`, `–` or `—`) that begins a line stays with the next word on
that line, and so does any later dash between spaces on such a line. That's so in any script, and tags
make no difference. `- Ready? - Absolutely.` splits only into `- Ready?` and `- Absolutely.`

**To meet a client's rules,** start with their limits. These are the usual ones:

    tmp/main samples/lighthouse.srt -o tmp/mine.srt --least 0.833 --gap 0.083

Press `F`, and the editor says `Changed 3 subtitles. 1 left with warnings.` Then `n` takes you to
what's left, and one `u` takes the whole fit back. A fit brings an end back to keep the gap, or moves
it later to give the time that a subtitle needs. If that isn't enough, it moves the start earlier, but
only if half a second or less will do, there's room, and the subtitle isn't an anchor. It leaves alone
a subtitle that has no warning or no time on the screen, and two of which one lies wholly within the
other, since that's usually a sign over dialogue.

**If the terminal is closed,** or a signal ends the editor, unsaved edits go to a new file beside the
place to save: `film.rescued.srt` for `film.srt`, or if that's taken `film.rescued-2.srt`, and so on.
If that folder can't be written to, they go in the working folder. The editor prints the name.

## Limits
- An anchor keeps its length, even where that makes an overlap.
- `< i>` is text. `<door slams>` is a tag, so it's saved, but isn't shown or counted. `<<Salut>>` is
  taken to hold a tag too.
- A merge lets a color code run on into the second text.
- A time's digits after the thousandths are ignored.
- In WebVTT, text below an empty line is taken for a comment, and sorting leaves the first comment at
  the top.
- Thai, Lao, Khmer and Burmese split at any letter, so the suggested place may be inside a word.
- A line of no-break spaces is blank, so saving drops one that's below a text.
- A save replaces the file, which breaks a hard link.
- A rescue or `W` makes its new file with the usual permissions, even if the original was private.
- Nothing is rescued after SIGKILL, SIGSTKFLT, or a signal that reports a crash, such as SIGABRT.
- Nothing is rescued if the file's name has no room for `.rescued`.
- A comment or dialogue with `->` between two times is taken for damaged times, while some damaged or
  cut-off times are read as dialogue.
- Undo a mistyped pin before pinning again, since it may have squeezed the earlier subtitles.

## What's proved
These proofs are about the edits, the warnings and the files. That a key makes the right edit, with the
time that you typed, and that the screen shows the result, are only tested. No proof says that the
editor can't crash.

**Times**
- The subtitles are always in order of their starts, and no nudge, split, merge, pin, shift or fit
  takes all of a subtitle's time away.
- A pin starts its subtitle at exactly the time that it's given, keeps its length, and moves no other
  anchor. A nudge, a split, a merge or a fit may move an anchor's end, but never its start.
- A pin stretches the times between it and the neighboring anchor evenly, to the nearest millisecond,
  and moves no time beyond that anchor. On a side with no anchor, the times slide by as much as the
  pin. If the first subtitle would slide to before 0:00, they're squeezed evenly from 0:00 instead.
  An anchor's end isn't stretched. Any other end is held back only to leave its subtitle a millisecond,
  or to stay at 0:00 or later.
- A pin changes no text, except inside tags that are shaped like a time, in a WebVTT subtitle that
  it moves.
- When a pin or a shift moves a subtitle, each word's new time is within it, keeps its share of the
  length to the nearest millisecond, and passes no other word's. One that lay outside, as it may after
  a split or a fit, goes to an edge. Finding and rewriting the word times in the text is only tested.
- A pin that would reach or pass another anchor is refused. Any other is accepted, except perhaps if
  the subtitle starts together with an anchor, ends before it starts or is pinned at 0:00 with another
  before it, or if the times are near their limit.
- A nudge is accepted just when it has room, as NOTES.md describes, and moves one edge by its step.
- A split shares out the time by the two halves' counts of characters, to the nearest millisecond,
  unless that would leave one with none.
- A nudge, a split or a merge leaves every other subtitle as it was. One that's refused changes
  nothing, and nor does a refused pin.
- A shift moves each start and end from the selected subtitle on by exactly the offset, so it keeps
  every length, and the time from each of those starts to the next. It changes no earlier subtitle
  and no anchor, and no text except inside WebVTT's tags that are shaped like a time.
- A shift is refused just when it would move an anchor, take a time outside the film or put the starts
  out of order. Then it changes no subtitle, and nor does a shift of zero.
- Undo and redo bring back exactly the subtitles that you had, after any number of edits.

**Warnings**
- A subtitle has an overlap warning just when it shares some time with another, and a speed warning
  just when its count of characters is over the limit for its time. It's too brief just when it lasts
  less than a least duration that's on, and too close just when a later one starts at its end or less
  than the gap after. The warnings are never out of date.
- Tags such as `<i>`, `{\an8}` and `{y:i}` don't change the count of characters. SubRip's `\N` and
  `<br>` count as a line break, and `\h` as a space. src/seen.stet says just what a tag is. Any other
  styling, such as `{f:Arial}` or a tag that's broken over two lines, is counted as text.
- The count is never more than the letters and spaces that a viewer sees, leaving out separately
  stored accents, invisible marks and line breaks. It's zero just when there's no letter. It's proved
  exact only for ASCII words with single spaces, so for other text, that it isn't too low is only
  tested. Which characters are accents, and what `&eacute;` means, come from the libraries' tables.

**Fitting**
- A fit gives exactly the times that the rules in NOTES.md do, taking each subtitle in turn.
  src/fit_rules.stet states those rules for the proof.
- It never gives any subtitle a kind of warning that it didn't have, and never takes away time that a
  subtitle needs.
- It changes no subtitle that had no warning, no anchor's start, and no text, word time or pin. It
  keeps the selection.
- Repeating a fit straight away changes nothing.

**Words**
- A split's halves show all that the subtitle showed, in order. It drops only spaces and zero-width
  characters at the cut, and adds only a direction mark. Choosing where a word starts is only tested.
- A merge shows all of both texts, with a line break between them, and keeps both comments. If the
  second has an `\an` code, blank lines may go, and each such merge checks that dropping the code
  hides no word.
- Those two rules are about the words that are shown. What becomes of the tags is only tested.
- Once a file is decoded, reading it keeps every line that isn't blank, whole and in order. Telling
  dialogue from numbers, settings, comments and damaged times is only tested.
- Saving writes every such line of each subtitle's text, identifier and comments, and of what's above
  the first subtitle and below the last, whole and in order. In WebVTT it adds only the lines of times.
  What it writes for SubRip's numbers is only tested. Encoding the text and spelling a new time are
  checked at each save, as below.
- A time that you didn't change is saved with the spelling that was noted when the file was opened,
  unless it's a start as short as `1.5` or `1:02`. Noting that spelling is only tested.

**Files**
- Only a save or a rescue writes a file. A save that fails loses no edit, keeps the place to save and
  doesn't end the editor. Quitting asks first just when a time or a text differs from what was last
  opened or saved.
- A rescue writes what a save would, and only to a file that it creates. Its name, and when it's
  made, are only tested.
- A save, even by `W`, replaces no file but the place to save, unless it's told that it may. Telling
  whether two names are the same place, and asking you first, are only tested.

## What's checked on every save and rescue
The new file is read back before it's written. It must give the same format, times and texts, and in
WebVTT the same header, comments, identifiers and settings. That uses the editor's own reader, which
is proved to lose and invent no line. If anything differs, nothing is written, and after a save
the editor stays open. The same check is made at each split and merge, which is refused if it fails.

## What's only tested
- A letter that's stored as several others counts once, as in Korean, Hindi or a joined emoji.
- A split never cuts a letter in two, nor a word in a script that has spaces, nor a word from its
  ruby reading or a speaker's dash. Both halves keep their styles, and the position that `\an` gives.
- Invisible characters beside a SubRip number don't change how the file is read.
- A merge switches off the styles that the first text leaves on, and drops the second's `\an` codes.
- Decoding and encoding UTF-8, UTF-16 and line endings, and reading and spelling a time. Those are
  shared by the save and its check.
- A file that opens can be saved, and the editor doesn't start if the place to save isn't a file or
  has no folder. `W` and `-o` refuse the other format's extension.
- A tidy file that wasn't edited is saved byte for byte, a crash or a failing disk leaves the old
  file or the new one, and another program's changes aren't replaced without asking.
- A closed terminal or a signal rescues unsaved edits, even on a slow disk, and quitting by a key
  doesn't.
- Reading the limits and offsets that you type, and the counts in a fit's or a shift's report.
- A shift takes word times along, and keeps the selection in view.
- A file of 50,000 subtitles, and a subtitle of 20,000 words.
