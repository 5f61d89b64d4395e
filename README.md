# retime

retime is a full-screen terminal editor for the timing of subtitles. It's for translators, whose
subtitles often run longer than the originals and drift away from the speech. It marks those that
overlap or pass too quickly to read, and lets you nudge, stretch, split and merge them. It doesn't
play video, so you note the right times in your own player.

```
0:01      0:02      0:03      0:04      0:05      0:06      0:07      0:08
┴─────────┴─────────┴─────────┴─────────┴─────────┴─────────┴─────────┴─××××────
▏Le phare s'est éteint    ▏»Personne dans le      ▏×- Tu as la clé ? / - Non
                                                                        ▏×ENTRÉE
                          ┗━━━━━━━━━━━━━━━━┛
   ·          »        ×        ×          ·           ·           »           ·
  #  Start         End            c/s    Text
  1  00:00:01.000  00:00:03.200  14.1    Le phare s'est éteint à minuit.
▶ 2  00:00:03.600  00:00:05.400  36.7 »  Personne dans le village ne savait / p…
  3  00:00:06.000  00:00:08.600  12.0 ×  - Tu as la clé ? / - Non, et toi ?
```

An overlap is red (×), a subtitle that's too fast is yellow (»), and one that's both is magenta.
One that's only too brief (!), or too close to a later one (~), is blue.
An anchor has a ◆. The row of dots is a map of the whole film.

## A first session
Build the editor and open the sample file. These options save to a copy, and set a client's usual
limits: each subtitle lasts at least 0.833 s, with at least 0.083 s before the next.

    stet build
    tmp/main samples/lighthouse.srt -o tmp/mine.srt --least 0.833 --gap 0.083

Suppose that the first subtitle is on time, but the last is spoken at 0:21 and not at 0:20.

| Press | What happens | The editor says |
|-|-|-|
| `a`, Enter | The first subtitle is pinned where it is, as an anchor. | `Pinned at 00:00:01.000, which moved 0 other subtitles.` |
| End, `a`, `21`, Enter | The last is pinned at 0:21, and those between stretch. | `Pinned at 00:00:21.000, which moved 6 other subtitles.` |
| `F` | A fit mends the warnings that timing alone can. | `Changed 3 subtitles. 1 left with warnings.` |
| `n`, `s` | You go to the one that's left, and are offered a place to split it. | `Personne dans le village ne savait ┃ pourquoi le gardien était parti.` |
| Enter, `w` | It's split at 0:04.996, and tmp/mine.srt is saved. | `Saved 9 subtitles.` |

Then press `q` to quit. Both halves are still marked, since a split adds no time and leaves no gap.

## Using it
The editor opens only SubRip (.srt) and WebVTT (.vtt) files in UTF-8, or in UTF-16 with a byte-order
mark, and saves in the format and encoding that it opened. Without `-o` it saves over the file.
`--cps` is the reading speed in characters a second, which is 17 by default. `--least` is the least
duration and `--gap` the least gap, in seconds from 0 to 10. Each is 0 by default, which switches its
warning off.

It doesn't convert, so `W` and `-o` refuse a name that ends in the other format's extension, in capitals
or not, unless the opened file's own name does.

| Keys | What they do |
|-|-|
| arrows, `k` `j`, PgUp, PgDn, Home, End | Move between subtitles |
| `g` | Go to a time |
| `n` `N` | Go to the next or previous warning |
| `+` `-` | Zoom |
| `[` `]` | Start earlier or later |
| `,` `.` | End earlier or later |
| `t` | Change how far those move: 0.1 s, 1 s, 1 ms or 10 ms |
| `s` | Split. Choose a word with the arrows, and press Enter |
| `m` | Merge with the next |
| `a` `x` | Pin as an anchor, or unpin |
| `o` | Shift this subtitle and the rest by an offset |
| `c` | Choose the reading speed |
| `D` `G` | Choose the least duration or the least gap |
| `f` `F` | Fit this subtitle, or all of them, to those limits |
| `u` `r` | Undo or redo |
| `w` `W` | Save, or save under another name, where `w` saves from then on |
| `q` `?` | Quit, or list the keys |

**To mend drift,** select an early subtitle, press `a`, and type the time at which your player says
that it's spoken, such as `1.5` or `1:02:03.4`. Enter alone pins it where it is. Then pin a late one.
Everything between two anchors stretches evenly, and what's before the first or after the last
slides along with it. So to mend a wrong frame rate, pin the very first subtitle and the very last.
WebVTT's times for single words, such as `<00:00:02.000>`, stretch and slide with their subtitle.

**If a scene was cut or a break added,** select the first subtitle that's off, press `o`, and type the
amount, such as `2.5` for later or `-1:30` for earlier. That subtitle and all those after it move by
that much, with their word times. A shift is refused if it would take a time outside the film, put the
subtitles out of order or move an anchor, so first unpin any anchors from there on, with `x`.

**When you split dialogue,** a dash (`-`, `–` or `—`) that begins a line stays with the next word on
that line, and so does any later dash between spaces on such a line. That's so in any script, and tags
make no difference. `- Ready? - Absolutely.` splits only into `- Ready?` and `- Absolutely.`

**To meet a client's rules,** set their limits and press `F`. One `u` takes the whole fit back. A fit
brings an end back to keep the gap, or moves it later to give the time that a subtitle needs. If that
isn't enough, it may move the start up to half a second earlier. It leaves a sign over dialogue alone.
NOTES.md has the exact rules.

**If the terminal is closed,** or a signal ends the editor, unsaved edits go to a new file beside the
place to save: `film.rescued.srt` for `film.srt`, or if that's taken `film.rescued-2.srt`, and so on.
If that folder can't be written to, they go in the working folder. The editor waits for a slow disk or
a frozen terminal, and prints the name or the failure. Quitting by a key rescues nothing.

## Limits
- An anchor keeps its length, even where that makes an overlap.
- `< i>` is text. `<door slams>` is a tag, so it's saved, but isn't shown or counted. `<<Salut>>` is
  taken to hold a tag too.
- A merge lets a color code run on into the second text.
- A time's digits after the thousandths are ignored.
- In WebVTT, text below an empty line is taken for a comment, and sorting leaves the first comment at
  the top.
- Thai, Lao, Khmer and Burmese split at any letter, so the suggested place may be inside a word.
- A line of no-break spaces is blank, so saving drops one that's below a text.
- A save replaces the file, which breaks a hard link.
- A rescue or `W` makes its new file with the usual permissions, even if the original was private.
- Nothing is rescued after SIGKILL, SIGSTKFLT, or a signal that reports a crash, such as SIGABRT.
- Nothing is rescued if the file's name has no room for `.rescued`.
- A comment or dialogue with `->` between two times is taken for damaged times, while some damaged or
  cut-off times are read as dialogue.
- Undo a mistyped pin before pinning again, since it may have squeezed the earlier subtitles.

## What's proved
The compiler proves these rules for every input. They're about the edits, the warnings and the files,
and none says that the editor can't crash. `stet prove --list-claims` prints them in full.

**Times**
- The subtitles stay in order of their starts, and no edit takes all of a subtitle's time away.
- A pin starts its subtitle at exactly the given time, keeps its length and moves no other anchor. It's
  refused if it would reach or pass one. No other edit moves an anchor's start.
- A pin stretches the starts between anchors evenly, to the nearest millisecond. On a side with no
  anchor they slide, or are squeezed evenly if the first would slide to before 0:00.
- A nudge moves one edge by its step. A shift moves the selected subtitle and the rest by exactly its
  offset, and no earlier one.
- A split shares out the time by the halves' counts of characters, and leaves each some.
- A fit gives exactly the times that NOTES.md describes. It gives no subtitle a new kind of warning,
  takes away no time that one needs, and keeps the selection. Repeating it changes nothing.
- Undo and redo bring back exactly the subtitles that you had.

**Warnings**
- The warnings are never out of date. A subtitle overlaps just when it shares time with another, and is
  too fast just when its count of characters is over the limit for its time.
- It's too brief just when it lasts less than a least duration that's on, and too close just when a
  later one starts at its end or less than the gap after.
- Tags don't change the count. Styling that the editor doesn't know as a tag, such as `{f:Arial}` or a
  tag broken over two lines, counts as text.
- The count is never more than the letters and spaces that a viewer sees, leaving out separately stored
  accents, invisible marks and line breaks. Which characters are accents, and what `&eacute;` means,
  come from the libraries' tables.

**Words and files**
- A split or a merge keeps all the text that's shown, in order, apart from blank space. A merge puts
  its texts on separate lines.
- A pin or a shift changes no text except inside WebVTT's tags that are shaped like a time.
- Once a file is decoded, reading it keeps every line that isn't blank, whole and in order. Saving
  writes every such line of its texts, identifiers, comments and header.
- A time that you didn't change is saved with the spelling that was noted when the file was opened,
  unless it's a start as short as `1.5` or `1:02`.
- Only a save or a rescue writes a file. A rescue writes only a new one, and a save replaces none but
  the place to save unless it's told that it may.
- A save that fails loses no edit. Quitting asks first just when a time or a text is unsaved.

## What's checked as you work
Each save or rescue reads its file back with the editor's own reader before writing it, and writes
nothing if the times, texts, comments, identifiers or settings would differ. A split or a merge is
refused if it fails the same check. A merge also checks that dropping an `\an` code hides no word.

## What's only tested
- Each key makes the right edit with what you typed, and the screen shows the result.
- The count of characters isn't too low, which is proved only for plain ASCII words. A letter that's
  stored as several others counts once, as in Korean, Hindi or a joined emoji.
- A split goes between words, and parts none from its ruby reading or a speaker's dash. Splits and
  merges keep styles and positions, within the limits above.
- Word times are found and rewritten when their subtitle moves. Only their arithmetic is proved.
- Files are decoded and encoded correctly, and so are their times and SubRip's numbers. Each time's
  spelling is noted as it stood. Dialogue is told from numbers, settings, comments and damaged times.
- A file that opens can be saved, and a tidy one that wasn't edited is saved byte for byte. A crash or a
  failing disk leaves the old file or the new one.
- The editor tells whether two names are the same file, and asks before a save replaces another file
  or another program's changes.
- It doesn't start if the place to save isn't a file or has no folder, and refuses the other format's
  extension.
- A closed terminal or a signal rescues unsaved edits, under the names given above.
- The editor handles a file of 50,000 subtitles, and a subtitle of 20,000 words.

To run every check, use `stet prove --thorough` and then `stet test --thorough --scripts`.
