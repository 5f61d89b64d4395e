# retime

A full-screen terminal editor for the timing of subtitles. Nudge, split, merge and stretch them
along a zoomable timeline that marks overlaps, and lines that pass too quickly to read.

```
0:01      0:02      0:03      0:04      0:05      0:06      0:07      0:08
┴─────────┴─────────┴─────────┴─────────┴─────────┴─────────┴─────────┴─××××────
▏Le phare s'est éteint    ▏»Personne dans le      ▏×- Tu as la clé ? / - Non
                                                                        ▏×ENTRÉE
                          ┗━━━━━━━━━━━━━━━━┛
   ·          »        ×        ×          ·           ·           »           ·
  #  Start         End            c/s    Text
  1  00:00:01.000  00:00:03.200  14.1    Le phare s'est éteint à minuit.
▶ 2  00:00:03.600  00:00:05.400  36.7 »  Personne dans le village ne savait / p…
  3  00:00:06.000  00:00:08.600  12.0 ×  - Tu as la clé ? / - Non, et toi ?
```

An overlap is red (×), a subtitle that's too fast is yellow (»), and one that's both is magenta.
An anchor has a ◆. The row of dots is a map of the whole film.

## Running it

    stet build
    tmp/main samples/lighthouse.srt -o tmp/mine.srt --cps 15

It opens SubRip (.srt) and WebVTT (.vtt) files in UTF-8, or in UTF-16 with a byte-order mark, and
saves in the format and encoding that it opened. Without `-o` it saves over the file. `--cps` is the
reading speed in characters a second, which is 17 by default.

| Keys | What they do |
|-|-|
| arrows, `k` `j`, PgUp, PgDn, Home, End | Move between subtitles |
| `g` | Go to a time |
| `n` `N` | Go to the next or previous warning |
| `+` `-` | Zoom |
| `[` `]` | Start earlier or later |
| `,` `.` | End earlier or later |
| `t` | Change how far those move: 0.1 s, 1 s, 1 ms or 10 ms |
| `s` | Split. Choose a word with the arrows, and press Enter |
| `m` | Merge with the next |
| `a` `x` | Pin as an anchor, or unpin |
| `c` | Choose the reading speed |
| `u` `r` | Undo or redo |
| `w` `q` `?` | Save, quit, or list the keys |

**To mend drift,** select an early subtitle, press `a`, and type the time at which your player says
that it's spoken, such as `1.5` or `1:02:03.4`. Enter alone pins it where it is. Then pin a late one.
Everything between two anchors stretches evenly, and what's before the first or after the last
slides along with it.

## What's proved
- The subtitles are always in order of their starts, and no nudge, split, merge or pin takes all of
  a subtitle's time away.
- A pinned subtitle starts at exactly the time that it's given, and no later pin of another moves
  either of its edges. No nudge, split or merge moves an anchor's start.
- A pin puts each start between it and the neighboring anchors in proportion, to the nearest
  millisecond. It changes no text, and moves nothing that's wholly beyond another anchor.
- A nudge, a split or a merge leaves every other subtitle as it was. One that's refused changes
  nothing, and nor does a refused pin.
- A subtitle has an overlap warning just when it shares some time with another, and a speed warning
  just when its count of characters is over the limit for its time. The warnings are never out of
  date. Counting the characters is only tested.

## What's checked on every save
The new file is read back before it's written, and must give the same times and texts. That uses the
editor's own reader.

## What's only tested
- Tags, separately stored accents and invisible marks don't add to the count of characters.
- Dividing and joining a text keeps every word.
- Reading a file loses no word, a tidy file that wasn't edited is saved byte for byte, and a crash
  or a failing disk leaves the old file or the new one.
- Undo and redo, over a whole session.
- Reading a typed time, the keys and the screen, and a file of 50,000 subtitles.
