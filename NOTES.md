# Notes

## Open questions
- **What happens outside the anchors?** SPEC.md only says that everything between them stretches.
  Subtitles before the first anchor or after the last one slide along with it, since they couldn't
  otherwise stay in order. So one pin fixes a constant delay. To protect a part that's already
  right, pin its two ends where they are.
- **Does a pin hold the whole subtitle, or only its start?** The whole subtitle: an anchor keeps its
  length. So a squeeze can bring the next subtitle under an anchor's end, which shows as an overlap.

## Rules that must always hold
1. An anchor stays exactly where I pinned it.
2. My subtitles stay in order, and no edit leaves one with no time on the screen.
3. A subtitle is marked as too fast only by the characters that a viewer sees.
4. Every overlap is marked, and nothing else is marked as one.
5. Splitting, merging and saving never lose or change a word, in any script.
6. A time that I didn't change is saved just as it was.
7. Undo brings back exactly what I had.
