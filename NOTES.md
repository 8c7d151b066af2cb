# Notes

## Open questions about the spec
None.

## Rules that must always hold
1. Anyone who knows semaphore can read each figure, seen from its front, and gets the letters that
   were written, in order.
2. A note belongs to a spot on the glass, and the cleaners face each other, so one's right is the
   other's left. Every letter is a chord of two different notes.
3. The chime rings when two blades share a spot, and at no other time.
4. Whoever arrived second takes the point, and no meeting is counted twice.
5. Picture and sound agree beat for beat: what a panel shows is what's heard while it lasts.
6. The figures only ever get pinker.
7. A panel's number, beats, banner and tally stand apart, whole and readable, in any duet that can
   be saved.
8. A script with a mistake is refused with its place, and no file is touched. In any other script,
   every line that's written for a cleaner is signalled.
9. A `/` never changes the letters, lengths or pauses of its own line.
10. A script's tempo never changes its chart, or what `reply` suggests for it.
11. The script that you name, or redirect with `<`, is never overwritten. Saving changes no file
    outside the output folder, and `reply` changes none at all.
12. If a run that saves exits with 0, duet.wav holds the sound and score.svg the picture. However a
    run ends, it never leaves one script's duet beside another's score.
13. `play` accepts every suggestion, and scores it exactly as `reply` said.
14. No chiming try that's left out ranks above one that's shown, unless a better one with its letters
    is shown.

## Other rules

### Scripts
- A script is UTF-8. It may mix its line endings, and each counts once in a mistake's line number.
- Letters are A to Z in either case. Digits, accents and symbols are refused, since skipping them
  would change the word. The punctuation that's allowed is `. , ; : ! ? ' " - ‘ ’ “ ” – — …`.
- A line has at most one `/`, and the partner's line has to come next, unless it's the last spoken
  line of a script that's given to `reply`. Brackets don't nest, and close on their own line. A held
  pause needs a letter after it.
- Punctuation and brackets between a `/` and the letter or `~` that it cues make no difference. A
  `~` in a pause is never a cue.
- A tempo may have leading zeros, so `tempo: 070` is 70, and the card says 70.
- A bad tempo's place is its first character after any spaces and tabs, or the end of the line if
  there's none. A second `tempo:` line is refused at column 1, whatever it says.

### The sound
- Blades don't meet in passing or at rest. Both lift off the glass after each letter and land afresh
  for the next, even one that keeps its direction.
- When a letter is its own mirror image, only its tone and its place in the stereo picture say whose
  it is.
- A chime is two octaves above its spot's note, and is damped as the blades part.
- Each half beat begins at its exact time, rounded down to a whole sample, so no tempo drifts.
- The tempo sets how long a note lasts. Its scoop, judder and fades, and a chime's decay, take the
  same time at any tempo.

### The card
- A double letter has the same poses as a held one. Only the caption, the chart and the sound tell
  them apart.
- A caption has at most 11 characters of its word, and fewer if they wouldn't fit in the cleaner's
  half. Dots show where it's cut. It's measured for Helvetica or Arial, which the card asks for.
- A banner only moves if the beats or the tally would overlap it, so a six-digit tally such as
  `996 : 998` stays about a pixel from it. One that moves is narrower, and halfway between them. If
  that's not enough, the tally's type shrinks, and then all three's, but never below 11 pixels.
- The blush grows with time, and faster at each chime. The last panel is always fully pink.

### Saving
- A duet longer than a WAV file can hold, about 6 hours and 45 minutes, has a chart but isn't saved.
  That's its length at its own tempo, so a slower duet has room for fewer beats.
- The old pair stays until both new files have been written. Then the old score is removed, the duet
  is replaced, and the new score is put beside it. So a run that fails or is stopped may leave a
  duet with no score, but never part of a file. One that's stopped may also leave hidden files that
  end in `.saving~`, which the next save there removes.
- Runs that save in the same folder take turns, and the last one leaves both files. A run waits for
  as long as it takes, and says so after 10 seconds.
- A script may be reached through any link, even one that leads out of the output folder.
- An output that's a link is saved where it leads, which has to be in the folder. If duet.wav and
  score.svg lead to one file, even a missing one, the run is refused with exit code 3.
- A script that comes through a pipe isn't protected, since a pipe doesn't say where it came from.
  So `cat take/score.svg | tmp/main play - -o take` does replace it.

### Replies and output
- A word list's entry that isn't UTF-8 is skipped like any other that a script would refuse. A `#`
  only begins a comment at the start of a line, so `suds # nice` is skipped too.
- `--take` keeps blank lines, and the spaces around a line. It drops a byte order mark, which belongs
  to no line.
- If the reader of the output goes away, as `head` does, any command ends quietly with 141.
