# Reviews

## 2027-01-06, at 3cb4b85

One small bug, in saving. I found no wrong chart, suggestion, picture or sound length, and no panic.

### Bugs
1. **A linked output isn't saved if the folder's name ends in `/.`** (minor, and nothing is lost).

       mkdir m && ln -s card.svg m/score.svg
       echo 'in: hi' | tmp/main play - -o m/.

   - Right answer: exit 0, with m/duet.wav and the picture in m/card.svg. NOTES.md says that an
     output that's a link is saved where it leads, if that's in the folder. `-o m`, `-o m/` and
     `-o m/./` all do so, and `-o m/.` works when there's no link.
   - What it did: saved nothing, and exited with 3 after
     `glass: "m/score.svg": the path or the operation is invalid`.

### For the owner to decide
README.md or NOTES.md allows each of these. Each loses something, with exit code 0 and no warning.
- **A piped script can be overwritten.** `cat p/score.svg | tmp/main play - -o p` replaced the script
  with the picture. A script that was moved to score.svg while its run waited for the folder's lock
  was replaced too.
- **A link can overwrite any other file in the folder.** With score.svg linked to other.glass, a
  script that wasn't being played, other.glass became the picture.
- **An unusual line break hides a spoken line.** `printf '# note\fin: mud\nout: suds\n'` plays with
  nothing for the inside cleaner, since `in: mud` is part of the comment. A vertical tab, U+0085 and
  U+2028 do the same, and so does U+2028 after a title. Some editors show those as line breaks.

### What I tried
- 2,500 random scripts and word lists, against a model with its own alphabet that plays every try.
  They had all the marks, ties, repeated entries, tempos, byte order marks and each line ending. The
  suggestions in both orders, `--take`, and `play`'s totals for what was taken all matched.
- Every tempo from 40 to 300, for the WAV's length and the heading, and 17 odd or bad ones. The three
  exchanges save the same bytes as the build before tempos, with and without `tempo: 140`.
- All 26 poses, by eye in a browser. Titles with markup, control characters and emoji stay valid XML.
  I didn't listen to the sound, or measure its pitches.
- A script cut short at every byte, a script given twice, a script as a word list, and `reply` piped
  into itself and into `play`.
- Outputs that are links, hard links to the script, pipes or folders; many spellings of the folder;
  three saves at once; a killed save and the next one; and a write that fails partway.
- Large inputs. A chart of two million letters took 0.6 s, a reply to a million-beat hold 1.4 s,
  400,000 words against 200 letters 4.6 s, and saving a 20-minute duet 21 s. Every mirror pair, held
  at tempo 40, saved without clipping.
