# Reviews

## 2027-01-06, at 3cb4b85

One small bug, in saving. I found no wrong chart, suggestion, picture or sound length, and no panic.

### Bugs
1. **A linked output isn't saved if the folder's name ends in `/.`** (minor, and nothing is lost).

       mkdir m && ln -s card.svg m/score.svg
       echo 'in: hi' | tmp/main play - -o m/.

   - Right answer: exit 0, with m/duet.wav and the picture in m/card.svg. NOTES.md says that an
     output that's a link is saved where it leads, if that's in the folder. `-o m`, `-o m/` and
     `-o m/./` all do so, and `-o m/.` works when there's no link.
   - What it did: saved nothing, and exited with 3 after
     `glass: "m/score.svg": the path or the operation is invalid`.

### For the owner to decide
README.md or NOTES.md allows each of these. Each loses something, with exit code 0 and no warning.
- **A piped script can be overwritten.** `cat p/score.svg | tmp/main play - -o p` replaced the script
  with the picture. A script that was moved to score.svg while its run waited for the folder's lock
  was replaced too.
- **A link can overwrite any other file in the folder.** With score.svg linked to other.glass, a
  script that wasn't being played, other.glass became the picture.
- **An unusual line break hides a spoken line.** `printf '# note\fin: mud\nout: suds\n'` plays with
  nothing for the inside cleaner, since `in: mud` is part of the comment. A vertical tab, U+0085 and
  U+2028 do the same, and so does U+2028 after a title. Some editors show those as line breaks.

### What I tried
- 2,500 random scripts and word lists, against a model with its own alphabet that plays every try.
  They had all the marks, ties, repeated entries, tempos, byte order marks and each line ending. The
  suggestions in both orders, `--take`, and `play`'s totals for what was taken all matched.
- Every tempo from 40 to 300, for the WAV's length and the heading, and 17 odd or bad ones. The three
  exchanges save the same bytes as the build before tempos, with and without `tempo: 140`.
- All 26 poses, by eye in a browser. Titles with markup, control characters and emoji stay valid XML.
  I didn't listen to the sound, or measure its pitches.
- A script cut short at every byte, a script given twice, a script as a word list, and `reply` piped
  into itself and into `play`.
- Outputs that are links, hard links to the script, pipes or folders; many spellings of the folder;
  three saves at once; a killed save and the next one; and a write that fails partway.
- Large inputs. A chart of two million letters took 0.6 s, a reply to a million-beat hold 1.4 s,
  400,000 words against 200 letters 4.6 s, and saving a 20-minute duet 21 s. Every mirror pair, held
  at tempo 40, saved without clipping.

## 2027-01-07, at 457fd93

A second look at the same code, where the last review didn't go. Three small bugs, none of which
loses data or gives a wrong answer. The last review's findings are still open.

### Bugs
1. **A script that's reached through a link in the output folder is refused**, if the link leads out
   of that folder.

       mkdir lib work && echo 'in: hi' > lib/a.glass && cd work && ln -s ../lib scripts
       ../tmp/main play scripts/a.glass -o .

   - Right answer: exit 0, with duet.wav and score.svg in work/. The script is readable, and the same
     command works with no `-o`, or with `-o out`. NOTES.md only restricts links that are outputs.
   - What it did: saved nothing, and exited with 2 after `glass: "scripts/a.glass": access is denied`
     and a line that tells the user to edit package.stet. A link to the script itself does the same.
2. **`reply` takes minutes on a long line if the replier is still signalling their own.** It takes a
   large word list and a line of several hundred letters, so few users will meet it.

       python3 -c "print('in: /' + 'you missed a bit ' * 80 + '\nout: ' + 'nice ladder ' * 100)" > busy.glass
       python3 -c "for n in range(100000): print('%05d' % n)" | tr 0-9 etaoinshrd > words.txt
       tmp/main reply busy.glass --words words.txt

   - Right answer: `No reply chimes.` in a few seconds. The same script without its `/` takes 3.4 s,
     and has more to try, since here every cue makes the reply land at the same moment.
   - What it did: gave that answer after 164 s on four cores. The time grows with the square of the
     lines' length. With 100,000 random words, two lines of 200 letters took 5 s, and two of 500 took
     31 s. With the built-in list, two of 10,000 took 48 s, against 0.1 s without the `/`.
3. **A four-digit tally runs into the point banner** (cosmetic).

       python3 -c "print('in: /%s\nout: %s\n' % ('u' * 600, 'u' * 600))" | tmp/main play - -o long

   - Right answer: in the last panels, `OUTSIDE +2` and the tally stand apart, as they do earlier.
   - What it did: drew the tally's first digits on the banner, where they touch the `+2` and read as
     one number.

### What I tried
- **The sound, measured.** All eight notes from both sides are within 3 cents at a beat's length, and
  within about 12 when hurried at tempo 300. Seven spots' chimes are two octaves up, and a ten-minute
  hold keeps its pitch and level. Hurried letters begin and end in silence at five tempos.
- **Whole cards, by eye in a browser:** the key, the dialogue and its panel numbers, the arrows, dead
  heats, long words, and the end of a card of 2,351 panels. Titles that are empty, right-to-left or
  300 characters long, or that have NUL, U+FFFE or `]]>`, stay valid XML.
- **`mirror` and the options.** The mirror pairs match README.md. Empty, huge, repeated and missing
  values are handled. `mirror` refuses punctuation, as in `it's`, which an owner could fairly want.
- **Names and streams.** Scripts and folders named with newlines, quotes or bytes that aren't UTF-8.
  Scripts from a terminal, a socket, a named pipe, `<(…)` and a deleted file. Closed and full outputs.
  `-o new/../out` is refused with "access is denied" if new/ doesn't exist, which I didn't count.
- **Saving.** Linked folders, chains of links, a hard-linked copy of the last take, a lock held for
  12 seconds, and six saves in a row stopped by signals. The next save cleared what they left.
