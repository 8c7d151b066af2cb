# Both Sides of the Glass

Two window cleaners flirt in semaphore through one pane, with a squeegee in each hand. You write
their lines in a script, and this program turns them into a duet that you can hear and a safety card
that shows each pose. A squeegee is called a *blade* here. A chime rings wherever two blades meet
through the glass, and whoever got there second takes the point.

## Making a duet

In the project's folder, build the program, and then play one of the included scripts:

    stet build
    tmp/main play exchanges/mud-and-suds.glass -o out/mud

That saves the duet as out/mud/duet.wav, and the card as out/mud/score.svg, which a web browser can
open. The build makes `tmp/main`, which calls itself `glass` in its help and its messages.

`play` also prints a chart, with a column for each half beat. Leave out `-o` to try some lines
without saving anything, and use `-` to read the script from standard input:

    $ printf 'in: /um\nout: us\n' | tmp/main play -
    beat     1
    inside   U-M-
    outside   U-S-
    chimes    2 2
    point     o o

    4 chimes. Inside 0, outside 4. Outside wins.

The exit code is 1 for a script, a word list or a `--take` that's refused, 2 for a wrong option or a
file that can't be read, and 3 if the output can't be written.

## Writing a script

Each spoken line begins with `in:` for the cleaner who's inside, or `out:` for the one outside. A
script may also have a title, a tempo and comments:

    title: Mud and Suds
    tempo: 70
    # A comment
    in:  (Missed a) bit~. /Mud~.
    out: Suds~!

`tempo:` is in beats a minute. It's a whole number from 40 to 300, in digits alone, and is 140 if you
leave it out. A script may have one, on any line, and it sets the tempo of the whole duet. duet.wav
goes at that speed with its usual pitches, and the card's heading gives it. The chart counts beats,
so it stays the same, and so do `reply`'s suggestions.

A line ends in LF, CR LF or CR. A form feed, a vertical tab, U+0085, U+2028 and U+2029 don't end one,
though some editors show them as line breaks. So that no line can hide behind one, any of these five
after a comment's `#` or a title's colon is a mistake, even at the line's end.

A letter takes one beat, and so does the gap between words. Punctuation is shown and takes no time.
Spell out any number that a cleaner says. A reply comes in half a beat behind the partner's last
letter, unless a `/` says otherwise. A cleaner always rests at least a beat between their own lines,
even if that makes them late for a cue.

| Mark | Meaning |
|-|-|
| `(quite cute)` | Hurry. Everything inside takes half as long. |
| `you~~` | Hold the letter, for one more beat each. |
| `~yes`, `oh ~no` | Hold the pause before a word. `(~)` is half a beat. |
| `oh /mud` | The partner cuts in here, half a beat behind the M. |
| `you~~/~~` | The partner cuts in during the hold, half a beat behind the third `~`. The U isn't broken. |
| `bye /` | The partner waits until the line is over. |

## The game

The eight spots on the glass have these notes, seen from outside:

        A5
     D5    G5
    A4      C5
     E4    G4
        C4

One cleaner's right is the other's left, so repeating your partner mostly misses. To meet both
blades, answer with the mirror image: **A G, B F, C E, H Z, I X, J P, K V, M S, O W** or **Q Y**.
**D, N, R** and **U** mirror themselves, and nothing mirrors L or T. Many other pairs meet with one
blade, and `tmp/main mirror smudge` lists the letters that meet each letter of a word.

In the chart, `i` and `o` say who scored, and `=` is a dead heat, in which both landed at once. That
chimes and scores nothing.

Hurrying is a way to dodge. Unless it's held, a hurried letter has lifted before a reply that it cues
can land. So `suds` meets `/mud` for six chimes, but `(suds)` misses `/(mud)` altogether. Holding a
letter leaves you open, and a `/` in the hold says when your partner may strike:

    $ printf 'in: you~~/~~\nout: (cute)\n' | tmp/main play -
    beat     1       5
    inside   Y-O-U---------
    outside             CUTE
    chimes              121
    point               ooo

    4 chimes. Inside 0, outside 4. Outside wins.

Three exchanges are included:
- [Mud and Suds](exchanges/mud-and-suds.glass) is a rally of mirror words, which ends in a draw.
- [Hold Still](exchanges/hold-still.glass) has long holds, peppered by hurried replies.
- [Cold Shoulder](exchanges/cold-shoulder.glass) has no chime until somebody offers tea.

On the card, a new panel begins whenever someone moves. Each cleaner is drawn from the front, the
inside one on the left, which is also where you hear them.

## Finding a reply

    tmp/main reply SCRIPT [--words FILE] [--top N] [--take N] [--mirrors]

`reply` suggests what the other cleaner could say to the script's last spoken line, and where to cut
in. It prints the best 10, or `--top N`, or else `No reply chimes.`

    $ echo 'in: Hello.' | tmp/main reply - --top 2
    # 1. Wins 5, gives 0, chimes 7, mirrors 2.
    in: /Hello.
    out: (back to work)

    # 2. Wins 5, gives 0, chimes 6, mirrors 1.
    in: H/ello.
    out: (crystal clear)

The numbers are what the reply adds to the duet: the points that it wins, those that it gives the
partner, its chimes, and its mirrors, which are the `2`s in the chart.

`--take N` prints the whole script with suggestion N in it instead. Pipe that into `play -`, or into
`reply -` for a rally:

    $ echo 'in: Hello.' | tmp/main reply - --take 1 | tmp/main reply - --take 1 |
        tmp/main reply - --take 1 | tee rally.glass
    in: /Hello.
    out: (/back to work)
    in: /vinegar
    out: (nice ladder)
    $ tmp/main play rally.glass
    beat     1       5       9       13
    inside   H-E-L-L-O-  V-I-N-E-G-A-R-
    outside   BACK TO WORK  NICE LADDER
    chimes     12  11 2  2  11 1 1211 2
    point      =o  =o o  =  o= = =o=o o

    19 chimes. Inside 0, outside 11. Outside wins.

That rally ends there, since the last reply is over before the inside cleaner has had a beat's rest.

- **The words** come from [a built-in list](src/sweet_talk.txt), or from `--words FILE`, which has a
  word or phrase on each line. Spaces around one, blank lines and `#` comments are ignored. An entry
  that has a `/`, or that a script would refuse, is skipped, and so is a comment with an unusual line
  break after its `#`. Standard error says how many were. A list with no usable entry is refused.
  Either file may be `-`, but giving it for both is a wrong option.
- **The tries.** Each entry is tried as written and, if it has no brackets, hurried as a whole. It
  cuts in before each letter of the last line, and each `~` that holds one. If you put a `/` in that
  line, that's the only cue. A try with no chime is dropped.
- **The order** is by wins minus gives, then mirrors, then chimes. `--mirrors` swaps the first two.
  Ties go to the fewest letters, the earliest entry, as written before hurried, and the earliest
  `/`. Of the tries that spell the same letters, only the best is kept.

## What's proved, and what's tested

`stet prove` checks the proofs, and `stet test --scripts` runs the tests. The proofs hold for every
input, but say nothing of a run that panics or runs out of memory.

These are proved:
- **Scripts.** Once it's split into lines, a script is accepted just when it keeps the rules in
  src/meaning.stet. It then has the speakers, letters, lengths, pauses, cues and tempo as written.
- **Timing.** Each cleaner signals their own letters, in order, as marked and on cue, allowing for
  the rest between lines. No tempo moves a letter to another beat, and the WAV header counts the
  right number of samples.
- **Points.** Each letter has its own pose, and a blade lands where its arm points. The panels cover
  the duet with just the letters that are on the glass, and each meeting of two blades counts once,
  for the later one or as a dead heat. The running tally is right, and the blush never falls.
- **Saving.** Nothing is changed unless the script was accepted. A file is only replaced or removed
  after the folder has been locked, and the system has said that it isn't the script. That doesn't
  cover a script from a pipe, or one that another program moves meanwhile.
- **Replies.** `reply` changes no file. Given the places for a `/` and the letters' times, it counts
  a try as `play` would, picks the best place, and lists the best try of each spelling by rank.

Everything else is only tested, including that the command passes each step's result to the next.
These are the main parts:
- **The text.** Tests cover decoding a file and splitting it into lines, the allowed punctuation,
  each mistake's message and place, the chart and `mirror`.
- **The picture and the sound.** Tests check that the alphabet is real semaphore, read the drawn
  cards back, and compare the samples with a model. test/agree.py checks that the saved files agree
  in every half beat.
- **The rest of `reply`.** Finding the places, the times and a try's rank is compared with a model
  that plays every try. So it's tested, and not proved, that `play` scores each suggestion the same
  and that no better one is missed. test/reply.py checks its speed.
- **The saved files.** Tests with crashes, failing disks, links and two runs at once check that each
  file is whole or absent, and that a score is only ever beside its own duet.

As the program runs, it checks every sample for clipping, and the limits in package.stet refuse any
write outside the output folder. The tests of whole commands are in src/scenes/ and test/, and
NOTES.md has the rules that this page leaves out.
