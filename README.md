# Both Sides of the Glass

Two window cleaners flirt in semaphore through one pane, with a squeegee in each hand. You write
their lines. This command turns them into a WAV duet and an SVG safety card, with a chime wherever
two blades meet. Whoever got there second takes the point.

    stet build                                                  # builds tmp/main
    tmp/main play exchanges/mud-and-suds.glass -o out/mud       # saves duet.wav and score.svg there
    tmp/main mirror smudge                                      # lists the letters that meet these
    tmp/main reply exchanges/cold-shoulder.glass                # suggests what to say next

`play` always prints a chart, with a column for each half beat. Leave out `-o` to try a reply
quickly, and use `-` for standard input:

    $ printf 'in: /um\nout: us\n' | tmp/main play -
    beat     1
    inside   U-M-
    outside   U-S-
    chimes    2 2
    point     o o

    4 chimes. Inside 0, outside 4. Outside wins.

The exit code is 1 for a script, a word list or a `--take` that's refused, 2 for a wrong option or a
file that can't be read, and 3 if the output can't be written.

## Writing a script

    title: Mud and Suds
    tempo: 70
    # A comment
    in:  (Missed a) bit~. /Mud~.
    out: Suds~!

`tempo:` is in beats a minute. It's a whole number from 40 to 300, in digits alone, and is 140 if you
leave it out. A script may have one, on any line, and it sets the tempo of the whole duet. duet.wav
goes at that speed with its usual pitches, and the card's heading gives it. The chart counts beats,
so it stays the same, and so do `reply`'s suggestions.

A line ends in LF, CR LF or CR. A form feed, a vertical tab, U+0085, U+2028 and U+2029 don't end one,
though some editors show them as line breaks. So that no line can hide behind one, any of these five
after a comment's `#` or a title's colon is a mistake, even at the line's end.

A letter takes one beat, and so does the gap between words. Punctuation is shown and takes no time.
Spell out any number that a cleaner says. A reply comes in half a beat behind the partner's last
letter, unless a `/` says otherwise. A cleaner always rests at least a beat between their own lines,
even if that makes them late for a cue.

| Mark | Meaning |
|-|-|
| `(quite cute)` | Hurry. Everything inside takes half as long. |
| `you~~` | Hold the letter, for one more beat each. |
| `~yes`, `oh ~no` | Hold the pause before a word. `(~)` is half a beat. |
| `oh /mud` | The partner cuts in here, half a beat behind the M. |
| `you~~/~~` | The partner cuts in during the hold, half a beat behind the third `~`. The U isn't broken. |
| `bye /` | The partner waits until the line is over. |

## The game

The eight spots on the glass have these notes, seen from outside:

        A5
     D5    G5
    A4      C5
     E4    G4
        C4

One cleaner's right is the other's left, so repeating your partner mostly misses. To meet both
blades, answer with the mirror image: **A G, B F, C E, H Z, I X, J P, K V, M S, O W** or **Q Y**.
**D, N, R** and **U** mirror themselves, and nothing mirrors L or T. Many other pairs meet with one
blade. In the chart, `i` and `o` say who scored, and `=` is a dead heat, in which both landed at
once. That chimes and scores nothing.

Hurrying is a way to dodge. Unless it's held, a hurried letter has lifted before a reply that it cues
can land. So `suds` meets `/mud` for six chimes, but `(suds)` misses `/(mud)` altogether. Holding a
letter leaves you open, and a `/` in the hold says when your partner may strike:

    $ printf 'in: you~~/~~\nout: (cute)\n' | tmp/main play -
    beat     1       5
    inside   Y-O-U---------
    outside             CUTE
    chimes              121
    point               ooo

    4 chimes. Inside 0, outside 4. Outside wins.

Three exchanges are included:
- [Mud and Suds](exchanges/mud-and-suds.glass) is a rally of mirror words, which ends in a draw.
- [Hold Still](exchanges/hold-still.glass) has long holds, peppered by hurried replies.
- [Cold Shoulder](exchanges/cold-shoulder.glass) has no chime until somebody offers tea.

On the card, a new panel begins whenever someone moves. Each cleaner is drawn from the front, the
inside one on the left, which is also where you hear them.

## Finding a reply

    reply SCRIPT [--words FILE] [--top N] [--take N] [--mirrors]

`reply` suggests what the other cleaner could say to the script's last spoken line, and where to cut
in. It prints the best 10, or `--top N`, or else `No reply chimes.`

    $ echo 'in: Hello.' | tmp/main reply - --top 2
    # 1. Wins 5, gives 0, chimes 7, mirrors 2.
    in: /Hello.
    out: (back to work)

    # 2. Wins 5, gives 0, chimes 6, mirrors 1.
    in: H/ello.
    out: (crystal clear)

The numbers are what the reply adds to the duet: the points that it wins, those that it gives the
partner, its chimes, and its mirrors, which are the `2`s in the chart.

`--take N` prints the whole script with suggestion N in it instead. Pipe that into `play -`, or into
`reply -` for a rally:

    $ echo 'in: Hello.' | tmp/main reply - --take 1 | tmp/main reply - --take 1 |
        tmp/main reply - --take 1 | tee rally.glass
    in: /Hello.
    out: (/back to work)
    in: /vinegar
    out: (nice ladder)
    $ tmp/main play rally.glass
    beat     1       5       9       13
    inside   H-E-L-L-O-  V-I-N-E-G-A-R-
    outside   BACK TO WORK  NICE LADDER
    chimes     12  11 2  2  11 1 1211 2
    point      =o  =o o  =  o= = =o=o o

    19 chimes. Inside 0, outside 11. Outside wins.

That rally ends there, since the last reply is over before the inside cleaner has had a beat's rest.

- **The words** come from [a built-in list](src/sweet_talk.txt), or from `--words FILE`, which has a
  word or phrase on each line. Spaces around one, blank lines and `#` comments are ignored. An entry
  that has a `/`, or that a script would refuse, is skipped, and so is a comment with an unusual line
  break after its `#`. Standard error says how many were. A list with no usable entry is refused.
  Either file may be `-`, but giving it for both is a wrong option.
- **The tries.** Each entry is tried as written and, if it has no brackets, hurried as a whole. It
  cuts in before each letter of the last line, and each `~` that holds one. If you put a `/` in that
  line, that's the only cue. A try with no chime is dropped.
- **The order** is by wins minus gives, then mirrors, then chimes. `--mirrors` swaps the first two.
  Ties go to the fewest letters, the earliest entry, as written before hurried, and the earliest
  `/`. Of the tries that spell the same letters, only the best is kept.

## What's proved, and what's tested

Proved, for every input:
- **Scripts.** A script is accepted just when it keeps the notation's rules. Its lines then have
  their written speakers and letters, with the lengths, pauses and cues that the marks give.
  src/meaning.stet states those rules. A `/` changes no letter, length or pause of its own line.
  No line has a CR or an LF inside it, and a script with an unusual line break in a comment or a
  title is refused. The rest of reading the file as UTF-8 and splitting it into lines is only tested.
  So are the title's words, which punctuation is allowed and shown, and the message and place for a
  mistake.
- **Timing.** Each cleaner signals just their own letters, in order and one at a time, for their
  marked lengths. A line begins on its cue, or a beat after that cleaner's last one if that's later.
- **Tempo.** The tempo that `play` reads is the written one, or else 140. Wherever its line stands,
  the spoken lines are the same, and no tempo moves a letter to another beat. The time that's worked
  out for each half beat is less than a sample early, and never late. The WAV header counts the right
  number of samples for the tempo, and a duet is called too long just when they wouldn't fit in a WAV
  file. That duet.wav then holds those samples, and plays at that speed, is only tested.
- **Poses.** No two letters have the same pose, and every letter touches two different spots. A
  blade lands where its arm points, with left and right swapped between the sides. Only D, N, R and
  U touch the same spots from both.
- **Panels.** They cover the duet with no gap or overlap, and each has just the letters that are on
  the glass while it lasts. Two letters that overlap share exactly one panel.
- **Points.** A panel's meetings are exactly the spots that both cleaners touch. Each is one point
  to the later letter's cleaner, or to nobody in a dead heat. The final totals equal a count over
  every pair of letters, from their times and their arms' directions (src/scoring.stet).
- **What each panel is drawn from.** It has its own number, the panel just before it, each cleaner's
  points so far, and a blush that never falls and ends at 100%.
- **Saving.** No file or folder is changed unless the script was accepted. A file is only saved or
  removed after the output folder has been locked, and after the system has said that it isn't the
  script's own file. That doesn't cover a script that comes through a pipe, or a file that another
  program moves in the meantime.
- **Replies.** `reply` changes no file. It accepts just the scripts that `play` does, and those whose
  only fault is that nobody cuts in at the last line's `/`. Three steps of its search are proved, and
  the rest is only tested:
  - Given the letters' times, a try's wins, gives, chimes and mirrors against the whole last line are
    counted as `play` would.
  - Of the places that were found for a `/`, a reply gets the best that chimes, and the earliest in a
    tie.
  - The replies are listed in order of rank. Until `--top` cuts the list, one is only left out for
    another that spells the same letters and ranks at least as high.

The proofs stop at those values, and say nothing of a run that panics or runs out of memory. Only
tested:
- That the alphabet is real semaphore, and that the notes and chimes are in tune.
- **The picture.** Tests read the SVG of generated scripts back: each figure's pose and color, its
  arrows, the partner's dots, the stars, the banner, the tally, the captions' letters, notes and
  widths, and the order of the panels. Examples cover the key, the dialogue, the captions' words and
  each cleaner's half. The arrows are tried for every pair of poses, and the pink for every step.
  The number, beats, banner and tally are measured at every width that a saved duet can give them.
- **The sound.** The mix is compared with a model that has one squeak for each blade's stroke and
  one chime for each meeting, at generated tempos. A held letter sounds the same whatever the
  partner does.
- **That the two agree.** test/agree.py runs the built program on the exchanges, and on the alphabet
  at five tempos. It reads the tempo from the heading and the letters from the drawn arms, and
  measures the notes, the chimes and the end of each letter in every half beat of the WAV.
- **The rest of the tempo.** Generated scripts print the same chart and suggestions with a tempo as
  without. With no tempo, or 140, one script's files are checked against digests from before scripts
  had a tempo.
- **The rest of `reply`:** finding the places for a `/`, when a reply lands, that it can only meet
  the last line, what makes one reply rank above another, the word list and what's printed. So it's
  tested, and not proved, that `play` accepts every suggestion and scores it the same, and that no
  better try is missed. The suggestions for generated scripts are compared with a model that writes
  out and plays every try. test/reply.py times 100,000 words against a 40-letter line, after 1,000
  earlier lines. With lines of thousands of letters, it checks that a replier who's still signalling
  takes about as long as one who's free.
- The chart, the wording of the verdict, and the `mirror` command.
- That the figures turn pink gradually, and not all at once.
- That the command passes each step's result to the next.
- **The saved files.** A duet that's too long for a WAV file changes nothing. Two runs in one folder
  leave a duet and a score that match. A crash or a failing disk leaves each file whole or absent.
  It may leave a duet with no score, but never with another script's, and the old pair stays until
  the new sound is finished. Outputs that are links to one file are refused. test/links.py saves
  with linked scripts, folders and outputs, and checks that nothing else changes.

Checked as it runs: every sample is checked against clipping as it's made, and the limits in
package.stet refuse any write outside the output folder.
