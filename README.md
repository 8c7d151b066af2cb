# Both Sides of the Glass

Two window cleaners flirt in semaphore through one pane, with a squeegee in each hand. You write
their lines. This command turns them into a WAV duet and an SVG safety card, with a chime wherever
two blades meet. Whoever got there second takes the point.

    stet build                                                  # builds tmp/main
    tmp/main play exchanges/mud-and-suds.glass -o out/mud       # saves duet.wav and score.svg there
    tmp/main mirror smudge                                      # lists the letters that meet these

`play` always prints a chart, with a column for each half beat. Leave out `-o` to try a reply
quickly, and use `-` for standard input:

    $ printf 'in: /um\nout: us\n' | tmp/main play -
    beat     1
    inside   U-M-
    outside   U-S-
    chimes    2 2
    point     o o

    4 chimes. Inside 0, outside 4. Outside wins.

The exit code is 1 for a script that's refused, 2 for a wrong option or a file that can't be read,
and 3 if the output can't be written.

## Writing a script

    title: Mud and Suds
    # A comment
    in:  (Missed a) bit~. /Mud~.
    out: Suds~!

A letter takes one beat, and so does the gap between words, at 140 beats a minute. Punctuation is
shown and takes no time. Spell numbers out. A reply comes in half a beat behind the partner's last
letter, unless a `/` says otherwise.

| Mark | Meaning |
|-|-|
| `(quite cute)` | Hurry. Everything inside takes half as long. |
| `you~~` | Hold the letter, for one more beat each. |
| `~yes`, `oh ~no` | Hold the pause before a word. `(~)` is half a beat. |
| `oh /mud` | The partner cuts in here, half a beat behind the M. |
| `bye /` | The partner waits until the line is over. |

## The game

The eight spots on the glass have these notes, seen from outside:

        A5
     D5    G5
    A4      C5
     E4    G4
        C4

One cleaner's right is the other's left, so repeating your partner mostly misses. To meet both
blades, answer with the mirror image: **A G, B F, C E, H Z, I X, J P, K V, M S, O W** or **Q Y**.
**D, N, R** and **U** mirror themselves, and nothing mirrors L or T. Many other pairs meet with one
blade. In the chart, `i` and `o` say who scored, and `=` is a dead heat.

Three exchanges are included:
- [Mud and Suds](exchanges/mud-and-suds.glass) is a rally of mirror words, which ends in a draw.
- [Hold Still](exchanges/hold-still.glass) has long holds, peppered by hurried replies.
- [Cold Shoulder](exchanges/cold-shoulder.glass) has no chime until somebody offers tea.

On the card, a new panel begins whenever someone moves. Each cleaner is drawn from the front, the
inside one on the left, which is also where you hear them.

## What's proved, and what's tested

Proved, for every input:
- No two letters have the same pose, and every letter touches two different spots.
- A blade lands where its arm points, with left and right swapped between the sides. Only D, N, R
  and U touch the same spots from both.
- A cleaner signals one letter at a time.
- The panels cover the duet with no gap or overlap, and each has just the letters that are on the
  glass while it lasts. Two letters that overlap share exactly one panel.
- A panel's meetings are exactly the spots that both cleaners touch. Each is one point to the later
  letter's cleaner, or to nobody in a dead heat.

Only tested:
- That the alphabet is real semaphore, and that the notes are in tune.
- Reading scripts, the timing of the marks, and adding up the points.
- Turning the panels into picture and sound. test/agree.py reads the letters back from the drawn
  arms, and measures the notes and chimes in every half beat of the WAV against them.
- That the figures only get pinker, that a refused script changes no file, and that the named
  script isn't overwritten.

Every sample is checked against clipping as it's made.
