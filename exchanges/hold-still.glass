title: Hold Still
# Hold a letter, and a quick partner can hit it again and again. Every letter of "quite cute" meets
# a U, of "show off" an R, of "a date" a D, and of "mwah" an S.
out: Oh, (it's) you~~~~~~
in:  (Quite cute)~. /
out: (Look, no) ladder~~~~~
in:  (Show off)~.
in:  (I'm) bored~~~~~~~
out: (Cafe? A) date~? /
in:  ~Yes~~~~~~
out: (Mwah! Mwah)~~!
