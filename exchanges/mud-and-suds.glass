title: Mud and Suds
# Each reply begins as the mirror image of its cue, and lands half a beat behind it.
in:  (Missed a) bit~. /Mud~.
out: Suds~! /Bun~?
in:  Fun~! /
out: (Steady.) /Woo~!
in:  Oww~. /Um~~~
out: Us~~~?
