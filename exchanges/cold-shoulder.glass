title: Cold Shoulder
# An echo isn't a mirror. They say the same things and miss every time, until the offer of a mug.
out: /Hi~.
in:  Hi~. /So~...
out: So~... /Oh~.
in:  Oh~. /
out: (Well. Bye.) /
in:  ~(Wait! Tea?) /Mug~~?
out: Suave~~~.
