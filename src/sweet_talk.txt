# What `reply` suggests when it isn't given --words. Of two that tie, the earlier wins.

# Greetings
hi
hello
hey
hiya
ahoy
oh
ooh
aha
psst
yoo-hoo
morning
evening
howdy
you again
fancy that
who, me?
over here
look up
look down
knock knock
peekaboo
at last
welcome back
long time no see
there you are
good day
cheerio
bye
see you
so long

# Answers
yes
no
maybe
perhaps
of course
sure
never
always
indeed
okay
why not
not yet
soon
now
later
go on
do tell
if you like
me too
same here
you first
after you
no way
as if
says who?
prove it
try me
why me?
how so?
really?
quite
rather
gladly
agreed
done
deal
um
hmm
oops
wow
phew
gosh
oh my
thanks
sorry
please
hush
pardon?

# The job
suds
soap
soapy
foam
froth
bubbles
sponge
bucket
squeegee
blade
rubber
rag
cloth
chamois
ladder
rung
rope
harness
helmet
cradle
ledge
sill
frame
pane
glass
window
corner
edge
smudge
smear
streak
speck
spot
dust
mud
grime
drip
drop
splash
puddle
rinse
wipe
scrub
rub
buff
polish
shine
gleam
sparkle
squeak
spotless
clear
clean
damp
dry
wet
misty
steamy
vinegar
pigeon
gull
roof
top floor
upstairs
inside
outside
my side
your side
missed a bit
nice ladder
mind the gap
hold on
hold still
steady
careful
higher
lower
left a bit
up a bit
once more
all done
what a view
good as new
no streaks
crystal clear
don't look down
lovely bucket
smooth stroke
safety first

# Compliments
cute
quite cute
so cute
sweet
lovely
pretty
handsome
dashing
dapper
suave
smooth
charming
dazzling
radiant
gorgeous
stunning
dreamy
divine
adorable
fine
neat
nifty
smart
witty
funny
brave
bold
daring
strong
gentle
kind
warm
graceful
perfect
superb
bravo
encore
well done
nice arms
nice hat
nice smile
good form
bright eyes
you glow
you shine
suits you
my hero
what a catch
not bad
dimples

# Teasing
cheeky
flirt
tease
rascal
rogue
scamp
show off
copycat
slowpoke
softie
silly
shy
coy
smug
saucy
naughty
behave
stop it
oh, you
too slow
too late
nice try
got you
caught you
my point
catch me
keep up
dream on
you wish
guess
busy
bored
eyes front
back to work
you're staring
you're pink
I saw that
dare you

# Invitations
tea
coffee
cocoa
mug
cuppa
sugar
honey
milk
bun
cake
scone
muffin
crumpet
biscuit
toast
jam
fudge
soup
chips
pizza
curry
wine
fizz
lunch
dinner
supper
picnic
cafe
pub
a date
a drink
a walk
a film
dance
waltz
tango
duet
fun
tonight
tomorrow
Friday
Sunday
every Tuesday
at noon
at six
sunset
my treat
your place
call me
join me
meet me
come in
come out
come closer
open up
stay
wait
don't go
shall we?
your name?
same time?
free later?

# Sweet nothings
us
you
me
we
ours
yours
mine
dear
darling
love
pet
dove
sweetheart
sunshine
angel
treasure
kiss
mwah
hug
cuddle
snug
cosy
wink
wave
smile
blush
swoon
sigh
woo
crush
smitten
giddy
dizzy
flutter
melt
heart
roses
moon
stars
magic
lucky me
be mine
miss you
like you
love you
adore you
only you
just us
you and me
so near
so close
together
forever
marry me
I do
I'm falling
hold my hand
I see you
kiss the glass

# Held
yes~~
you~~
us~~
oh~~
ooh~~
mmm~
well~~
please~~
~maybe
(oh) hello~
