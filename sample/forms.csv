# A form, and then its dictionary form. An ambiguous form has a line for each meaning.
an,a
are,be
asked,ask
asks,ask
ate,eat
began,begin
best,good
brought,bring
called,call
came,come
children,child
closed,close
comes,come
could,can
cracked,crack
crowded,crowd
days,day
did,do
eggs,egg
flowers,flower
found,find
gears,gear
girls,girl
gives,give
goes,go
grows,grow
had,have
hands,hand
has,have
hats,hat
heard,hear
is,be
kept,keep
later,late
lay,lay
lay,lie
leaves,leaf
leaves,leave
lived,live
lives,life
lives,live
longest,long
looked,look
looking,look
looks,look
lost,lose
loves,love
made,make
makes,make
men,man
opened,open
pendulums,pendulum
pulls,pull
ran,run
returned,return
rocks,rock
said,say
sang,sing
sat,sit
saw,saw
saw,see
says,say
sighed,sigh
sleeps,sleep
slept,sleep
smallest,small
springs,spring
stopped,stop
talked,talk
tangled,tangle
things,thing
thought,think
told,tell
took,take
trees,tree
turned,turn
waited,wait
walked,walk
walks,walk
wanted,want
wants,want
was,be
went,go
were,be
whispered,whisper
worked,work
wrote,write
years,year
