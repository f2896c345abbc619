able
ace
acre
act
age
ago
aid
aide
air
ale
all
aloe
also
ant
ape
arc
are
area
aria
arm
art
arts
ash
ate
bad
bale
bar
bare
bat
bear
beat
bed
bee
bet
cab
can
cap
car
care
cart
case
cat
dare
date
deal
dear
den
doe
dot
ear
earn
ease
east
eat
eel
else
end
era
eve
hare
hat
hate
hear
heat
hen
her
hero
ice
idea
into
ire
iron
lad
lane
lap
late
lead
lean
led
let
lot
mad
map
mare
mat
mate
meal
meat
men
met
near
neat
nest
net
nod
not
note
oar
oars
oat
ode
once
one
open
oral
ore
pad
pal
pale
pan
pane
pare
part
past
pat
pea
pear
peat
pen
pest
pet
pot
ram
ran
rap
rare
rat
rate
read
real
red
rent
rest
ride
road
rod
roe
rope
rose
rot
sad
sale
sane
sap
sat
sea
seal
seat
see
sent
set
sod
sore
spa
star
stem
step
tab
tale
tan
tap
tape
tar
tea
tear
tee
teen
ten
tent
toe
ton
top
tore
tree
