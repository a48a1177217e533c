a
aah
aboard
about
above
abroad
absurd
abyss
accept
accepted
accepting
accepts
ace
aces
ache
ached
aches
aching
acorn
acorns
acre
acres
acrobat
acrobats
across
act
actor
actors
acts
add
added
adding
adds
admire
admired
admires
admiring
adore
adored
adores
adoring
adult
adults
adventure
adventures
afar
afraid
after
afternoon
afternoons
again
against
age
agent
agents
ages
agile
ago
agree
agreed
agreeing
agrees
ah
aha
ahead
ahoy
aim
aimed
aiming
aims
air
airplane
airplanes
airport
airports
airy
aisle
aisles
alarm
alarms
alas
album
albums
alert
alien
aliens
alive
all
alley
alleys
alligator
alligators
allow
allowed
allowing
allows
almond
almonds
almost
aloft
alone
along
aloud
alpaca
alpacas
alphabet
alphabets
already
also
always
am
amaze
amazed
amazes
amazing
amber
amble
ambled
ambles
ambling
amid
amoeba
amoebas
among
ample
amuse
amused
amuses
amusing
an
anchor
anchors
ancient
and
angel
angels
angle
angles
angry
animal
animals
ankle
ankles
annoy
annoyed
annoying
annoys
another
answer
answered
answering
answers
ant
antelope
antelopes
anthem
anthems
antler
antlers
ants
anvil
anvils
any
anybody
anyone
anything
anyway
anywhere
apart
ape
apes
appear
appeared
appearing
appears
applaud
applauded
applauding
applauds
apple
apples
apricot
apricots
april
apron
aprons
arc
arcade
arcades
arch
arches
arcs
are
area
areas
arena
arenas
argue
argued
argues
arguing
arise
arises
arm
armadillo
armadillos
armies
arms
army
arose
around
arrive
arrived
arrives
arriving
arrow
arrows
art
artist
artists
arts
as
ascend
ascended
ascending
ascends
ash
ashes
ashore
aside
ask
asked
asking
asks
asleep
asteroid
asteroids
astronaut
astronauts
at
ate
atom
atoms
atop
attack
attacked
attacking
attacks
attic
attics
august
aunt
aunts
author
authors
autumn
autumns
avalanche
avalanches
avenue
avenues
avocado
avocados
avoid
avoided
avoiding
avoids
awake
award
awards
aware
away
awe
awesome
awful
awkward
awoke
axe
axes
axle
axles
aye
azure
babies
baboon
baboons
baby
back
backward
backwards
bacon
bad
badge
badger
badgers
badges
badly
bag
bagel
bagels
baggy
bags
bake
baked
baker
bakeries
bakers
bakery
bakes
baking
balance
balanced
balances
balancing
balconies
balcony
bald
ball
ballad
ballads
ballet
ballets
balloon
balloons
balls
bam
bamboo
banana
bananas
band
bandit
bandits
bands
bang
banged
banging
bangs
banjo
banjos
bank
banks
banner
banners
bare
barely
barge
barges
bark
barked
barking
barks
barn
barns
baron
barons
barrel
barrels
base
bases
basin
basins
basket
baskets
bat
bath
bathe
bathed
bathes
bathing
baths
bats
battle
battles
bay
bays
bazaar
bazaars
be
beach
beaches
beacon
beacons
bead
beads
beagle
beagles
beak
beaks
beam
beams
bean
beans
bear
beard
beards
bears
beast
beasts
beat
beating
beats
beautiful
beauty
beaver
beavers
became
because
become
becomes
bed
beds
bee
beef
been
bees
beet
beetle
beetles
beets
before
beg
began
begged
begging
begin
beginning
begins
begs
begun
behave
behaved
behaves
behaving
behind
being
believe
believed
believes
believing
bell
bellies
bells
belly
belong
belonged
belonging
belongs
below
belt
belts
bench
benches
bend
bending
bends
beneath
bent
berries
berry
beside
best
bet
bets
better
between
beyond
bicycle
bicycles
big
bigger
biggest
bike
bikes
bill
bills
bin
bingo
bins
bird
birds
birthday
birthdays
biscuit
biscuits
bison
bit
bite
bites
biting
bits
bitten
bitter
bizarre
black
blacker
blackest
blade
blades
blame
blamed
blames
blaming
bland
blank
blanket
blankets
blast
blasted
blasting
blasts
blaze
blazed
blazes
blazing
bleak
bless
blessed
blesses
blessing
blew
blimp
blimps
blind
blink
blinked
blinking
blinks
bliss
blizzard
blizzards
blob
blobs
block
blocked
blocking
blocks
blond
bloom
bloomed
blooming
blooms
blossom
blossoms
blow
blowing
blown
blows
blue
bluer
bluest
blur
blurred
blurring
blurs
blush
blushed
blushes
blushing
board
boards
boast
boasted
boasting
boasts
boat
boats
bob
bobbed
bobbing
bobs
bodies
body
bog
bogs
boil
boiled
boiling
boils
bold
bolder
boldest
boldly
bolt
bolted
bolting
bolts
bone
bones
bonfire
bonfires
bonus
bonuses
bony
boo
booed
booing
book
books
boom
boomed
booming
booms
boos
boost
boosted
boosting
boosts
boot
boots
border
borders
bore
bored
bores
boring
borrow
borrowed
borrowing
borrows
boss
bosses
both
bottle
bottles
bottom
bottoms
bought
boulder
boulders
bounce
bounced
bounces
bouncing
bouncy
bow
bowed
bowing
bowl
bowls
bows
box
boxes
boy
boys
brace
braced
braces
bracing
brain
brains
brake
braked
brakes
braking
branch
branches
brass
brave
bravely
braver
bravest
bravo
bread
break
breakfast
breakfasts
breaking
breaks
breath
breathe
breathed
breathes
breathing
breaths
breeze
breezes
brew
brewed
brewing
brews
brick
bricks
bride
brides
bridge
bridges
brief
bright
brighter
brightest
brilliant
bring
bringing
brings
brisk
brisker
briskest
broad
broader
broadest
broke
broken
bronze
brook
brooks
broom
brooms
brother
brothers
brought
brown
brush
brushed
brushes
brushing
bubble
bubbles
bubbly
bucket
buckets
buckle
buckled
buckles
buckling
bud
buddies
buddy
buds
buffalo
bug
bugle
bugles
bugs
build
building
builds
built
bull
bulls
bump
bumped
bumping
bumps
bumpy
bun
bunch
bunches
bunnies
bunny
buns
burger
burgers
buried
buries
burn
burned
burning
burns
burp
burped
burping
burps
burrito
burritos
burst
bursting
bursts
bury
burying
bus
buses
bush
bushes
busier
busiest
busy
but
butter
butterflies
butterfly
button
buttons
buy
buying
buys
buzz
buzzard
buzzards
buzzed
buzzes
buzzing
by
bye
cab
cabbage
cabbages
cabin
cabins
cable
cables
cabs
cactus
cafe
cafes
cage
cages
cake
cakes
calf
call
called
calling
calls
calm
calmed
calmer
calmest
calming
calms
calves
came
camel
camels
camera
cameras
camp
camped
camping
camps
can
canal
canals
canaries
canary
candies
candle
candles
candy
cane
canes
cannon
cannons
cannot
canoe
canoes
canyon
canyons
cap
cape
capes
caps
captain
captains
car
caravan
caravans
card
cards
care
cared
careful
careless
cares
caring
carnival
carnivals
carousel
carousels
carpet
carpets
carried
carries
carrot
carrots
carry
carrying
cars
cart
cartoon
cartoons
carts
carve
carved
carves
carving
case
cases
cash
castle
castles
cat
catch
catches
catching
cats
cattle
caught
cause
caused
causes
causing
cave
cavern
caverns
caves
ceiling
ceilings
cellar
cellars
cello
cellos
chain
chains
chair
chairs
chalk
champion
champions
chance
chances
change
changed
changes
changing
chaos
chapel
chapels
chapter
chapters
charge
charged
charges
charging
charm
charmed
charming
charms
chase
chased
chases
chasing
chat
chats
chatted
chatting
cheap
cheaper
cheapest
cheat
cheated
cheating
cheats
check
checked
checking
checks
cheek
cheeks
cheeky
cheer
cheered
cheerful
cheering
cheers
cheery
cheese
cheeses
cheetah
cheetahs
chef
chefs
cherries
cherry
chess
chest
chests
chew
chewed
chewing
chews
chick
chicken
chickens
chicks
chief
chiefs
child
children
chill
chilled
chillier
chilliest
chilling
chills
chilly
chimney
chimneys
chimp
chimps
chin
chins
chip
chips
chirp
chirped
chirping
chirps
chocolate
chocolates
choice
choices
choir
choirs
chomp
chomped
chomping
chomps
choose
chooses
chop
chopped
chopping
chops
chorus
choruses
chose
chosen
chubby
chuckle
chuckled
chuckles
chuckling
chug
chugged
chugging
chugs
church
churches
circle
circles
circus
circuses
cities
city
claim
claimed
claiming
claims
clam
clams
clang
clanged
clanging
clangs
clap
clapped
clapping
claps
class
classes
classic
clatter
clattered
clattering
clatters
claw
claws
clay
clean
cleaned
cleaner
cleanest
cleaning
cleans
clear
cleared
clearer
clearest
clearing
clears
clever
cleverer
cleverest
click
clicked
clicking
clicks
cliff
cliffs
climb
climbed
climbing
climbs
cling
clinging
clings
clip
clipped
clipping
clips
cloak
cloaks
clock
clocks
close
closed
closer
closes
closest
closing
cloud
clouds
cloudy
clover
clovers
clown
clowns
club
clubs
clue
clues
clumsy
clung
coach
coaches
coal
coast
coasted
coaster
coasters
coasting
coasts
coat
coats
cobra
cobras
cocoa
coconut
coconuts
cod
code
codes
coffee
coffees
coin
coins
cold
colder
coldest
collar
collars
collect
collected
collecting
collects
color
colors
colour
colours
comb
combed
combing
combs
come
comes
comet
comets
comfy
comic
comics
coming
computer
computers
condor
condors
cone
cones
cook
cooked
cookie
cookies
cooking
cooks
cool
cooled
cooler
coolest
cooling
cools
copied
copies
copper
copy
copying
coral
corals
cord
cords
cork
corks
corkscrew
corkscrews
corn
corner
corners
cosmic
cost
costs
cottage
cottages
cotton
couch
couches
cough
coughed
coughing
coughs
could
count
counted
counting
countries
country
counts
courage
course
courses
cousin
cousins
cover
covered
covering
covers
cow
cowboy
cowboys
cows
coyote
coyotes
cozier
coziest
cozy
crab
crabs
crack
cracked
cracking
cracks
cradle
cradles
crane
cranes
cranky
crash
crashed
crashes
crashing
crate
crater
craters
crates
crave
craved
craves
craving
crawl
crawled
crawling
crawls
crayon
crayons
crazier
craziest
crazy
creak
creaked
creaking
creaks
cream
creature
creatures
creek
creeks
creep
creepier
creepiest
creeping
creeps
creepy
crept
crest
crests
crew
crews
cricket
crickets
cried
cries
crimson
crisp
crisper
crispest
crocodile
crocodiles
crooked
cross
crossed
crosses
crossing
crow
crowd
crowds
crown
crowns
crows
cruise
cruised
cruises
cruising
crumb
crumble
crumbled
crumbles
crumbling
crumbs
crunch
crunched
crunches
crunching
crunchy
crush
crushed
crushes
crushing
cry
crying
crystal
crystals
cub
cube
cubes
cubs
cuddle
cuddled
cuddles
cuddling
cuddly
cup
cupcake
cupcakes
cups
curious
curl
curls
curly
curtain
curtains
curve
curved
curves
curving
curvy
cushion
cushions
custard
cut
cute
cuter
cutest
cuts
cutting
cycle
cycled
cycles
cycling
cyclone
cyclones
dab
dabbed
dabbing
dabs
dad
daddies
daddy
dads
daft
daily
dainty
daisies
daisy
damp
damper
dampest
dance
danced
dancer
dancers
dances
dancing
dandy
danger
dangerous
dangers
dangle
dangled
dangles
dangling
dapper
dare
dared
daredevil
daredevils
dares
daring
dark
darker
darkest
dart
darted
darting
darts
dash
dashed
dashes
dashing
date
dates
daughter
daughters
dawn
dawns
day
days
dazzle
dazzled
dazzles
dazzling
dead
deadly
deaf
deal
deals
dear
dearer
dearest
december
decide
decided
decides
deciding
deck
decks
deep
deeper
deepest
deeply
deer
defied
defies
defy
defying
delight
delighted
delighting
delights
deliver
delivered
delivering
delivers
demon
demons
den
dens
dense
descend
descended
descending
descends
desert
deserts
deserve
deserved
deserves
deserving
design
designed
designer
designers
designing
designs
desk
desks
dessert
desserts
destroy
destroyed
destroying
destroys
devil
devils
dew
diamond
diamonds
diaries
diary
dice
did
die
died
dies
dig
digging
digs
dim
dime
dimes
dine
dined
diner
diners
dines
dining
dinner
dinners
dinosaur
dinosaurs
dip
dipped
dipping
dips
dire
dirt
dirtier
dirtiest
dirty
discover
discovered
discovering
discovers
dish
dishes
distant
ditch
ditches
dive
dived
diver
divers
dives
divine
diving
dizzier
dizziest
dizzy
do
dock
docks
doctor
doctors
dodge
dodged
dodges
dodging
dodo
dodos
does
dog
dogs
doing
doll
dollar
dollars
dolls
dolphin
dolphins
dome
domes
done
donkey
donkeys
donut
donuts
doom
door
doors
dot
dots
double
doughnut
doughnuts
dove
doves
down
downhill
downward
doze
dozed
dozen
dozens
dozes
dozing
drag
dragged
dragging
dragon
dragons
drags
drain
drains
drank
draw
drawer
drawers
drawing
drawn
draws
dreadful
dream
dreamed
dreaming
dreams
dreamy
dress
dresses
drew
dried
drier
dries
driest
drift
drifted
drifting
drifts
drill
drilled
drilling
drills
drink
drinking
drinks
drip
dripped
dripping
drips
drive
driven
driver
drivers
drives
driving
drop
dropped
dropping
drops
drove
drown
drowned
drowning
drowns
drowsy
drum
drummed
drumming
drums
dry
drying
duck
ducked
ducking
ducks
dug
duke
dukes
dull
duller
dullest
dump
dumped
dumping
dumps
dune
dunes
dungeon
dungeons
dusk
dust
dusted
dusting
dusts
dusty
dwarf
dwarves
dying
each
eager
eagle
eagles
ear
earlier
earliest
early
earn
earned
earning
earns
ears
earth
earthquake
earthquakes
ease
eased
eases
easier
easiest
easily
easing
east
easy
eat
eaten
eating
eats
echo
echoes
edge
edges
eek
eel
eels
eerie
egg
eggs
eight
eighty
either
elbow
elbows
electric
elegant
elephant
elephants
elevator
elevators
eleven
elf
elk
elks
elm
elms
else
elves
ember
embers
emerald
emeralds
emperor
emperors
empire
empires
emptier
emptiest
empty
emu
emus
end
ended
ending
endless
ends
enemies
enemy
energy
engine
engineer
engineers
engines
enjoy
enjoyed
enjoying
enjoys
enormous
enough
enter
entered
entering
enters
epic
equal
escape
escaped
escapes
escaping
eternal
even
evening
evenings
event
events
ever
every
everybody
everyone
everything
everywhere
evil
exact
exit
exits
expert
experts
explode
exploded
explodes
exploding
explore
explored
explores
exploring
extra
extreme
eye
eyes
fable
fables
fabulous
face
faces
fact
factories
factory
facts
fade
faded
fades
fading
fail
failed
failing
fails
faint
fainted
fainter
faintest
fainting
faints
fair
fairer
fairest
fairies
fairs
fairy
faith
falcon
falcons
fall
fallen
falling
falls
false
fame
families
family
famous
fan
fancier
fanciest
fancy
fanned
fanning
fans
fantastic
far
farewell
farm
farmer
farmers
farms
fast
faster
fastest
fat
fate
father
fathers
fear
feared
fearing
fearless
fears
feast
feasts
feather
feathers
february
fed
feeble
feed
feeding
feeds
feel
feeling
feels
feet
fell
fellow
fellows
felt
fence
fences
fern
ferns
ferret
ferrets
ferries
ferry
festival
festivals
fetch
fetched
fetches
fetching
fever
fevers
few
fewer
fewest
fiddle
fiddles
field
fields
fierce
fiercer
fiercest
fiery
fifteen
fifth
fifty
fig
fight
fighting
fights
figs
fill
filled
filling
fills
film
films
fin
final
finale
finales
finally
finch
finches
find
finding
finds
fine
finer
finest
finger
fingers
finish
finished
finishes
finishing
fins
fire
fired
fireflies
firefly
fires
firework
fireworks
firing
firm
firmer
firmest
first
fish
fished
fishes
fishing
fist
fists
fit
fits
fitted
fitting
five
fix
fixed
fixes
fixing
fizz
fizzed
fizzes
fizzing
fizzy
fjord
fjords
flag
flags
flake
flakes
flame
flames
flamingo
flamingos
flap
flapped
flapping
flaps
flash
flashed
flashes
flashing
flashy
flat
flatter
flattest
flea
fleas
fled
flee
fleeing
flees
fleet
fleets
flew
flies
flight
flights
fling
flings
flip
flipped
flipping
flips
flit
flits
flitted
flitting
float
floated
floating
floats
flock
flocks
flood
flooded
flooding
floods
floor
floors
flop
flopped
flopping
floppy
flops
flour
flow
flowed
flower
flowers
flowing
flown
flows
fluffier
fluffiest
fluffy
flung
flute
flutes
flutter
fluttered
fluttering
flutters
fly
flying
foal
foals
foam
fog
foggy
fogs
fold
folded
folding
folds
folk
folks
follow
followed
following
follows
fond
food
fool
foolish
fools
foot
for
force
forced
forces
forcing
forest
forests
forever
forget
forgets
forgot
forgotten
fork
forks
form
formed
forming
forms
fort
forth
forts
fortune
fortunes
forty
forward
forwards
fossil
fossils
fought
found
fountain
fountains
four
fourth
fox
foxes
fragile
frame
frames
frantic
free
freedom
freely
freeze
freezes
freezing
fresh
fresher
freshest
friction
friday
fried
friend
friendly
friends
fries
fright
frighten
frightened
frightening
frightens
frights
frisky
frog
frogs
from
front
frost
frosts
frosty
frothy
frown
frowned
frowning
frowns
froze
frozen
fruit
fruits
fry
frying
fudge
full
fuller
fullest
fun
funnel
funnels
funnier
funniest
funny
furious
furry
further
fury
fussy
future
fuzz
fuzzier
fuzziest
fuzzy
galaxies
galaxy
gale
gales
gallop
galloped
galloping
gallops
game
games
gang
gangs
gap
gaps
garage
garages
garden
gardens
garlic
gasp
gasped
gasping
gasps
gate
gates
gather
gathered
gathering
gathers
gave
gaze
gazed
gazelle
gazelles
gazes
gazing
gear
gears
gecko
geckos
geese
gem
gems
genie
genies
gentle
gentler
gentlest
gently
get
gets
getting
geyser
geysers
ghost
ghostly
ghosts
giant
giants
giddier
giddiest
giddy
gift
gifts
giggle
giggled
giggles
giggling
ginger
giraffe
giraffes
girl
girls
give
given
gives
giving
glacier
glaciers
glad
glade
glades
gladly
glance
glanced
glances
glancing
glass
glasses
gleam
gleamed
gleaming
gleams
glee
glide
glided
glider
gliders
glides
gliding
glimmer
glimmered
glimmering
glimmers
glitter
glittered
glittering
glitters
globe
globes
gloom
gloomy
glorious
glory
glossy
glove
gloves
glow
glowed
glowing
glows
glue
glued
glues
gluing
glum
gnat
gnats
gnome
gnomes
go
goal
goals
goat
goats
gobble
gobbled
gobbles
gobbling
goblin
goblins
god
gods
goes
going
gold
golden
goldfish
gondola
gondolas
gone
goo
good
goodbye
goodness
gooey
goofy
goose
gorge
gorges
gorilla
gorillas
gosh
got
gown
gowns
grab
grabbed
grabbing
grabs
grace
graceful
grain
grains
grand
grander
grandest
grandma
grandmas
grandpa
grandpas
grannies
granny
grape
grapes
grass
grasses
gravel
gravity
gravy
gray
graze
grazed
grazes
grazing
great
greater
greatest
greedy
green
greener
greenest
greet
greeted
greeting
greets
grew
grey
grim
grin
grind
grinds
grinned
grinning
grins
grip
gripped
gripping
grips
groan
groaned
groaning
groans
groovy
gross
ground
grove
groves
grow
growing
growl
growled
growling
growls
grown
grows
grubby
grumble
grumbled
grumbles
grumbling
grumpier
grumpiest
grumpy
grunt
grunted
grunting
grunts
guard
guarded
guarding
guards
guess
guessed
guesses
guessing
guest
guests
guide
guided
guides
guiding
guitar
guitars
gull
gullies
gulls
gully
gulp
gulped
gulping
gulps
gum
gums
gush
gushed
gushes
gushing
gust
gusts
gut
guts
gym
gyms
ha
had
hail
hailed
hailing
hails
hair
hairs
hairy
half
hall
halls
halt
halted
halting
halts
halves
ham
hamlet
hamlets
hammer
hammers
hammock
hammocks
hams
hamster
hamsters
hand
handle
handled
handles
handling
hands
handy
hang
hanging
hangs
happen
happened
happening
happens
happier
happiest
happily
happy
harbor
harbors
hard
harder
hardest
hardly
hare
hares
harp
harps
harsh
has
hasty
hat
hatch
hatched
hatches
hatching
hate
hated
hates
hating
hats
haul
hauled
hauling
hauls
haunt
haunted
haunting
haunts
have
having
havoc
hawk
hawks
hay
hazard
hazards
haze
hazel
hazy
he
head
heads
heal
healed
healing
heals
health
hear
heard
hearing
hears
heart
hearts
hearty
heat
heated
heating
heats
heaven
heavens
heavier
heaviest
heavy
hedge
hedgehog
hedgehogs
hedges
heel
heels
hefty
height
heights
held
hello
helmet
helmets
help
helped
helping
helps
hen
hens
her
herb
herbs
herd
herds
here
hero
heroes
heron
herons
hers
herself
hey
hi
hid
hidden
hide
hides
hiding
high
higher
highest
highway
highways
hike
hiked
hikes
hiking
hill
hills
hilly
him
himself
hip
hippo
hippos
hips
his
hiss
hissed
hisses
hissing
hit
hits
hitting
hive
hives
hmm
hobbies
hobby
hog
hogs
hoist
hoisted
hoisting
hoists
hold
holding
holds
hole
holes
holiday
holidays
hollow
holy
home
homes
homeward
honest
honey
honk
honked
honking
honks
hood
hoods
hoof
hook
hooks
hoop
hoops
hooray
hoot
hooted
hooting
hoots
hooves
hop
hope
hoped
hopes
hoping
hopped
hopping
hops
horizon
horizons
horn
hornet
hornets
horns
horrible
horror
horse
horses
hot
hotel
hotels
hotter
hottest
hound
hounds
hour
hours
house
houses
hover
hovered
hovering
hovers
how
however
howl
howled
howling
howls
hug
huge
huger
hugest
hugged
hugging
hugs
huh
hum
human
humans
humble
hummed
humming
hump
humps
hums
hundred
hung
hunger
hungrier
hungriest
hungry
hunt
hunted
hunting
hunts
hurl
hurled
hurling
hurls
hurrah
hurricane
hurricanes
hurried
hurries
hurry
hurrying
hurt
hurtle
hurtled
hurtles
hurtling
hurts
hush
hushed
hushes
hushing
husky
hut
huts
hyena
hyenas
i
ice
iceberg
icebergs
icicle
icicles
icier
iciest
icy
idea
ideas
idle
if
igloo
igloos
iguana
iguanas
ill
imagine
imagined
imagines
imagining
imp
imps
in
inch
inches
indeed
indigo
indoors
ink
inks
inn
inner
inns
insect
insects
inside
instead
into
invent
invented
inventing
invents
invite
invited
invites
inviting
iron
is
island
islands
isle
isles
it
itch
itched
itches
itching
itchy
item
items
its
itself
ivory
ivy
jab
jabbed
jabbing
jabs
jackal
jackals
jacket
jackets
jade
jagged
jaguar
jaguars
jam
jams
january
jar
jars
jaunty
jaw
jaws
jay
jays
jazz
jazzy
jellies
jelly
jellyfish
jester
jesters
jet
jets
jewel
jewels
jig
jigs
jigsaw
jigsaws
jingle
jingled
jingles
jingling
jittery
job
jobs
jockey
jockeys
jog
jogged
jogging
jogs
join
joined
joining
joins
joke
joked
jokes
joking
jollier
jolliest
jolly
jolt
jolted
jolting
jolts
journey
journeys
joy
joyful
joys
judge
judges
jug
juggle
juggled
juggles
juggling
jugs
juice
juices
juicy
july
jumbo
jump
jumped
jumping
jumps
jumpy
june
jungle
jungles
junk
jupiter
just
kaboom
kangaroo
kangaroos
kayak
kayaks
kazoo
kazoos
keen
keep
keeping
keeps
kept
kettle
kettles
key
keys
kick
kicked
kicking
kicks
kid
kids
kind
kinder
kindest
kindly
king
kingdom
kingdoms
kings
kiss
kissed
kisses
kissing
kitchen
kitchens
kite
kites
kitten
kittens
kiwi
kiwis
knee
kneel
knees
knelt
knew
knife
knight
knights
knit
knits
knitted
knitting
knives
knock
knocked
knocking
knocks
knot
knots
know
knowing
known
knows
koala
koalas
lab
labs
lace
ladder
ladders
ladies
lady
lagoon
lagoons
laid
lake
lakes
lamb
lambs
lamp
lamps
land
landed
landing
lands
lane
lanes
lanky
lantern
lanterns
lap
laps
large
larger
largest
lark
larks
laser
lasers
last
lasted
lasting
lasts
late
later
latest
laugh
laughed
laughing
laughs
launch
launched
launches
launching
lava
lawn
lawns
lay
lays
lazier
laziest
lazily
lazy
lead
leader
leaders
leading
leads
leaf
lean
leaned
leaning
leans
leap
leaped
leaping
leaps
leapt
learn
learned
learning
learns
least
leather
leave
leaves
leaving
led
ledge
ledges
left
leg
legend
legends
legs
lemon
lemonade
lemons
lemur
lemurs
lend
lent
leopard
leopards
less
lesson
lessons
lest
let
lets
letter
letters
letting
lettuce
level
levels
lever
levers
libraries
library
lick
licked
licking
licks
lid
lids
lie
lies
life
lift
lifted
lifting
lifts
light
lighter
lightest
lightly
lightning
lights
like
liked
likes
liking
lilac
lilies
lily
limb
limbs
lime
limes
limit
limits
limp
line
lines
linger
lingered
lingering
lingers
lion
lions
lip
lips
liquid
list
listen
listened
listening
listens
lists
lit
little
live
lived
livelier
liveliest
lively
lives
living
lizard
lizards
llama
llamas
load
loaded
loading
loads
loaf
loaves
lobster
lobsters
local
lock
locked
locking
locks
lodge
lodges
lofty
log
logs
lollipop
lollipops
lone
lonelier
loneliest
lonely
long
longed
longer
longest
longing
longs
look
looked
looking
looks
loom
loomed
looming
looms
loony
loop
looped
looping
loops
loopy
loose
lord
lords
lose
loses
losing
lost
lot
lots
loud
louder
loudest
loudly
love
loved
lovelier
loveliest
lovely
lover
lovers
loves
loving
low
lower
lowest
loyal
luck
luckier
luckiest
lucky
lumpy
lunar
lunch
lunches
lung
lungs
lurch
lurched
lurches
lurching
lurk
lurked
lurking
lurks
lush
lying
machine
machines
mad
madder
maddest
made
madly
madness
magic
magical
magician
magicians
magma
magnet
magnets
magpie
magpies
maid
maids
main
major
make
makes
making
mama
mammoth
mammoths
man
mango
mangos
mansion
mansions
many
map
maple
maples
maps
marble
marbles
march
marched
marches
marching
market
markets
married
marries
marry
marrying
mars
marsh
marshes
marshmallow
marshmallows
marvelous
mask
masks
massive
mast
master
masters
masts
mat
match
matched
matches
matching
mate
mates
mats
may
maybe
mayhem
mayor
mayors
maze
mazes
me
meadow
meadows
meal
meals
mean
meaner
meanest
means
meant
meat
medal
medals
meek
meet
meeting
meets
mega
mellow
melodies
melody
melon
melons
melt
melted
melting
melts
member
members
memories
memory
men
mend
mended
mending
mends
menu
menus
mercury
mere
mermaid
mermaids
merrier
merriest
merrily
merry
mess
message
messages
messes
messier
messiest
messy
met
metal
metals
meteor
meteors
meter
meters
mice
middle
midnight
might
mightier
mightiest
mighty
mild
milder
mildest
mile
miles
milk
milked
milking
milks
mill
million
millions
mills
mind
minds
mine
mini
minor
mint
minty
minute
minutes
miracle
miracles
mirror
mirrors
miss
missed
misses
missing
mist
mists
misty
mitten
mittens
mix
mixed
mixes
mixing
moan
moaned
moaning
moans
model
models
modern
moist
mole
moles
mom
moment
moments
moms
monday
money
monk
monkey
monkeys
monks
monster
monsters
month
months
moo
mood
moods
moody
mooed
mooing
moon
moonlight
moonlit
moons
moor
moors
moos
moose
mop
mopped
mopping
mops
more
morning
mornings
moss
mossy
most
mostly
moth
mother
mothers
moths
motion
motions
motor
motors
mound
mounds
mountain
mountains
mouse
mouth
mouths
move
moved
moves
movie
movies
moving
much
mud
muddier
muddiest
muddy
muffin
muffins
mug
mugs
mule
mules
mum
mumble
mumbled
mumbles
mumbling
mummies
mummy
mums
munch
munched
munches
munching
murky
muscle
muscles
museum
museums
mushroom
mushrooms
music
must
mustard
my
myself
mysteries
mystery
mystic
myth
myths
nail
nails
name
named
names
naming
nap
napkin
napkins
napped
napping
naps
narrow
narrower
narrowest
nastier
nastiest
nasty
nation
nations
naughty
navy
near
nearby
nearer
nearest
nearly
neat
neater
neatest
neck
necks
need
needed
needing
needle
needles
needs
neighbor
neighbors
neither
neon
nephew
nephews
neptune
nerve
nerves
nervous
nest
nests
net
nets
never
new
newer
newest
news
newt
newts
next
nibble
nibbled
nibbles
nibbling
nice
nicer
nicest
niece
nieces
nifty
night
nightmare
nightmares
nights
nimble
nine
ninety
ninja
ninjas
nip
nipped
nipping
nips
no
noble
nobody
nod
nodded
nodding
nods
noise
noises
noisier
noisiest
noisy
none
nonsense
nonstop
noodle
noodles
noon
nope
nor
normal
north
nose
noses
not
note
notes
nothing
notice
noticed
notices
noticing
novel
novels
november
now
nowhere
nudge
nudged
nudges
nudging
nugget
nuggets
numb
number
numbers
nun
nuns
nurse
nurses
nut
nuts
nutty
oak
oaks
oar
oars
oasis
oat
oats
obey
obeyed
obeying
obeys
ocean
oceans
october
octopus
octopuses
odd
odder
oddest
of
off
offer
offered
offering
offers
office
offices
often
ogre
ogres
oh
oil
oils
oily
ok
okay
old
older
oldest
olive
olives
omelet
omelets
on
once
one
onion
onions
only
onto
onward
onwards
ooh
oomph
oops
ooze
oozed
oozes
oozing
opal
opals
open
opened
opening
opens
opera
operas
or
orange
oranges
orbit
orbited
orbiting
orbits
orchard
orchards
orchid
orchids
order
ordered
ordering
orders
organ
organs
ostrich
ostriches
other
others
otter
otters
ouch
our
ours
out
outer
outside
oval
oven
ovens
over
overhead
owl
owls
own
owned
owner
owners
owning
owns
ox
oxen
oxygen
oyster
oysters
pack
packed
packing
packs
pad
paddle
paddled
paddles
paddling
pads
page
pages
paid
pail
pails
pain
pains
paint
painted
painting
paints
pair
pairs
pal
palace
palaces
pale
paler
palest
palm
palms
pals
pan
pancake
pancakes
panda
pandas
panic
pans
panther
panthers
pants
papa
paper
papers
parachute
parachutes
parade
parades
paradise
parcel
parcels
parent
parents
park
parked
parking
parks
parrot
parrots
part
parties
parts
party
pass
passed
passenger
passengers
passes
passing
past
pasta
pat
path
paths
pats
patted
patting
pause
paused
pauses
pausing
paw
paws
pay
paying
pays
pea
peace
peaceful
peach
peaches
peacock
peacocks
peak
peaks
peanut
peanuts
pear
pearl
pearls
pears
peas
pebble
pebbles
peck
pecked
pecking
pecks
pedal
pedaled
pedaling
pedals
peek
peeked
peeking
peeks
peel
peeled
peeling
peels
peep
peeped
peeping
peeps
peg
pegs
pelican
pelicans
pen
pencil
pencils
penguin
penguins
pennies
penny
pens
people
pepper
peppers
peppy
perch
perched
perches
perching
perfect
perhaps
perky
person
persons
pet
petal
petals
pets
phantom
phantoms
phew
phone
phones
photo
photos
phrase
phrases
piano
pianos
pick
picked
picking
pickle
pickles
picks
picnic
picnics
picture
pictures
pie
piece
pieces
pier
piers
pies
pig
pigeon
pigeons
piglet
piglets
pigs
pillow
pillows
pilot
pilots
pin
pinch
pinched
pinches
pinching
pine
pines
pink
pinned
pinning
pins
pint
pints
pipe
pipes
pirate
pirates
pit
pitch
pitched
pitches
pitching
pits
pixie
pixies
pizza
pizzas
place
placed
places
placing
plain
plainer
plainest
plains
plan
plane
planes
planet
planets
plank
planks
planned
planning
plans
plant
planted
planting
plants
plastic
plate
plates
platform
platforms
play
played
player
players
playing
plays
please
pleased
pleases
pleasing
plenty
plod
plodded
plodding
plods
plop
plopped
plopping
plops
plot
plots
plotted
plotting
plucky
plum
plummet
plummeted
plummeting
plummets
plump
plums
plunge
plunged
plunges
plunging
plus
plush
pluto
pocket
pockets
pod
pods
poem
poems
poet
poets
point
pointed
pointing
points
poke
poked
pokes
poking
polar
pole
poles
polish
polished
polishes
polishing
polite
pond
ponds
ponies
pony
poodle
poodles
pool
pools
poor
poorer
poorest
pop
popcorn
popped
poppies
popping
poppy
pops
porch
porches
port
ports
pose
posed
poses
posh
posing
possum
possums
post
posted
posting
posts
pot
potato
potatoes
potion
potions
pots
pouch
pouches
pounce
pounced
pounces
pouncing
pound
pounded
pounding
pounds
pour
poured
pouring
pours
pow
power
powers
practice
practiced
practices
practicing
prairie
prairies
praise
praised
praises
praising
prance
pranced
prances
prancing
prank
pranks
pray
prayed
praying
prays
present
presents
press
pressed
presses
pressing
pretend
pretended
pretending
pretends
prettier
prettiest
pretty
pretzel
pretzels
price
prices
prickly
prime
prince
princes
princess
princesses
print
printed
printing
prints
prize
prizes
problem
problems
promise
promised
promises
promising
proper
protect
protected
protecting
protects
proud
prouder
proudest
proudly
prove
proved
proves
proving
prowl
prowled
prowling
prowls
pudding
puddings
puddle
puddles
puff
puffed
puffin
puffing
puffins
puffs
puffy
pull
pulled
pulling
pulls
puma
pumas
pump
pumped
pumping
pumpkin
pumpkins
pumps
punch
punched
punches
punching
puny
pup
puppet
puppets
puppies
puppy
pups
pure
purer
purest
purple
purr
purred
purring
purrs
purse
purses
push
pushed
pushes
pushing
put
puts
putting
puzzle
puzzles
pyramid
pyramids
python
pythons
quack
quacked
quacking
quacks
quail
quails
quaint
quake
quaked
quakes
quaking
quarries
quarry
quarter
quarters
quartz
queasy
queen
queens
quest
question
questions
quests
queue
queues
quick
quicker
quickest
quickly
quiet
quieter
quietest
quietly
quill
quills
quilt
quilts
quirky
quit
quite
quits
quiver
quivered
quivering
quivers
quiz
quizzes
rabbit
rabbits
raccoon
raccoons
race
raced
racer
racers
races
racing
racket
rackets
radar
radars
radio
radios
radish
radishes
raft
rafts
rag
rage
raged
rages
ragged
raging
rags
rail
rails
railway
railways
rain
rainbow
rainbows
rained
raining
rains
rainy
raise
raised
raises
raisin
raising
raisins
ram
ramble
rambled
rambles
rambling
ramp
ramps
rams
ran
ranch
ranches
rang
ranger
rangers
rapid
rapidly
rare
rarer
rarest
rascal
rascals
rat
rather
rats
rattle
rattled
rattles
rattling
raven
ravens
raw
ray
rays
reach
reached
reaches
reaching
read
reading
reads
ready
real
really
reason
reasons
rebel
rebels
reckless
record
records
red
reed
reeds
reef
reefs
reel
reeled
reeling
reels
refuse
refused
refuses
refusing
regal
reindeer
relax
relaxed
relaxes
relaxing
release
released
releases
releasing
remain
remained
remaining
remains
remember
remembered
remembering
remembers
repeat
repeated
repeating
repeats
replied
replies
reply
replying
request
requests
rescue
rescued
rescues
rescuing
rest
rested
resting
restless
rests
return
returned
returning
returns
rhino
rhinos
rhyme
rhymed
rhymes
rhyming
rhythm
rhythms
rib
ribbon
ribbons
ribs
rice
rich
richer
richest
rickety
ridden
riddle
riddles
ride
rider
riders
rides
ridge
ridges
riding
right
rim
rims
ring
ringing
rings
rinse
rinsed
rinses
rinsing
riot
riots
rip
ripe
riper
ripest
ripped
ripping
ripple
rippled
ripples
rippling
rips
rise
risen
rises
rising
risk
risked
risking
risks
risky
river
rivers
road
roads
roam
roamed
roaming
roams
roar
roared
roaring
roars
roast
roasted
roasting
roasts
rob
robbed
robbing
robe
robes
robin
robins
robot
robots
robs
rock
rocked
rocket
rockets
rocking
rocks
rocky
rod
rode
rodeo
rodeos
rods
rogue
rogues
roll
rolled
roller
rollers
rolling
rolls
romp
romped
romping
romps
roof
roofs
room
rooms
rooster
roosters
root
roots
rope
ropes
rose
roses
rosy
rotten
rough
rougher
roughest
round
rounder
roundest
route
routes
row
rowdy
rows
royal
rub
rubbed
rubber
rubbing
rubies
rubs
ruby
rude
ruder
rudest
rug
rugged
rugs
ruin
ruins
rule
ruled
ruler
rulers
rules
ruling
rum
rumble
rumbled
rumbles
rumbling
rumor
rumors
run
rung
runner
runners
running
runs
rush
rushed
rushes
rushing
rust
rusted
rusting
rustle
rustled
rustles
rustling
rusts
rusty
rye
sack
sacks
sad
sadder
saddest
saddle
saddles
sadly
safari
safaris
safe
safely
safer
safest
safety
sag
saga
sagas
sage
sagged
sagging
sags
said
sail
sailed
sailing
sailor
sailors
sails
saint
saints
salad
salads
salmon
salt
salty
same
sand
sandal
sandals
sands
sandwich
sandwiches
sandy
sang
sank
sassy
sat
saturday
saturn
sauce
saucer
saucers
sauces
sausage
sausages
savage
save
saved
saves
saving
saw
say
saying
says
scale
scales
scamper
scampered
scampering
scampers
scan
scanned
scanning
scans
scare
scarecrow
scarecrows
scared
scares
scarf
scarier
scariest
scaring
scarlet
scarves
scary
scatter
scattered
scattering
scatters
scene
scenes
school
schools
scoop
scooped
scooping
scoops
scoot
scooted
scooter
scooters
scooting
scoots
score
scored
scores
scoring
scout
scouts
scramble
scrambled
scrambles
scrambling
scrape
scraped
scrapes
scraping
scratch
scratched
scratches
scratching
scream
screamed
screaming
screams
screech
screeched
screeches
screeching
screen
screens
scrub
scrubbed
scrubbing
scrubs
scruffy
scurried
scurries
scurry
scurrying
sea
seal
seals
search
searched
searches
searching
seas
season
seasons
seat
seats
second
seconds
secret
secrets
see
seed
seeds
seeing
seek
seeks
seem
seemed
seeming
seems
seen
sees
sell
sells
send
sending
sends
sent
september
serpent
serpents
serve
served
serves
serving
set
sets
setting
settle
settled
settles
settling
seven
seventy
several
sew
shabby
shack
shacks
shade
shades
shadow
shadows
shady
shaggy
shake
shaken
shakes
shaking
shaky
shall
shallow
shape
shapes
share
shared
shares
sharing
shark
sharks
sharp
sharper
sharpest
shatter
shattered
shattering
shatters
shave
shaved
shaves
shaving
she
shed
sheds
sheep
sheer
shelf
shell
shells
shelves
sheriff
sheriffs
shield
shields
shift
shifted
shifting
shifts
shimmer
shimmered
shimmering
shimmers
shine
shines
shinier
shiniest
shining
shiny
ship
ships
shirt
shirts
shiver
shivered
shivering
shivers
shock
shocked
shocking
shocks
shoe
shoes
shone
shook
shoot
shooting
shoots
shop
shopped
shopping
shops
shore
shores
short
shorter
shortest
shot
should
shoulder
shoulders
shout
shouted
shouting
shouts
shove
shoved
shoves
shoving
show
showed
shower
showers
showing
shown
shows
shrank
shriek
shrieked
shrieking
shrieks
shrill
shrimp
shrimps
shrink
shrinks
shrub
shrubs
shrug
shrugged
shrugging
shrugs
shudder
shuddered
shuddering
shudders
shuffle
shuffled
shuffles
shuffling
shut
shuts
shy
shyer
shyest
sick
side
sides
sideways
sigh
sighed
sighing
sighs
sight
sights
sign
signs
silence
silent
silk
silks
silky
sillier
silliest
silly
silver
simple
simpler
simplest
since
sing
singer
singers
singing
single
sings
sink
sinking
sinks
sip
sipped
sipping
sips
sir
siren
sirens
sister
sisters
sit
sits
sitting
six
sixty
size
sizes
sizzle
sizzled
sizzles
sizzling
skate
skated
skates
skating
skeleton
skeletons
sketch
sketched
sketches
sketching
ski
skid
skidded
skidding
skids
skied
skies
skiing
skill
skills
skim
skimmed
skimming
skims
skin
skinny
skins
skip
skipped
skipping
skips
skirt
skirts
skis
skull
skulls
skunk
skunks
sky
skyward
slam
slammed
slamming
slams
slap
slapped
slapping
slaps
sled
sleds
sleek
sleep
sleepier
sleepiest
sleeping
sleeps
sleepy
sleeve
sleeves
slept
slice
sliced
slices
slicing
slick
slid
slide
slides
sliding
slim
slimy
sling
slip
slipped
slipper
slippers
slippery
slipping
slips
slither
slithered
slithering
slithers
slope
slopes
sloth
sloths
slow
slowed
slower
slowest
slowing
slowly
slows
slug
slugs
sly
small
smaller
smallest
smart
smarter
smartest
smash
smashed
smashes
smashing
smell
smelled
smelling
smells
smile
smiled
smiles
smiling
smoke
smoked
smokes
smoking
smoky
smooth
smoother
smoothest
smug
snack
snacks
snail
snails
snake
snakes
snap
snapped
snapping
snappy
snaps
snarl
snarled
snarling
snarls
snatch
snatched
snatches
snatching
sneak
sneaked
sneaking
sneaks
sneaky
sneeze
sneezed
sneezes
sneezing
sniff
sniffed
sniffing
sniffs
snip
snipped
snipping
snips
snooze
snoozed
snoozes
snoozing
snore
snored
snores
snoring
snort
snorted
snorting
snorts
snow
snowball
snowballs
snowed
snowflake
snowflakes
snowing
snowman
snowmen
snows
snowy
snug
snuggle
snuggled
snuggles
snuggling
so
soak
soaked
soaking
soaks
soap
soaps
soar
soared
soaring
soars
sob
sobbed
sobbing
sobs
soccer
sock
socks
soda
sodas
sofa
sofas
soft
softer
softest
softly
soggy
solar
sold
soldier
soldiers
solid
solo
solve
solved
solves
solving
some
somebody
someday
somehow
someone
something
sometimes
somewhere
son
song
songs
sonic
sons
soon
sore
sorry
sort
sorted
sorting
sorts
sought
soul
souls
sound
sounded
sounding
sounds
soup
soups
sour
sourer
sourest
south
space
spaces
spade
spades
spare
spared
spares
sparing
spark
sparkle
sparkled
sparkles
sparkling
sparks
sparrow
sparrows
speak
speaker
speakers
speaking
speaks
spear
spears
special
sped
speed
speedier
speediest
speeding
speeds
speedy
spell
spelled
spelling
spells
spend
spends
spent
spice
spices
spicier
spiciest
spicy
spider
spiders
spike
spikes
spiky
spill
spilled
spilling
spills
spin
spine
spines
spinning
spins
spiral
spiraled
spiraling
spirals
spire
spires
spirit
spirits
spit
splash
splashed
splashes
splashing
splendid
split
splits
spoil
spoiled
spoiling
spoils
spoke
spoken
sponge
sponges
spook
spooked
spookier
spookiest
spooking
spooks
spooky
spoon
spoons
sport
sports
spot
spots
spotted
spotting
spotty
sprang
spray
sprayed
spraying
sprays
spread
spreads
spring
springing
springs
sprint
sprinted
sprinting
sprints
sprout
sprouted
sprouting
sprouts
spry
spud
spuds
spun
square
squares
squash
squashed
squashes
squashing
squawk
squawked
squawking
squawks
squeak
squeaked
squeaking
squeaks
squeaky
squeal
squealed
squealing
squeals
squeeze
squeezed
squeezes
squeezing
squid
squids
squirm
squirmed
squirming
squirms
squirrel
squirrels
squirt
squirted
squirting
squirts
squishy
stable
stables
stack
stacked
stacking
stacks
stage
stages
stair
stairs
stale
stall
stalled
stalling
stallion
stallions
stalls
stamp
stamps
stand
standing
stands
star
stare
stared
stares
starfish
staring
starlight
starry
stars
start
started
starting
startle
startled
startles
startling
starts
state
states
station
stations
statue
statues
stay
stayed
staying
stays
steadier
steadiest
steady
steak
steaks
steal
steals
steam
steamed
steaming
steams
steel
steep
steeper
steepest
steer
steered
steering
steers
stem
stems
step
stepped
stepping
steps
stern
stew
stews
stick
stickier
stickiest
sticks
sticky
stiff
stiffer
stiffest
still
stiller
stillest
sting
stings
stink
stinks
stinky
stir
stirred
stirring
stirs
stole
stolen
stomach
stomachs
stomp
stomped
stomping
stomps
stone
stones
stony
stood
stool
stools
stoop
stooped
stooping
stoops
stop
stopped
stopping
stops
store
stored
stores
stories
storing
stork
storks
storm
storms
stormy
story
stout
stove
stoves
straight
strange
stranger
strangers
strangest
strap
strapped
strapping
straps
straw
straws
stray
strayed
straying
strays
streak
streaks
stream
streams
street
streets
strength
stretch
stretched
stretches
stretching
stride
strides
strike
strikes
string
strings
stripe
stripes
strode
stroll
strolled
strolling
strolls
strong
stronger
strongest
struck
strum
strummed
strumming
strums
strut
struts
strutted
strutting
stubborn
stuck
student
students
studied
studies
study
studying
stuff
stuffed
stuffing
stuffs
stumble
stumbled
stumbles
stumbling
stump
stumps
stun
stung
stunned
stunning
stuns
stunt
stunts
sturdy
submarine
submarines
such
sudden
suddenly
sugar
sugars
suit
suits
sulky
sultan
sultans
summer
summers
summit
summits
sun
sunbeam
sunbeams
sunday
sung
sunk
sunlight
sunlit
sunnier
sunniest
sunny
sunrise
sunrises
suns
sunset
sunsets
sunshine
super
superb
supper
suppers
suppose
supposed
supposes
supposing
supreme
sure
surely
surf
surfed
surfing
surfs
surge
surged
surges
surging
surprise
surprised
surprises
surprising
survive
survived
survives
surviving
sushi
swallow
swallowed
swallowing
swallows
swam
swamp
swamps
swampy
swan
swans
swap
swapped
swapping
swaps
swarm
swarmed
swarming
swarms
sway
swayed
swaying
sways
swear
sweater
sweaters
sweaty
sweep
sweeping
sweeps
sweet
sweeter
sweetest
swell
swept
swerve
swerved
swerves
swerving
swift
swifter
swiftest
swiftly
swim
swimming
swims
swing
swinging
swings
swirl
swirled
swirling
swirls
swirly
swish
swished
swishes
swishing
swoon
swooned
swooning
swoons
swoop
swooped
swooping
swoops
swoosh
swooshed
swooshes
swooshing
sword
swords
swore
swung
syrup
syrups
system
systems
table
tables
taco
tacos
tadpole
tadpoles
tag
tagged
tagging
tags
tail
tailor
tailors
tails
take
taken
takes
taking
tale
tales
talk
talked
talking
talks
tall
taller
tallest
tame
tamed
tamer
tames
tamest
taming
tan
tangle
tangled
tangles
tangling
tangy
tank
tanks
tap
tape
tapes
tapped
tapping
taps
target
targets
tart
tarts
task
tasks
taste
tasted
tastes
tastier
tastiest
tasting
tasty
taught
tawny
taxi
taxis
tea
teach
teacher
teachers
teaches
teaching
teacup
teacups
team
teams
teapot
teapots
tear
tears
teas
tease
teased
teases
teasing
teddies
teddy
teeny
teeth
tell
telling
tells
temper
tempers
tempest
tempests
temple
temples
tempt
tempted
tempting
tempts
ten
tender
tennis
tense
tent
tents
terrible
terrific
terror
terrors
test
tests
than
thank
thanked
thanking
thanks
that
the
their
theirs
them
then
there
these
they
thick
thicker
thickest
thief
thieves
thin
thing
things
think
thinking
thinks
thinner
thinnest
third
thirsty
thirteen
thirty
this
thorn
thorns
thorny
those
though
thought
thoughts
thousand
thousands
thread
threads
three
threw
thrice
thrill
thrilled
thrilling
thrills
throat
throats
throb
throbbed
throbbing
throbs
throne
thrones
through
throw
throwing
thrown
throws
thrust
thumb
thumbs
thump
thumped
thumping
thumps
thunder
thundered
thundering
thunders
thursday
thus
tick
ticked
ticket
tickets
ticking
tickle
tickled
tickles
tickling
ticks
tide
tides
tidier
tidiest
tidy
tie
tied
ties
tiger
tigers
tight
tighter
tightest
tile
tiles
till
tilt
tilted
tilting
tilts
timber
timbers
time
timed
times
timid
timing
tin
tinier
tiniest
tinkle
tinkled
tinkles
tinkling
tins
tiny
tip
tipped
tipping
tips
tipsy
tiptoe
tiptoes
tire
tired
tires
tiring
to
toad
toads
toast
toasted
toasting
toasts
today
toddler
toddlers
toe
toes
toffee
toffees
tofu
together
token
tokens
told
toll
tolls
tomato
tomatoes
tomb
tombs
tomorrow
ton
tongue
tongues
tonight
tons
too
took
tool
tools
toot
tooted
tooth
tooting
toots
top
topple
toppled
topples
toppling
tops
topsy
torch
torches
tore
torn
tornado
tornadoes
torpedo
torrent
torrents
tortoise
tortoises
toss
tossed
tosses
tossing
total
totally
toucan
toucans
touch
touched
touches
touching
tough
tougher
toughest
tour
toured
touring
tourist
tourists
tours
tow
toward
towards
towed
towel
towels
tower
towers
towing
town
towns
tows
toxic
toy
toys
trace
traced
traces
tracing
track
tracks
tractor
tractors
trade
traded
trades
trading
traffic
trail
trails
train
trained
training
trains
tram
tramp
tramped
tramping
tramps
trams
trap
trapeze
trapezes
traps
travel
traveled
traveling
travels
tray
trays
tread
treasure
treasures
treat
treated
treating
treats
tree
trees
trek
trekked
trekking
treks
tremble
trembled
trembles
trembling
triangle
triangles
tribe
tribes
trick
tricked
tricking
trickle
trickled
trickles
trickling
tricks
tricky
tried
tries
trim
trimmed
trimming
trims
trio
trios
trip
triple
tripped
tripping
trips
troll
trolley
trolleys
trolls
troop
troops
trophies
trophy
tropical
trot
trots
trotted
trotting
trouble
troubled
troubles
troubling
trouser
trousers
trout
truck
trucks
trudge
trudged
trudges
trudging
true
truer
truest
truly
trumpet
trumpets
trundle
trundled
trundles
trundling
trunk
trunks
trust
trusted
trusting
trusts
trusty
truth
truths
try
trying
tub
tuba
tubas
tube
tubes
tubs
tuck
tucked
tucking
tucks
tuesday
tug
tugged
tugging
tugs
tulip
tulips
tumble
tumbled
tumbles
tumbling
tummies
tummy
tuna
tunas
tune
tunes
tunnel
tunnels
turbo
turkey
turkeys
turn
turned
turning
turnip
turnips
turns
turret
turrets
turtle
turtles
turvy
tusk
tusks
tutu
tutus
twelve
twenty
twice
twig
twigs
twilight
twin
twinkle
twinkled
twinkles
twinkling
twins
twirl
twirled
twirling
twirls
twist
twisted
twister
twisters
twisting
twists
twisty
twitch
twitched
twitches
twitching
two
tying
type
typed
types
typhoon
typhoons
typing
tyrant
tyrants
ugh
uglier
ugliest
ugly
ukulele
ukuleles
ultra
umbrella
umbrellas
umpire
umpires
uncanny
uncle
uncles
under
understand
undo
undone
uneasy
unfold
unfolded
unfolding
unfolds
unhappy
unicorn
unicorns
uniform
uniforms
union
unions
unit
unite
united
unites
uniting
units
universe
universes
unknown
unless
unload
unloaded
unloading
unloads
unlock
unlocked
unlocking
unlocks
unlucky
unpack
unpacked
unpacking
unpacks
unruly
unsafe
unseen
unsteady
untamed
untie
untied
unties
until
untying
unusual
unwind
unwinds
unwise
unzip
unzipped
unzipping
unzips
up
uphill
upon
upper
upright
uproar
upset
upside
upstairs
upward
upwards
uranus
urban
urchin
urchins
urge
urged
urgent
urges
urging
urn
urns
us
use
used
useful
useless
uses
using
usual
utmost
utter
utterly
vacation
vacations
vague
vain
vale
vales
valiant
valley
valleys
valve
valves
vampire
vampires
van
vanilla
vanish
vanished
vanishes
vanishing
vans
varied
varies
vary
varying
vase
vases
vast
vaster
vastest
vault
vaults
veer
veered
veering
veers
vegetable
vegetables
vehicle
vehicles
veil
veils
velocity
velvet
venture
ventured
ventures
venturing
venus
verse
verses
vertical
vertigo
very
vessel
vessels
vest
vests
vex
vexed
vexes
vexing
via
vicious
victories
victory
video
videos
view
views
viking
vikings
vile
villa
village
villages
villain
villains
villas
vine
vines
vintage
violet
violets
violin
violins
viper
vipers
vision
visions
visit
visited
visiting
visitor
visitors
visits
vista
vistas
vital
vivid
voice
voices
void
volcanic
volcano
volcanoes
vole
voles
volt
volts
vortex
vote
voted
votes
voting
vow
vowed
vowel
vowels
vowing
vows
voyage
voyages
vroom
vroomed
vrooming
vrooms
vulture
vultures
wackier
wackiest
wacky
waddle
waddled
waddles
waddling
wade
waded
wades
wading
wafer
wafers
waffle
waffles
wag
wagged
wagging
wagon
wagons
wags
wail
wailed
wailing
wails
waist
waists
wait
waited
waiter
waiters
waiting
waits
wake
wakes
waking
walk
walked
walking
walks
wall
wallabies
wallaby
wallet
wallets
wallow
wallowed
wallowing
wallows
walls
walnut
walnuts
walrus
walruses
waltz
waltzed
waltzes
waltzing
wand
wander
wandered
wandering
wanders
wands
want
wanted
wanting
wants
war
wardrobe
wardrobes
warm
warmed
warmer
warmest
warming
warms
warn
warned
warning
warns
warp
warped
warping
warps
warrior
warriors
wars
warthog
warthogs
wary
was
wash
washed
washes
washing
wasp
wasps
waste
wasted
wastes
wasting
watch
watched
watches
watching
water
watered
waterfall
waterfalls
watering
waters
watery
wave
waved
waves
waving
wavy
wax
waxy
way
ways
we
weak
weaker
weakest
wealth
wealthy
wear
wearier
weariest
wearing
wears
weary
weasel
weasels
weather
weave
weaves
weaving
web
webs
wed
wedding
weddings
wednesday
wee
weed
weeds
week
weekend
weekends
weeks
weep
weeping
weeps
weigh
weighed
weighing
weighs
weight
weightless
weights
weird
weirder
weirdest
welcome
welcomed
welcomes
welcoming
well
wells
went
wept
were
werewolf
werewolves
west
wet
wetter
wettest
whack
whacked
whacking
whacks
whale
whales
wham
what
whatever
wheat
whee
wheel
wheels
wheeze
wheezed
wheezes
wheezing
when
whenever
where
wherever
whether
which
whiff
while
whim
whimper
whimpered
whimpering
whimpers
whims
whine
whined
whines
whining
whip
whipped
whipping
whips
whir
whirl
whirled
whirling
whirlpool
whirlpools
whirls
whirlwind
whirlwinds
whirred
whirring
whirs
whisk
whisked
whisker
whiskers
whisking
whisks
whisper
whispered
whispering
whispers
whistle
whistled
whistles
whistling
white
whiter
whitest
whiz
whizz
whizzed
whizzes
whizzing
who
whoa
whole
whom
whoop
whooped
whooping
whoops
whoosh
whooshed
whooshes
whooshing
whose
why
wicked
wide
wider
widest
widow
widows
wife
wig
wiggle
wiggled
wiggles
wiggling
wiggly
wigs
wild
wilder
wildest
wildly
will
willow
willows
wilt
wilted
wilting
wilts
wily
win
wince
winced
winces
wincing
wind
windier
windiest
winding
windmill
windmills
window
windows
winds
windy
wine
wines
wing
wings
wink
winked
winking
winks
winner
winners
winning
wins
winter
winters
wintry
wipe
wiped
wipes
wiping
wire
wires
wiry
wisdom
wise
wisely
wiser
wisest
wish
wished
wishes
wishing
wisp
wispy
wit
witch
witches
with
within
without
witty
wives
wizard
wizards
wobble
wobbled
wobbles
wobblier
wobbliest
wobbling
wobbly
woe
woeful
wok
woke
woks
wolf
wolves
woman
wombat
wombats
women
won
wonder
wondered
wonderful
wondering
wonders
wondrous
wonky
woo
wood
wooden
woods
woody
wooed
woof
woofed
woofing
woofs
woohoo
wooing
wool
woolly
woos
woozier
wooziest
woozy
word
words
wordy
wore
work
worked
working
works
world
worlds
worm
worms
worn
worried
worries
worry
worrying
worse
worst
worth
worthy
would
wound
wove
woven
wow
wowed
wowing
wows
wrap
wrapped
wrapping
wraps
wrath
wreath
wreaths
wreck
wrecked
wrecking
wrecks
wren
wrench
wrenches
wrens
wrestle
wrestled
wrestles
wrestling
wriggle
wriggled
wriggles
wriggling
wrist
wrists
write
writer
writers
writes
writing
written
wrong
wrote
wry
xenon
xylophone
xylophones
yacht
yachts
yahoo
yak
yaks
yam
yams
yank
yanked
yanking
yanks
yap
yapped
yapping
yaps
yard
yards
yarn
yarns
yawn
yawned
yawning
yawns
yay
ye
yeah
year
yearn
yearned
yearning
yearns
years
yeast
yell
yelled
yelling
yellow
yells
yelp
yelped
yelping
yelps
yep
yes
yesterday
yet
yeti
yetis
yew
yews
yield
yielded
yielding
yields
yikes
yip
yipped
yippee
yipping
yips
yo
yodel
yodeled
yodeling
yodels
yoga
yogurt
yogurts
yolk
yolks
yonder
you
young
younger
youngest
your
yours
yourself
youth
youthful
youths
yowl
yowled
yowling
yowls
yoyo
yoyos
yuck
yucky
yum
yummier
yummiest
yummy
yup
yurt
yurts
zag
zagged
zagging
zags
zanier
zaniest
zany
zap
zapped
zapping
zaps
zeal
zealous
zebra
zebras
zen
zenith
zeniths
zeppelin
zeppelins
zero
zeros
zest
zestier
zestiest
zesty
zig
zigged
zigging
zigs
zigzag
zigzagged
zigzagging
zigzags
zillion
zinc
zing
zinged
zinging
zings
zinnia
zinnias
zip
zipped
zipper
zippers
zippier
zippiest
zipping
zippy
zips
zither
zithers
zodiac
zombie
zombies
zone
zones
zoo
zoom
zoomed
zooming
zooms
zoos
zucchini
