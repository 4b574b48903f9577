# Words that are plainly made from one another, or from the same word, and so count as one. Each line
# is a family. It covers the forms of its words, but a compound or a form with its own entry has to
# be named. Words that only look alike, or whose link only a historian would know, don't belong here.
act actor action
alone loneliness lonely lonesome
anger angry
apology apologize
armor army
art artist
bake baker bakery
beg beggar
believe belief believer
beneath underneath
betray betrayal
bicycle bike
blood bleed bloody
breath breathe
celebrate celebration
child childhood
choose choice chosen
city citizen
class classic
coast coastal
command commander commandment
company companion
confess confession
confuse confusion
create creature
crumb crumble
danger dangerous
decide decision
defy defiant
despair desperate
destiny destination
devoted devotion
die dead deadline deadly death
different difference
dine diner dinner
distant distance
dry drought
eternal eternity
explode explosion
fail failure
fame famous
fingertip tiptoe
five fifteen fifty
food feed
fool foolish
four forty
free freedom freeway
freeze freezing frost frosty frozen
full fill
give gift
god goddess
gold golden
grand grandma
grief grieve
hand handkerchief handle handmade
harmony harmonica harmonize
hate hatred
heal health
hot heat
hunger hungry
ice icicle icy
imagine imagination
joy enjoy rejoice
judge judgment
kind kinda kindness
king kingdom
knee kneel
laugh laughter
law lawyer outlaw
lend loan
live alive life lifeboat lifetime lively
lose loser loss lost
mama mom
marry marriage married
memory remember
move motion movie
music musical musician
nature natural
neighbor neighborhood
nerve nervous
note notebook notice
one anyone everyone once someone
part apart depart
pass passenger passport past
patient patience
please pleasure
poet poem
poor poverty
poster lamppost postcard signpost
proud pride
railing railroad
real reality realize really
receive receipt
redeem redemption
rhythm rhythmic
ripe ripen
romance romantic
sail sailboat sailor
save safe savings savior
see sight
shade shadow
shame ashamed
sheep shepherd
silent silence silently
sing singer song
sit seat
spark sparkle
strong strength stronger strongest
study student
survive survivor
tell tale
tempt temptation
terror terrible
three third thirteen thirty
tide tidal
tourist detour
tragedy tragic
true truly truth
two twenty twice
urban suburb
war warrior
warm warmth
winter wintry
wise streetwise wisdom
wood driftwood wooden woods
young younger youngest youth
