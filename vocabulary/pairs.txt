# Words that are often heard together. An answer is preferred if the next word, past any
# determiner, is among those after the colon, in any form. The grammar still has to allow it.
table: manners
family: tradition gossip
kitchen: table floor window sink door
garden: gate wall path
paper: lantern kite map bag
wooden: table chair floor door gate fence bridge bed
dusty: road trail shelf street
midnight: train moon rain
evening: star breeze shadow rain
morning: sun light dew train mist rain
summer: rain breeze sun storm sky heat rose
winter: wind sky sun snow storm moon
autumn: leaf wind rain sky
april: shower rain
city: light street noise traffic
neon: sign light glow
ocean: breeze
mountain: air lion
desert: wind rose
silver: moon spoon ring chain bell bullet
golden: ring sun light crown gate
leather: jacket boot glove
satin: dress gown ribbon
wedding: ring dress gown veil
iron: gate chain
dark: night cloud room alley sky water forest
silent: night street room
pale: moon light moonlight
starry: night
sleepless: night
lonely: night heart day hour song
broken: heart dream glass window mirror bone wing
shattered: dream glass mirror
empty: room street house hand arm promise pocket
faded: jeans memory rose
bitter: end wine coffee goodbye
sad: song story eye goodbye
cruel: joke word fate winter
wasted: year day youth
sweet: kiss word lip wine tea honey
tender: kiss touch heart mercy
true: story love romance
secret: lover love letter
deep: sea water ocean river
shallow: water
sunken: ship treasure
sandy: beach shore
salty: air tear breeze
wild: horse heart rose flower wind
green: grass field valley meadow
cold: wind night rain hand heart water winter
warm: breeze hand rain night
frozen: lake river heart ground
rainy: day night morning street
sunny: day morning afternoon
stormy: night
crowded: street room train bar
busy: street city
winding: road river path
distant: shore star land echo
fast: car train horse
hot: coffee tea soup
fresh: bread coffee fruit
ripe: peach cherry tomato
cheap: wine whiskey motel hotel
stolen: kiss moment car glance
lucky: penny day
holy: water ground fire
sacred: ground vow
eternal: flame love light
brave: soldier heart
fallen: angel hero
bloody: battle war
old: friend man story song house town habit
new: day song shoe beginning
little: girl boy bird town house
red: rose dress light
blue: sky moon jeans
white: flag dress dove
soft: voice skin light whisper
gentle: breeze rain hand voice
quiet: night town street
bright: light eye star day
heavy: heart rain chain cloud
long: road night day goodbye journey
endless: night road summer
open: road door sea window arm eye field
hidden: treasure
final: word chapter answer
sudden: storm
moon: rise glow shine
sun: rise shine sink
star: shine fall twinkle fade
shadow: fall dance creep
candle: flicker burn glow
fire: burn die
flame: flicker burn rise
ember: glow
wind: blow howl whisper
rain: fall pour
snow: fall
storm: rage gather pass
thunder: roll rumble
cloud: gather roll
wave: crash
tide: rise ebb
river: flow freeze
ship: sail sink drift
boat: drift float sink
leaf: fall rustle wither
flower: bloom grow
rose: bloom wither
bird: sing fly
wolf: howl
heart: ache break bleed flutter
hand: tremble shake
memory: fade linger
dream: fade vanish
bell: ring chime
siren: wail
train: roll arrive
door: creak
angel: sing fall
soldier: march fight
hold: hand
kiss: lip cheek bride
light: candle fire lantern torch lamp
sweep: floor street
fold: laundry
paint: wall picture fence
lock: house room
chase: dream shadow rainbow
follow: star river road dream trail
watch: sunset sunrise star wave rain
cross: border river bridge ocean street sea
sail: sea ocean
steer: ship boat
drive: car truck
pack: bag suitcase
catch: train bus fish
plant: seed tree
pick: flower daisy rose
bake: bread cake pie cookie
drink: wine whiskey coffee beer tea
pour: wine coffee whiskey tea
spend: money dollar fortune
pay: rent ransom
count: money penny coin
sing: song hymn ballad lullaby blues
hum: tune melody song
play: guitar piano song drum fiddle
write: letter poem story name
whisper: name secret prayer
keep: promise secret faith
break: habit chain window mirror glass
wear: dress crown mask coat
hear: voice music bell whisper
feel: pain rain heat
lose: faith hope
face: fear truth danger
bury: treasure secret
forgive: sinner enemy
defend: castle kingdom
