[noun person]
hunter HUN-ter, farmer FAR-mer, shepherd SHEP-erd, ranger RAYN-jer
[noun animal]
wolf WUULF / wolves WUULVZ, fox FAHKS, deer DEER / deer DEER, bear BAIR, rabbit RAB-ut, horse HORS, lion LIGH-un
tiger TIGH-ger, snake SNAYK, frog FRAWG, badger BAJ-er, otter AHT-er, panther PAN-ther, pony POH-nee, goat GOHT
sheep SHEEP / sheep SHEEP, cow KOW, coyote kigh-OH-tee, squirrel SKWER-ul, beetle BEE-tul, lizard LIZ-erd
[noun bird]
bird BERD, sparrow SPAIR-oh, robin RAH-bun, crow KROH, hawk HAWK, eagle EE-gul, swan SWAHN, dove DUV +love
falcon FAL-kun, blackbird BLAK-berd, bee BEE, butterfly BUT-er-FLIGH, goose GOOS / geese GEES, lark LARK
[noun plant]
tree TREE, flower FLOW-er, willow WIL-oh, oak OHK, pine PIGHN, maple MAY-pul, cedar SEE-der, daisy DAY-zee
leaf LEEF / leaves LEEVZ, branch BRANCH, blossom BLAHS-um, vine VIGHN, fern FERN, thorn THORN, weed WEED, seed SEED
lily LIL-ee, poppy PAHP-ee, birch BERCH, root ROOT, thistle THIS-ul, lilac LIGH-lak, reed REED, bush BUUSH
[mass plant]
grass GRAS, moss MAWS, clover KLOH-ver, ivy IGH-vee, heather HETH-er, hay HAY, lavender LAV-un-der
[noun place]
forest FOR-ust, meadow MED-oh, valley VAL-ee, field FEELD, canyon KAN-yun, jungle JUNG-gul, cave KAYV, nest NEST
orchard OR-cherd, desert DEZ-ert, grove GROHV, pasture PAS-cher, barn BARN, swamp SWAHMP, marsh MARSH
[plural place]
woods WUUDZ
[mass place]
wilderness WIL-der-nus
[noun ground]
mountain MOWN-tun, hill HIL, prairie PRAIR-ee, ridge RIJ, hillside HIL-sighd, farm FARM, peak PEEK, rock RAHK
[mass ground]
earth ERTH, soil SOYL, mud MUD, dirt DERT, clay KLAY
[noun water]
river RIV-er, stream STREEM, lake LAYK, creek KREEK, pond PAHND, brook BRUUK, waterfall WAW-ter-FAWL
[noun thing]
stone STOHN, feather FETH-er, pebble PEB-ul, acorn AY-korn, boulder BOHL-der, log LAWG
[noun body]
wing WING, claw KLAW, paw PAW, tail TAYL
[mass idea]
nature NAY-cher

[modifier plant animal bird weather]
mountain MOWN-tun, desert DEZ-ert, prairie PRAIR-ee, forest FOR-ust
[adjective creature plant where weather body]
wild WIGHLD
[adjective plant place ground]
green GREEN, leafy LEE-fee, mossy MAW-see, lush LUSH, barren BAIR-un, fertile FER-tul
[adjective plant]
tangled TANG-guld, fragrant FRAY-grunt, thorny THOR-nee, withered WITH-erd, budding BUD-ing
[adjective ground]
rocky RAHK-ee, grassy GRAS-ee, muddy MUD-ee, rugged RUG-ud, steep STEEP
[adjective animal bird]
tame TAYM, timid TIM-ud, spotted SPAHT-ud, untamed un-TAYMD

[verb plant]
bloom BLOOM, blossom BLAHS-um, wither WITH-er, sprout SPROWT, rustle RUS-ul, wilt WILT
[verb plant feeling]
grow GROH / grew GROO / grown GROHN
[verb animal]
howl HOWL, growl GROWL, graze GRAYZ, hunt HUNT
[motion bird]
fly FLIGH / flew FLOO / flown FLOHN, soar SOR, flutter FLUT-er, glide GLIGHD, swoop SWOOP
[motion water drink]
flow FLOH, trickle TRIK-ul
[verb person > plant]
plant PLANT, gather GATH-er, pick PIK, harvest HAR-vust, water WAW-ter
[verb person > animal bird]
hunt HUNT, tame TAYM, trap TRAP, feed FEED / fed FED
