[noun person]
mother MUTH-er, father FAH-ther, sister SIS-ter, brother BRUTH-er, daughter DAW-ter, son SUN
neighbor NAY-ber, child CHIGHLD / children CHIL-drun, cousin KUZ-un, uncle UNG-kul, mama MAH-muh
daddy DAD-ee, family FAM-lee, grandma GRAND-mah, guest GEST, landlord LAND-lord +money, kid KID
[noun animal]
cat KAT, dog DAWG, kitten KIT-un, puppy PUP-ee, mouse MOWS / mice MIGHS, spider SPIGH-der
[noun thing]
blanket BLANG-kut, pillow PIL-oh +night, basket BAS-kut, ladder LAD-er, hammer HAM-er, needle NEE-dul
key KEE, clock KLAHK, book BUUK, box BAHKS, broom BROOM, toy TOY, doll DAHL, picture PIK-cher
photo FOH-toh, quilt KWILT, towel TOW-ul, bucket BUK-ut, pencil PEN-sul, vase VAYS, telephone TEL-uh-FOHN
[noun fixture]
table TAY-bul +food, window WIN-doh, door DOR, mirror MEER-er, curtain KER-tun, chair CHAIR, bed BED +night
cradle KRAY-dul, gate GAYT, fence FENS, wall WAWL, shelf SHELF / shelves SHELVZ, chimney CHIM-nee
sofa SOH-fuh, stove STOHV +food, cupboard KUB-erd, sink SINGK, dresser DRES-er, shutter SHUT-er
[noun clothing]
slipper SLIP-er, sweater SWET-er, apron AY-prun +food, sock SAHK, robe ROHB
[noun place]
house HOWS / houses HOWZ-uz, home HOHM, room ROOM, kitchen KICH-un +food, garden GAR-dun +wild, attic AT-ik
cellar SEL-er, hallway HAWL-way, cabin KAB-un, cottage KAHT-ij, bedroom BED-room, yard YARD, closet KLAHZ-ut
doorway DOR-way, basement BAYS-munt, hall HAWL
[noun ground]
floor FLOR, porch PORCH, roof ROOF, stair STAIR, carpet KAR-put, lawn LAWN, doorstep DOR-step
[noun fire]
lantern LAN-tern +night, candle KAN-dul +night, lamp LAMP +night, hearth HARTH, fireplace FIGH-er-PLAYS
[mass thing]
paper PAY-per, thread THRED, soap SOHP, furniture FER-nih-cher
[mass clothing]
laundry LAWN-dree, linen LIN-un
[plural habit]
manners MAN-erz +food
[noun habit]
habit HAB-ut, custom KUS-tum, chore CHOR, tradition truh-DISH-un
[mass habit]
gossip GAHS-up, chatter CHAT-er
[mass feeling]
comfort KUM-fert, warmth WORMTH, shelter SHEL-ter
[mass time]
childhood CHIGHLD-huud

[modifier habit]
table TAY-bul +food, family FAM-lee
[modifier fixture fire ground]
kitchen KICH-un, bedroom BED-room, attic AT-ik, garden GAR-dun
[modifier thing fire]
paper PAY-per
[modifier clothing]
cotton KAHT-un, flannel FLAN-ul
[adjective place]
cozy KOH-zee, tidy TIGH-dee, messy MES-ee, humble HUM-bul
[adjective fixture ground]
wooden WUUD-un, creaky KREE-kee, dusty DUS-tee, painted PAYN-tud
[adjective clothing]
folded FOHL-dud, woolen WUUL-un, handmade HAND-MAYD

[verb person > fixture thing clothing]
mend MEND, fix FIKS, wash WAHSH, clean KLEEN, paint PAYNT, polish PAHL-ish
[verb person > clothing]
fold FOHLD, sew SOH / sewed SOHD / sewn SOHN, iron IGH-ern
[verb person > place ground]
sweep SWEEP / swept SWEPT, scrub SKRUB
[verb person > place]
lock LAHK, build BILD / built BILT
[verb person > person]
welcome WEL-kum, visit VIZ-ut, raise RAYZ
[verb person]
knock NAHK, settle SET-ul, knit NIT
[verb fixture ground]
creak KREEK, rattle RAT-ul
