[noun person]
soldier SOHL-jer, warrior WOR-ee-er, enemy EN-uh-mee, hero HEER-oh, rebel REB-ul, fighter FIGH-ter, king KING
queen KWEEN, knight NIGHT, army AR-mee, rival RIGH-vul, traitor TRAY-ter, coward KOW-erd, tyrant TIGH-runt, spy SPIGH
champion CHAM-pee-un, guard GARD, general JEN-rul, archer AR-cher, boxer BAHK-ser, assassin uh-SAS-un, foe FOH
survivor ser-VIGH-ver, commander kuh-MAN-der, villain VIL-un, prisoner PRIZ-ner
[noun animal]
dragon DRAG-un
[noun thing]
sword SORD, shield SHEELD, arrow AIR-oh, bullet BUUL-ut, gun GUN, dagger DAG-er, spear SPEER, blade BLAYD, flag FLAG
cannon KAN-un, rifle RIGH-ful, banner BAN-er, weapon WEP-un, medal MED-ul, bomb BAHM, pistol PIS-tul, trigger TRIG-er
saber SAY-ber, grenade gruh-NAYD
[noun clothing]
helmet HEL-mut, crown KROWN, uniform YOO-nuh-FORM
[mass clothing]
armor AR-mer
[noun body]
fist FIST, knuckle NUK-ul, muscle MUS-ul
[mass body]
blood BLUD
[noun place]
castle KAS-ul, fortress FOR-trus, trench TRENCH, kingdom KING-dum, empire EM-pigh-er, dungeon DUN-jun, camp KAMP
arena uh-REE-nuh, nation NAY-shun
[noun ground]
battlefield BAT-ul-FEELD
[noun fixture]
barricade BAIR-uh-KAYD, throne THROHN
[noun fire]
fire FIGH-er, blaze BLAYZ, explosion ik-SPLOH-zhun
[noun time]
war WOR, battle BAT-ul, fight FIGHT, siege SEEJ, riot RIGH-ut, revolution REV-uh-LOO-shun
[noun idea]
victory VIK-tuh-ree, defeat dih-FEET, truce TROOS, struggle STRUG-ul, mission MISH-un, attack uh-TAK
[noun words]
threat THRET, command kuh-MAND, treaty TREE-tee, warning WOR-ning
[mass feeling]
courage KER-ij, anger ANG-ger, honor AHN-er, rage RAYJ, fury FYER-ee, revenge rih-VENJ, danger DAYN-jer, fear FEER
power POW-er, pride PRIGHD, valor VAL-er, terror TAIR-er, justice JUS-tus, hatred HAY-trud, strength STRENGTH
chaos KAY-ahs, panic PAN-ik

[adjective person animal body]
brave BRAYV, fierce FEERS, fearless FEER-lus, mighty MIGH-tee, bold BOHLD, angry ANG-gree, proud PROWD
wounded WOON-dud, savage SAV-ij, strong STRAWNG
[adjective person]
fallen FAW-lun, ruthless ROOTH-lus, defiant dih-FIGH-unt, noble NOH-bul, gallant GAL-unt, royal ROY-ul
[adjective thing time idea]
deadly DED-lee, fatal FAY-tul, bloody BLUD-ee, brutal BROO-tul, dangerous DAYN-jer-us

[verb person]
fight FIGHT / fought FAWT, surrender suh-REN-der, struggle STRUG-ul, survive ser-VIGHV, resist rih-ZIST
win WIN / won WUN, attack uh-TAK, prevail prih-VAYL, rally RAL-ee
[motion person]
march MARCH, charge CHARJ, retreat rih-TREET, advance ud-VANS, flee FLEE / fled FLED
[verb person > person place]
defend dih-FEND, conquer KAHNG-ker, capture KAP-cher, attack uh-TAK, guard GARD, destroy dih-STROY, protect pruh-TEKT
rule ROOL, surround suh-ROWND
[verb person > person feeling]
fight FIGHT / fought FAWT, battle BAT-ul, defeat dih-FEET, defy dih-FIGH, face FAYS
[verb person > place]
invade in-VAYD, raid RAYD
[verb fire vehicle]
explode ik-SPLOHD
[verb]
kill KIL, shoot SHOOT / shot SHAHT, strike STRIGHK / struck STRUK, hit HIT / hit HIT, beat BEET / beat BEET / beaten BEE-tun
