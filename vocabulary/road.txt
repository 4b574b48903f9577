[noun person]
driver DRIGH-ver, traveler TRAV-ler, drifter DRIF-ter, rider RIGH-der, trucker TRUK-er, nomad NOH-mad
passenger PAS-un-jer, runaway RUN-uh-WAY, wanderer WAHN-der-er, pilot PIGH-lut, outlaw OWT-law, cowboy KOW-boy
[noun vehicle]
car KAR, train TRAYN, truck TRUK, wagon WAG-un, van VAN, plane PLAYN, bike BIGHK, engine EN-jun, trailer TRAY-ler
bicycle BIGH-sik-ul, airplane AIR-playn, caravan KAIR-uh-VAN, motor MOH-ter, boxcar BAHKS-kar, rocket RAHK-ut
[noun ground]
road ROHD, highway HIGH-way, trail TRAYL, track TRAK, path PATH, lane LAYN, border BOR-der, freeway FREE-way
railroad RAYL-rohd, route ROOT, detour DEE-tor, frontier frun-TEER, roadside ROHD-sighd, crossroad KRAWS-rohd
[mass ground]
gravel GRAV-ul, asphalt AS-fawlt
[mass weather]
dust DUST
[noun place]
motel moh-TEL, country KUN-tree, county KOWN-tee, airport AIR-port =port, depot DEE-poh, village VIL-ij, garage guh-RAHZH
[noun thing]
map MAP, ticket TIK-ut, suitcase SOOT-kays, wheel WEEL, tire TIGH-er, saddle SAD-ul, passport PAS-port =port
backpack BAK-pak, windshield WIND-sheeld, souvenir SOO-vuh-NEER, brake BRAYK, bag BAG
[mass thing]
luggage LUG-ij, gasoline GAS-uh-LEEN, diesel DEE-zul, fuel FYOO-ul
[noun clothing]
boot BOOT
[noun fixture]
sign SIGHN, signpost SIGHN-pohst =post, exit EG-zut
[noun light]
headlight HED-light, taillight TAYL-light, mirage muh-RAHZH
[noun time]
journey JER-nee, trip TRIP, mile MIGHL, vacation vay-KAY-shun
[noun words]
postcard POHST-kard =post
[noun idea]
adventure ud-VEN-cher, direction duh-REK-shun, destination DES-tuh-NAY-shun, escape ih-SKAYP
[mass feeling]
freedom FREE-dum, distance DIS-tuns, speed SPEED, motion MOH-shun

[modifier light sound fixture]
highway HIGH-way, roadside ROHD-sighd, motel moh-TEL
[adjective ground water]
winding WIGHN-ding, narrow NAIR-oh, crooked KRUUK-ud
[adjective where light sound]
distant DIS-tunt, faraway FAR-uh-WAY, foreign FOR-un, western WES-tern, southern SUTH-ern, northern NOR-thern
[adjective vehicle fixture thing]
rusty RUS-tee
[adjective vehicle animal]
fast FAST, swift SWIFT
[adjective person]
homesick HOHM-sik +home, wayward WAY-werd, reckless REK-lus, footloose FUUT-loos

[motion person]
drive DRIGHV / drove DROHV / driven DRIV-un, ride RIGHD / rode ROHD / ridden RID-un, travel TRAV-ul
wander WAHN-der, roam ROHM, ramble RAM-bul, hike HIGHK, hitchhike HICH-highk, escape ih-SKAYP
[motion vehicle]
roll ROHL, speed SPEED / sped SPED, race RAYS, swerve SWERV, rumble RUM-bul
[verb person vehicle]
arrive uh-RIGHV, depart dih-PART, return rih-TERN
[verb vehicle]
stall STAWL, idle IGH-dul
[verb person > vehicle]
drive DRIGHV / drove DROHV, ride RIGHD / rode ROHD
[verb person vehicle > ground water]
cross KRAWS, follow FAHL-oh
[verb person > clothing thing]
pack PAK, unpack un-PAK
[way]
abroad uh-BRAWD, northbound NORTH-bownd, far FAR
