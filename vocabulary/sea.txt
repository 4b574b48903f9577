[noun person]
sailor SAY-ler, captain KAP-tun, pirate PIGH-rut, mermaid MER-mayd, diver DIGH-ver, swimmer SWIM-er, crew KROO
skipper SKIP-er, fisherman FISH-er-mun / fishermen FISH-er-mun, castaway KAST-uh-WAY, smuggler SMUG-ler
[noun animal]
whale WAYL, dolphin DAHL-fun, shark SHARK, seal SEEL, crab KRAB, oyster OY-ster, lobster LAHB-ster
fish FISH / fish FISH, turtle TER-tul, minnow MIN-oh, eel EEL, salmon SAM-un / salmon SAM-un
[noun bird]
gull GUL, seagull SEE-gul, pelican PEL-ih-kun, albatross AL-buh-TRAWS, heron HAIR-un
[noun vehicle]
ship SHIP, boat BOHT, ferry FAIR-ee, raft RAFT, vessel VES-ul, schooner SKOO-ner, canoe kuh-NOO, yacht YAHT
sailboat SAYL-boht, submarine SUB-muh-REEN, lifeboat LIGHF-boht, barge BARJ
[noun water]
sea SEE, ocean OH-shun, wave WAYV, tide TIGHD, bay BAY, current KER-unt, lagoon luh-GOON, harbor HAR-ber
channel CHAN-ul, whirlpool WERL-pool, ripple RIP-ul, undertow UN-der-TOH, cove KOHV
[mass water]
water WAW-ter, foam FOHM, surf SERF, spray SPRAY
[noun ground]
shore SHOR, beach BEECH, island IGH-lund, coast KOHST, reef REEF, deck DEK, pier PEER, dock DAHK, cliff KLIF
dune DOON, shoreline SHOR-lighn, horizon huh-RIGH-zun
[mass ground]
sand SAND
[noun thing]
anchor ANG-ker, sail SAYL, net NET, rope ROHP, shell SHEL, pearl PERL, oar OR, compass KUM-pus +road
paddle PAD-ul, rudder RUD-er, barrel BAIR-ul, seashell SEE-shel, hook HUUK
[mass thing]
cargo KAR-goh, driftwood DRIFT-wuud, coral KOR-ul, treasure TREZH-er +money
[mass plant]
seaweed SEE-weed, kelp KELP
[noun fixture]
mast MAST, lighthouse LIGHT-hows / lighthouses LIGHT-howz-uz, buoy BOO-ee, shipwreck SHIP-rek
[noun light]
beacon BEE-kun
[noun time]
voyage VOY-ij

[modifier weather sound light]
ocean OH-shun, harbor HAR-ber, island IGH-lund
[adjective water]
deep DEEP, shallow SHAL-oh, tidal TIGH-dul, choppy CHAHP-ee, foamy FOH-mee, murky MER-kee, glassy GLAS-ee
[adjective water weather body food]
salty SAWL-tee
[adjective vehicle thing ground]
sunken SUNG-kun
[adjective ground place]
sandy SAN-dee, coastal KOH-stul, tropical TRAHP-ih-kul
[adjective person vehicle]
stranded STRAN-dud, shipwrecked SHIP-rekt
[adjective person]
seasick SEE-sik
[adjective vehicle]
leaky LEE-kee

[motion person vehicle]
sail SAYL, drift DRIFT, float FLOHT
[motion person animal]
swim SWIM / swam SWAM / swum SWUM, dive DIGHV / dived DIGHVD / dove DOHV, wade WAYD, paddle PAD-ul
[verb person vehicle light]
sink SINGK / sank SANGK / sunk SUNGK
[verb person]
drown DROWN, fish FISH, row ROH
[verb water]
crash KRASH, swell SWEL, ripple RIP-ul, surge SERJ, splash SPLASH, churn CHERN, ebb EB
[verb person > vehicle]
steer STEER, anchor ANG-ker, launch LAWNCH, board BORD
[verb person > water]
sail SAYL, navigate NAV-uh-GAYT, chart CHART
[way]
ashore uh-SHOR, overboard OH-ver-BORD, offshore awf-SHOR
