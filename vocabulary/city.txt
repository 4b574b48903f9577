[noun person]
stranger STRAYN-jer, crowd KROWD, mayor MAY-er, cop KAHP, tourist TOR-ust +road, commuter kuh-MYOO-ter
vendor VEN-der, tenant TEN-unt, gangster GANG-ster, hustler HUS-ler +money, janitor JAN-uh-ter, citizen SIT-uh-zun
[noun bird]
pigeon PIJ-un
[noun animal]
rat RAT
[noun place]
city SIT-ee, town TOWN, alley AL-ee, station STAY-shun +road, tower TOW-er, park PARK, subway SUB-way, bar BAR
building BIL-ding, apartment uh-PART-munt, tunnel TUN-ul, gutter GUT-er, hotel hoh-TEL, club KLUB +music
cafe ka-FAY +food, lobby LAHB-ee, plaza PLAH-zuh, warehouse WAIR-hows / warehouses WAIR-howz-uz, suburb SUB-erb
neighborhood NAY-ber-HUUD, theater THEE-uh-ter, arcade ar-KAYD, museum myoo-ZEE-um, elevator EL-uh-VAY-ter
[noun ground]
street STREET, sidewalk SIGHD-wawk, corner KOR-ner, avenue AV-uh-NOO, bridge BRIJ +road, rooftop ROOF-tahp
boulevard BUUL-uh-VARD, block BLAHK, curb KERB, platform PLAT-form, balcony BAL-kuh-nee, skyline SKIGH-lighn
[mass ground]
pavement PAYV-munt, concrete KAHN-kreet
[noun vehicle]
taxi TAK-see, cab KAB, bus BUS +road, trolley TRAHL-ee, limousine LIM-uh-ZEEN, ambulance AM-byuh-luns
[noun fixture]
billboard BIL-bord, statue STACH-oo, fountain FOWN-tun, bench BENCH, lamppost LAMP-pohst =post, skyscraper SKIGH-skray-per
storefront STOR-frunt, railing RAY-ling
[noun thing]
brick BRIK, cigarette SIG-uh-RET, poster POH-ster, newspaper NOOZ-pay-per, camera KAM-ruh, phone FOHN
[mass thing]
trash TRASH, litter LIT-er, steel STEEL, garbage GAR-bij
[noun light]
streetlight STREET-light, signal SIG-nul
[mass light]
neon NEE-ahn
[mass weather]
smoke SMOHK, smog SMAHG, steam STEEM
[noun sound]
siren SIGH-run, alarm uh-LARM, noise NOYZ
[mass sound]
traffic TRAF-ik +road, static STAT-ik
[noun words]
headline HED-lighn, rumor ROO-mer, slogan SLOH-gun
[mass words]
graffiti gruh-FEE-tee, news NOOZ
[noun habit]
fashion FASH-un, scandal SKAN-dul, parade puh-RAYD

[modifier light sound ground habit weather]
city SIT-ee, downtown DOWN-town
[modifier light fixture]
neon NEE-ahn, subway SUB-way
[modifier fixture place]
concrete KAHN-kreet, marble MAR-bul
[adjective place ground vehicle]
crowded KROW-dud, busy BIZ-ee, noisy NOY-zee, dirty DER-tee, grimy GRIGH-mee, smoky SMOH-kee
[adjective place habit sound]
urban ER-bun, modern MAH-dern, public PUB-lik
[adjective light sound instrument]
electric ih-LEK-trik
[adjective person]
homeless HOHM-lus, streetwise STREET-wighz, faceless FAYS-lus

[motion person vehicle]
rush RUSH, hurry HER-ee, cruise KROOZ +road
[motion person]
stroll STROHL, strut STRUT, hustle HUS-ul, commute kuh-MYOOT
[verb person]
loiter LOY-ter, smoke SMOHK
[verb sound]
blare BLAIR, wail WAYL
[verb place light]
buzz BUZ
[verb person > vehicle]
park PARK, hail HAYL
[way]
downtown DOWN-town, uptown UP-town =up, underground UN-der-GROWND
