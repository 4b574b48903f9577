# Words that suit any subject.
[noun person]
friend FREND, man MAN / men MEN, woman WUUM-un =man / women WIM-un, girl GERL, boy BOY, teacher TEE-cher, doctor DAHK-ter
person PER-sun / people PEE-pul, writer RIGH-ter, painter PAYN-ter, actor AK-ter, master MAS-ter, giant JIGH-unt
leader LEE-der, keeper KEE-per, student STOO-dunt, clown KLOWN, nurse NERS, prince PRINS, artist AR-tust
[noun body]
hand HAND, eye IGH, face FAYS, arm ARM, head HED, body BAHD-ee, foot FUUT / feet FEET, mouth MOWTH, knee NEE
tongue TUNG, mind MIGHND, vein VAYN
[mass body]
skin SKIN, hair HAIR, breath BRETH
[noun clothing]
coat KOHT, hat HAT, shoe SHOO, shirt SHERT, jacket JAK-ut, sleeve SLEEV, mask MASK, skirt SKERT, sandal SAN-dul
[plural clothing]
clothes KLOHZ, jeans JEENZ
[noun thing]
pen PEN, ball BAWL, balloon buh-LOON, button BUT-un, puzzle PUZ-ul, magnet MAG-nut, package PAK-ij, nail NAYL
puppet PUP-ut, wire WIGH-er, crystal KRIS-tul, bubble BUB-ul, match MACH, notebook NOHT-buuk
[noun place]
world WERLD, school SKOOL, circus SER-kus, maze MAYZ, universe YOO-nuh-VERS, place PLAYS
[noun ground]
land LAND, edge EJ, ground GROWND
[noun water]
pool POOL
[noun light]
light LIGHT, color KUL-er, glow GLOH, reflection rih-FLEK-shun
[noun time]
day DAY, morning MOR-ning, year YEER, hour OW-er, moment MOH-munt, week WEEK, minute MIN-ut, weekend WEEK-end
afternoon AF-ter-NOON, lifetime LIGHF-tighm, future FYOO-cher, holiday HAHL-uh-DAY, birthday BERTH-day, month MUNTH
[noun sound]
sound SOWND, laugh LAF, shout SHOWT, scream SKREEM, roar ROR
[mass sound]
laughter LAF-ter
[noun words]
word WERD, story STOR-ee, name NAYM, question KWES-chun, answer AN-ser, message MES-ij, tale TAYL, joke JOHK
page PAYJ, riddle RID-ul, fable FAY-bul, legend LEJ-und, chapter CHAP-ter, lesson LES-un, language LANG-gwij, line LIGHN
[noun idea]
thought THAWT, idea igh-DEE-uh, plan PLAN, reason REE-zun, chance CHANS, choice CHOYS, game GAYM, pattern PAT-ern
life LIGHF / lives LIGHVZ, problem PRAHB-lum, illusion ih-LOO-zhun, surprise ser-PRIGHZ, notion NOH-shun
feeling FEE-ling, fantasy FAN-tuh-see, number NUM-ber, beginning bih-GIN-ing
[mass feeling]
joy JOY, truth TROOTH, wonder WUN-der, youth YOOTH, kindness KIGHND-nus, happiness HAP-ee-nus, fun FUN
confusion kun-FYOO-zhun, time TIGHM

[modifier solid light]
silver SIL-ver, golden GOHL-dun, crystal KRIS-tul
[modifier thing fixture]
iron IGH-ern, copper KAHP-er, plastic PLAS-tik
[modifier clothing]
leather LETH-er, denim DEN-um
[modifier light weather sound vehicle]
morning MOR-ning
[adjective creature solid where plant words sound idea habit]
old OHLD, new NOO, strange STRAYNJ, ancient AYN-chunt, little LIT-ul, perfect PER-fikt, familiar fuh-MIL-yer
[adjective creature solid place plant fire]
small SMAWL, big BIG, tiny TIGH-nee, great GRAYT
[adjective solid plant light bird]
red RED, blue BLOO, white WIGHT, yellow YEL-oh, gray GRAY, purple PER-pul, pink PINGK, brown BROWN, crimson KRIM-zun
scarlet SKAR-lut, amber AM-ber
[adjective person animal]
young YUNG, happy HAP-ee, lazy LAY-zee, crazy KRAY-zee, clever KLEV-er, tired TIGH-erd, nervous NER-vus, wise WIGHZ
free FREE, stubborn STUB-ern, careful KAIR-ful, careless KAIR-lus, friendly FREND-lee, anxious ANGK-shus, blind BLIGHND
patient PAY-shunt, curious KYER-ee-us, frantic FRAN-tik, graceful GRAYS-ful, playful PLAY-ful, weak WEEK, mad MAD
[adjective person words]
honest AH-nust, kind KIGHND, funny FUN-ee, silly SIL-ee, polite puh-LIGHT, rude ROOD
[adjective creature words idea time habit food]
good GUUD, bad BAD
[adjective sound weather light body words water]
soft SAWFT, gentle JEN-tul, steady STED-ee
[adjective person where time sound]
quiet KWIGH-ut, calm KAHM, peaceful PEES-ful
[adjective light fire time place body]
bright BRIGHT, brilliant BRIL-yunt
[adjective thing fixture clothing weather body]
heavy HEV-ee
[adjective thing idea plant body feeling]
fragile FRAJ-ul, precious PRESH-us
[adjective time ground words sound]
long LAWNG, endless END-lus, short SHORT
[adjective ground water fixture place body]
open OH-pun, wide WIGHD
[adjective thing place money feeling idea]
hidden HID-un
[adjective words idea habit sound]
simple SIM-pul, final FIGH-nul, favorite FAY-vrut, common KAHM-un
[adjective weather sound feeling]
sudden SUD-un
[adjective person plant fixture]
tall TAWL
[adjective vehicle sound water time]
slow SLOH
[adjective place fire vehicle]
burning BER-ning
[adjective thing vehicle money]
shiny SHIGH-nee
[adjective clothing]
ragged RAG-ud, tattered TAT-erd

[motion creature vehicle]
go GOH / went WENT / gone GAWN, come KUM / came KAYM, move MOOV, turn TERN
[motion person animal]
run RUN / ran RAN, walk WAWK, climb KLIGHM, jump JUMP, crawl KRAWL, stumble STUM-bul, leap LEEP / leaped LEEPT / leapt LEPT
[motion person weather light plant]
fall FAWL / fell FEL / fallen FAW-lun, tumble TUM-bul
[motion light water sound fire]
rise RIGHZ / rose ROHZ / risen RIZ-un
[motion person time]
slip SLIP
[verb creature]
wait WAYT, rest REST, hide HIGHD / hid HID / hidden HID-un, breathe BREETH, stand STAND / stood STUUD, sit SIT / sat SAT
[verb person]
laugh LAF, talk TAWK, speak SPEEK / spoke SPOHK / spoken SPOH-kun, shout SHOWT, scream SKREEM, stare STAIR, try TRIGH
wonder WUN-der, argue AR-gyoo, pretend prih-TEND, answer AN-ser, celebrate SEL-uh-BRAYT, hesitate HEZ-uh-TAYT, live LIV
[state person]
understand UN-der-STAND / understood UN-der-STUUD, care KAIR, agree uh-GREE, belong bih-LAWNG
[verb creature feeling light sound idea]
stay STAY, linger LING-ger, vanish VAN-ish, disappear DIS-uh-PEER, appear uh-PEER, remain rih-MAYN
[verb person body plant ground]
tremble TREM-bul, shake SHAYK / shook SHUUK / shaken SHAY-kun
[verb fire light place]
burn BERN
[verb time sound words weather]
end END, begin bih-GIN / began bih-GAN / begun bih-GUN, pass PAS
[verb time person weather feeling]
change CHAYNJ
[verb light water money]
sparkle SPAR-kul, glisten GLIS-un
[state idea words feeling]
matter MAT-er
[state person > creature solid light where plant]
see SEE / saw SAW / seen SEEN, notice NOH-tus
[state person > sound instrument bird words]
hear HEER / heard HERD
[state person > person feeling solid money drink]
want WAHNT, need NEED
[state person > person words place sound]
know NOH / knew NOO / known NOHN
[state person > person words time place sound body]
remember rih-MEM-ber, forget fer-GET / forgot fer-GAHT / forgotten fer-GAHT-un, recall rih-KAWL, imagine ih-MAJ-un
[verb person > feeling weather]
feel FEEL / felt FELT
[verb person > person thing money feeling place]
find FIGHND / found FOWND, seek SEEK / sought SAWT, discover dih-SKUV-er
[verb person > thing clothing money food]
take TAYK / took TUUK / taken TAY-kun, bring BRING / brought BRAWT, carry KAIR-ee, drop DRAHP, grab GRAB
throw THROH / threw THROO / thrown THROHN
[verb person > thing money words feeling]
keep KEEP / kept KEPT, hide HIGHD / hid HID, share SHAIR, offer AW-fer
[verb person > creature light idea]
chase CHAYS, follow FAHL-oh
[verb person > creature light fire weather water]
watch WAHCH
[verb person > person]
call KAWL, meet MEET / met MET, help HELP, thank THANGK, join JOYN, warn WORN, teach TEECH / taught TAWT
[verb person > person place]
leave LEEV / left LEFT
[verb person > words]
write RIGHT / wrote ROHT / written RIT-un, read REED / read RED, repeat rih-PEET, send SEND / sent SENT
[verb person > clothing]
wear WAIR / wore WOR / worn WORN
[verb person > thing fixture habit]
break BRAYK / broke BROHK
[verb person > animal bird vehicle]
catch KACH / caught KAWT
[verb person > thing food drink clothing]
make MAYK / made MAYD
[intent person]
try TRIGH, learn LERN, long LAWNG, hope HOHP, promise PRAHM-us, refuse rih-FYOOZ, dare DAIR, want WAHNT, decide dih-SIGHD
[intent creature plant light fire weather water sound]
start START, begin bih-GIN / began bih-GAN
