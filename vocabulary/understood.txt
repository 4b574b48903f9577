# Words that are understood in the writer's lines, with their forms, but not used in answers.
[verb]
get GET / got GAHT / gotten GAHT-un, give GIV / gave GAYV / given GIV-un, think THINGK / thought THAWT, let LET / let LET
tell TEL / told TOHLD, put PUUT / put PUUT, set SET / set SET, cut KUT / cut KUT, shut SHUT / shut SHUT, quit KWIT / quit KWIT
mean MEEN / meant MENT, become bih-KUM / became bih-KAYM, show SHOH / showed SHOHD / shown SHOHN, lay LAY / laid LAYD
lead LEED / led LED, draw DRAW / drew DROO / drawn DRAWN, choose CHOOZ / chose CHOHZ / chosen CHOH-zun, dig DIG / dug DUG
hang HANG / hung HUNG, spin SPIN / spun SPUN, stick STIK / stuck STUK, bend BEND / bent BENT, slide SLIGHD / slid SLID
swear SWAIR / swore SWOR / sworn SWORN, spread SPRED / spread SPRED, cling KLING / clung KLUNG, sting STING / stung STUNG
wind WIGHND / wound WOWND, bind BIGHND / bound BOWND, weave WEEV / wove WOHV / woven WOH-vun, split SPLIT / split SPLIT
spit SPIT / spat SPAT, burst BERST / burst BERST, cast KAST / cast KAST, fit FIT, grind GRIGHND, overcome OH-ver-KUM / overcame OH-ver-KAYM
look LUUK, use YOOZ, ask ASK, seem SEEM, stop STAHP, open OH-pun, close KLOHZ, happen HAP-un
reach REECH, pull PUUL, push PUUSH, fill FIL, hate HAYT, wish WISH, lie LIGH, guess GES, step STEP
lift LIFT, lean LEEN, tie TIGH, wrap RAP, search SERCH, explain ik-SPLAYN, prove PROOV
realize REE-uh-LIGHZ, recognize REK-ug-NIGHZ, remind rih-MIGHND, deserve dih-ZERV, deny dih-NIGH
allow uh-LOW, enjoy en-JOY, expect ik-SPEKT, suppose suh-POHZ, continue kun-TIN-yoo, finish FIN-ish, enter EN-ter, last LAST
create kree-AYT, erase ih-RAYS, replace rih-PLAYS, release rih-LEES, receive rih-SEEV, reveal rih-VEEL, ignore ig-NOR, add AD
admit ud-MIT, accept ak-SEPT, respect rih-SPEKT, connect kuh-NEKT, control kun-TROHL, collide kuh-LIGHD, divide dih-VIGHD
complain kum-PLAYN, confuse kun-FYOOZ, amaze uh-MAYZ, bother BAHTH-er, handle HAN-dul, manage MAN-ij, measure MEZH-er
check CHEK, crack KRAK, kick KIK, tap TAP, snap SNAP, slam SLAM, drag DRAG, press PRES, squeeze SKWEEZ, twist TWIST, toss TAWS
wave WAYV, wipe WIGHP, yell YEL, nod NAHD, grin GRIN, gaze GAYZ, point POYNT, trace TRAYS, scatter SKAT-er, stretch STRECH
scare SKAIR, fear FEER, doubt DOWT, mind MIGHND, act AKT, fake FAYK, mess MES, pop PAHP, skip SKIP, rip RIP, pound POWND
bounce BOWNS, flip FLIP, choke CHOHK, circle SER-kul, carve KARV, claim KLAYM, land LAND, sound SOWND, name NAYM, plan PLAN
smell SMEL, sweat SWET, stain STAYN, dress DRES, flash FLASH, roar ROR, bark BARK, text TEKST, test TEST, study STUD-ee
unfold un-FOHLD, ignite ig-NIGHT, inspire in-SPIGH-er, relax rih-LAKS, rescue RES-kyoo, bow BOW, crush KRUSH
desert dih-ZERT, rebel rih-BEL
[heard]
say SAY, says SEZ =say, said SED =say, saying SAY-ing =say, close KLOHS, live LIGHV, tears TAIRZ =tear
likes LIGHKS =like, liked LIGHKT =like, liking LIGH-king =like, hearted HAR-tud, lead LED
better BET-er =good, best BEST =good, worse WERS =bad, worst WERST =bad, first FERST, next NEKST, other UTH-er, others UTH-erz
same SAYM, half HAF, whole HOHL, right RIGHT, several SEV-rul, third THERD, four FOR, five FIGHV, six SIKS
eight AYT, nine NIGHN, ten TEN, eleven ih-LEV-un, twelve TWELV, thirteen ther-TEEN, fifteen fif-TEEN, sixteen siks-TEEN
seventeen SEV-un-TEEN, thirty THER-tee, forty FOR-tee, fifty FIF-tee, zero ZEER-oh, well WEL, really REE-lee, soon SOON
tomorrow tuh-MAR-oh, yesterday YES-ter-DAY, someday SUM-day, everyday EV-ree-DAY, ago uh-GOH, noon NOON, forward FOR-werd
monday MUN-day, tuesday TOOZ-day, wednesday WENZ-day, thursday THERZ-day, friday FRIGH-day, saturday SAT-er-DAY
alive uh-LIGHV, afraid uh-FRAYD, aware uh-WAIR, aside uh-SIGHD, born BORN, worth WERTH, rather RATH-er, truly TROO-lee
finally FIGH-nuh-lee, simply SIM-plee, probably PRAH-buh-blee, exactly ig-ZAKT-lee, happily HAP-uh-lee, upstairs up-STAIRZ =up
upside UP-sighd =up, despite dih-SPIGHT, throughout throo-OWT, stuff STUF, folks FOHKS, police puh-LEES
longer LAWNG-ger, longest LAWNG-gust, stronger STRAWNG-ger, strongest STRAWNG-gust, younger YUNG-ger, youngest YUNG-gust
further FER-ther =far, farther FAR-ther =far, burnt BERNT =burn, bye BIGH, whoa WOH, kinda KIGHN-duh, ya yuh =you, y'all YAWL =you
learnt LERNT =learn, spilt SPILT =spill, spoilt SPOYLT =spoil, spelt SPELT =spell, smelt SMELT =smell, leant LENT =lean
sprang SPRANG =spring, sprung SPRUNG =spring, swollen SWOH-lun =swell, molten MOHL-tun =melt
[adjective]
high HIGH, low LOH, hard HARD, easy EE-zee, real REEL, wrong RAWNG, fine FIGHN, nice NIGHS, full FUUL, late LAYT, large LARJ
early ER-lee, ready RED-ee, sure SHER, safe SAYF, clear KLEER, clean KLEEN, quick KWIK, glad GLAD, tight TIGHT, loose LOOS
thin THIN, thick THIK, sharp SHARP, smooth SMOOTH, rough RUF, tough TUF, straight STRAYT, round ROWND, flat FLAT, fair FAIR
bare BAIR, plain PLAYN, rare RAIR, false FAWLS, huge HYOOJ, fat FAT, smart SMART, dumb DUM, cute KYOOT, vain VAYN, sore SOR
able AY-bul, single SING-gul, double DUB-ul, certain SER-tun, special SPESH-ul, different DIF-runt, human HYOO-mun
ugly UG-lee, stupid STOO-pud, dizzy DIZ-ee, naked NAY-kud, normal NOR-mul, possible PAHS-uh-bul, insane in-SAYN
impossible im-PAHS-uh-bul, important im-POR-tunt, wonderful WUN-der-ful, terrible TAIR-uh-bul, awful AW-ful, complete kum-PLEET
invisible in-VIZ-uh-bul, ordinary OR-duh-NAIR-ee, serious SEER-ee-us, desperate DES-prut, natural NACH-rul, unknown un-NOHN
selfish SEL-fish, useless YOOS-lus, scary SKAIR-ee, solid SAHL-ud, private PRIGH-vut, grand GRAND
[noun]
thing THING, way WAY, side SIGHD, part PART, top TAHP, bottom BAHT-um, middle MID-ul, center SEN-ter, front FRUNT, piece PEES
lot LAHT, bit BIT, sort SORT, type TIGHP, case KAYS, fact FAKT, sense SENS, space SPAYS, shape SHAYP, size SIGHZ, form FORM
hole HOHL, spot SPAHT, mark MARK, view VYOO, sight SIGHT, scene SEEN, style STIGHL, state STAYT, age AYJ, weight WAYT
second SEK-und, hundred HUN-drud, thousand THOW-zund, million MIL-yun, billion BIL-yun, century SEN-chuh-ree, pair PAIR
couple KUP-ul, guy GIGH, mom MAHM, dad DAD, papa PAH-puh, parent PAIR-unt, team TEEM, group GROOP, class KLAS, company KUMP-nee
self SELF / selves SELVZ, law LAW, crime KRIGHM, jail JAYL, fault FAWLT, sake SAYK, cause KAWZ, trick TRIK, risk RISK, force FORS
art ART, movie MOO-vee, film FILM, screen SKREEN, computer kum-PYOO-ter, television TEL-uh-VIZH-un, video VID-ee-oh, list LIST
history HIS-tuh-ree, system SIS-tum, energy EN-er-jee, gravity GRAV-uh-tee, pressure PRESH-er, purpose PER-pus, limit LIM-ut
attention uh-TEN-shun, action AK-shun, situation SICH-oo-AY-shun, conversation KAHN-ver-SAY-shun, decision dih-SIZH-un
imagination ih-MAJ-uh-NAY-shun, generation JEN-uh-RAY-shun, celebration SEL-uh-BRAY-shun, reality ree-AL-uh-tee, mood MOOD
difference DIF-runs, medicine MED-uh-sun, poison POY-zun, drug DRUG, pill PIL, cure KYER, disease dih-ZEEZ, health HELTH
ceiling SEE-ling, seat SEET, desk DESK, couch KOWCH, sheet SHEET, frame FRAYM, ink INGK, wood WUUD, metal MET-ul, oil OYL
gas GAS, tape TAYP, knot NAHT, beam BEEM, heel HEEL, wrist RIST, chin CHIN, belly BEL-ee, nerve NERV, pulse PULS, spine SPIGHN
animal AN-uh-mul, creature KREE-cher, beast BEEST, pig PIG, duck DUK, monkey MUNG-kee, elephant EL-uh-funt, photograph FOH-tuh-GRAF
surface SER-fus, level LEV-ul, square SKWAIR, inch INCH, phrase FRAYZ, vowel VOW-ul, syllable SIL-uh-bul, disguise dis-GIGHZ
throat THROHT, chest CHEST, neck NEK, leg LEG, ear EER, tooth TOOTH / teeth TEETH, lung LUNG, toe TOH, thumb THUM
pane PAYN, ankle ANG-kul, elbow EL-boh, hip HIP, nose NOHZ, brain BRAYN, bow BOH
