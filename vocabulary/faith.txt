[noun person]
angel AYN-jul, devil DEV-ul, saint SAYNT, sinner SIN-er, preacher PREE-cher, priest PREEST, prophet PRAHF-ut, god GAHD
pilgrim PIL-grum +road, believer bih-LEE-ver, savior SAYV-yer, demon DEE-mun, monk MUNGK, nun NUN, martyr MAR-ter
pastor PAS-ter, disciple dih-SIGH-pul, goddess GAHD-us, lord LORD, spirit SPEER-ut
[noun animal]
lamb LAM, serpent SER-punt
[noun body]
soul SOHL
[noun place]
church CHERCH, chapel CHAP-ul, temple TEM-pul, cathedral kuh-THEE-drul, shrine SHRIGHN, abbey AB-ee
[mass place]
heaven HEV-un, hell HEL, paradise PAIR-uh-DIGHS
[noun fixture]
altar AWL-ter, steeple STEE-pul, pew PYOO, cross KRAWS, idol IGH-dul
[noun thing]
bible BIGH-bul, rosary ROH-zuh-ree, chalice CHAL-us, relic REL-ik
[noun light]
halo HAY-loh
[noun words]
prayer PRAIR, sermon SER-mun, blessing BLES-ing, gospel GAHS-pul, scripture SKRIP-cher, commandment kuh-MAND-munt
[noun sound]
hymn HIM +music, psalm SAHM, hallelujah HAL-uh-LOO-yuh
[noun idea]
miracle MEER-ih-kul, sin SIN, vision VIZH-un, omen OH-mun, sacrifice SAK-ruh-FIGHS, religion rih-LIJ-un
[noun habit]
ritual RICH-oo-ul
[noun time]
sabbath SAB-uth, sunday SUN-day
[mass feeling]
faith FAYTH, grace GRAYS, mercy MER-see, hope HOHP, glory GLOR-ee, peace PEES, salvation sal-VAY-shun, fate FAYT
forgiveness fer-GIV-nus, redemption rih-DEMP-shun, virtue VER-choo, wisdom WIZ-dum, praise PRAYZ, belief bih-LEEF
eternity ih-TER-nuh-tee, compassion kum-PASH-un, destiny DES-tuh-nee, judgment JUJ-munt, patience PAY-shuns

[adjective where words fire light time sound thing]
holy HOH-lee, sacred SAY-krud
[adjective feeling light fire]
eternal ih-TER-nul, divine dih-VIGHN, heavenly HEV-un-lee, pure PYER, everlasting EV-er-LAS-ting
[adjective person body habit]
wicked WIK-ud, sinful SIN-ful, righteous RIGH-chus, mortal MOR-tul, pious PIGH-us, evil EE-vul, innocent IN-uh-sunt
[adjective person]
chosen CHOH-zun, grateful GRAYT-ful, devout dih-VOWT
[adjective words sound time]
solemn SAHL-um

[verb person]
pray PRAY, kneel NEEL / knelt NELT, preach PREECH, confess kun-FES, repent rih-PENT, rejoice rih-JOYS, sin SIN
worship WER-shup, testify TES-tuh-FIGH
[state person]
believe bih-LEEV
[verb person > person]
bless BLES, forgive fer-GIV / forgave fer-GAYV / forgiven fer-GIV-un, praise PRAYZ, redeem rih-DEEM, save SAYV
baptize BAP-tighz, judge JUJ, guide GIGHD, heal HEEL, deliver dih-LIV-er
[motion person]
ascend uh-SEND
[heard]
amen ay-MEN, jesus JEE-zus, christmas KRIS-mus, damn DAM
