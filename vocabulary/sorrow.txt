[noun person]
widow WID-oh, orphan OR-fun, mourner MOR-ner, liar LIGH-er, loser LOO-zer, outcast OWT-kast, victim VIK-tum
[noun water]
tear TEER, teardrop TEER-drahp
[noun body]
scar SKAR +battle, bruise BROOZ +battle, wound WOOND +battle, bone BOHN, frown FROWN
[noun place]
grave GRAYV, graveyard GRAYV-yard, tomb TOOM, prison PRIZ-un, ruin ROO-un, cage KAYJ, hospital HAHS-pit-ul
[noun thing]
coffin KAW-fun, chain CHAYN, wreath REETH, handkerchief HANG-ker-chuf, bandage BAN-dij
[noun words]
goodbye guud-BIGH, farewell fair-WEL, lie LIGH, apology uh-PAHL-uh-jee, excuse ik-SKYOOS
[noun sound]
cry KRIGH, sob SAHB, moan MOHN, lament luh-MENT
[noun idea]
memory MEM-ree, mistake mih-STAYK, regret rih-GRET, loss LAWS, burden BER-dun, ending EN-ding, failure FAYL-yer
tragedy TRAJ-uh-dee, betrayal bih-TRAY-ul, disaster dih-ZAS-ter, curse KERS
[noun time]
funeral FYOON-rul
[plural thing]
ashes ASH-uz
[mass feeling]
sorrow SAR-oh, grief GREEF, pain PAYN, sadness SAD-nus, heartache HART-ayk +love, heartbreak HART-brayk +love
misery MIZ-er-ee, despair dih-SPAIR, shame SHAYM, guilt GILT, doubt DOWT, trouble TRUB-ul, anguish ANG-gwish
loneliness LOHN-lee-nus, absence AB-suns, pity PIT-ee, worry WER-ee, woe WOH, death DETH, remorse rih-MORS
emptiness EMP-tee-nus, madness MAD-nus, solitude SAHL-uh-TOOD, agony AG-uh-nee

[adjective person body time sound words]
sad SAD, lonely LOHN-lee, weary WEER-ee, mournful MORN-ful, lonesome LOHN-sum, tearful TEER-ful, bitter BIT-er
[adjective person body solid idea]
broken BROH-kun, shattered SHAT-erd, damaged DAM-ijd, ruined ROO-und
[adjective place vehicle ground words body]
empty EMP-tee, hollow HAHL-oh, vacant VAY-kunt
[adjective person place vehicle idea]
abandoned uh-BAN-dund, forgotten fer-GAHT-un, forsaken fer-SAY-kun, lost LAWST
[adjective person]
sorry SAR-ee, helpless HELP-lus, unhappy un-HAP-ee, guilty GIL-tee, numb NUM, sick SIK, heartless HART-lus
[adjective idea time words feeling]
tragic TRAJ-ik, cruel KROOL, painful PAYN-ful, hopeless HOHP-lus, wasted WAY-stud
[adjective time place weather]
bleak BLEEK, dreary DREER-ee, gloomy GLOO-mee, dismal DIZ-mul
[adjective plant creature]
dead DED
[adjective plant clothing light idea]
faded FAY-dud

[verb person]
cry KRIGH, weep WEEP / wept WEPT, grieve GREEV, mourn MORN, sob SAHB, suffer SUF-er, sigh SIGH, worry WER-ee
fail FAYL, apologize uh-PAHL-uh-JIGHZ
[verb creature plant fire feeling]
die DIGH
[verb body]
ache AYK, bleed BLEED / bled BLED, hurt HERT / hurt HERT, heal HEEL
[verb light sound idea feeling plant]
fade FAYD
[verb thing fixture body idea]
shatter SHAT-er, crumble KRUM-bul, break BRAYK / broke BROHK / broken BROH-kun
[state person > person place time body]
miss MIS
[state person > words habit idea]
regret rih-GRET
[verb person > person]
blame BLAYM, betray bih-TRAY, abandon uh-BAN-dun, hurt HERT / hurt HERT, deceive dih-SEEV, mourn MORN
[verb person > feeling idea thing]
bury BAIR-ee, lose LOOZ / lost LAWST
[heard]
ashamed uh-SHAYMD, apart uh-PART, ash ASH, tear TAIR / tore TOR / torn TORN
tearing TEER-ing =tear, tearing TAIR-ing =tear
