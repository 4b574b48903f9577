[noun person]
lover LUV-er, darling DAR-ling, baby BAY-bee, sweetheart SWEET-hart, bride BRIGHD, husband HUZ-bund
wife WIGHF / wives WIGHVZ, partner PART-ner, girlfriend GERL-frend, boyfriend BOY-frend, fool FOOL
valentine VAL-un-TIGHN, companion kum-PAN-yun, admirer ud-MIGH-er-er, lady LAY-dee, dancer DAN-ser +music
[noun body]
heart HART, lip LIP, cheek CHEEK, smile SMIGHL, shoulder SHOHL-der, finger FING-ger, fingertip FING-ger-TIP
eyelash IGH-lash, freckle FREK-ul, dimple DIM-pul, curl KERL
[noun thing]
ring RING, locket LAHK-ut, necklace NEK-lus, ribbon RIB-un, bouquet boo-KAY, gift GIFT, token TOH-kun
bracelet BRAYS-lut, keepsake KEEP-sayk
[noun clothing]
dress DRES, veil VAYL, gown GOWN, glove GLUV
[noun plant]
rose ROHZ, violet VIGH-uh-lut, tulip TOO-lup, petal PET-ul +wild
[noun words]
letter LET-er, promise PRAHM-us, vow VOW, poem POH-um, sonnet SAHN-ut, confession kun-FESH-un +faith
[noun sound]
heartbeat HART-beet, sigh SIGH +sorrow
[noun time]
wedding WED-ing, honeymoon HUN-ee-MOON, date DAYT
[noun habit]
kiss KIS, embrace em-BRAYS, glance GLANS, touch TUCH, romance ROH-mans, affair uh-FAIR, caress kuh-RES
[mass feeling]
love LUV, passion PASH-un, desire dih-ZIGH-er, devotion dih-VOH-shun, affection uh-FEK-shun, pleasure PLEZH-er
tenderness TEN-der-nus, beauty BYOO-tee, jealousy JEL-uh-see, bliss BLIS, delight dih-LIGHT, trust TRUST
fever FEE-ver, rapture RAP-cher, longing LAWNG-ing +sorrow, attraction uh-TRAK-shun, charm CHARM, lust LUST
temptation temp-TAY-shun +faith, emotion ih-MOH-shun
[mass thing]
perfume per-FYOOM, lipstick LIP-stik
[mass clothing]
lace LAYS, silk SILK

[modifier clothing thing]
satin SAT-un, velvet VEL-vut, wedding WED-ing
[adjective person body words habit feeling]
tender TEN-der, sweet SWEET, loving LUV-ing, faithful FAYTH-ful, jealous JEL-us, foolish FOO-lish
[adjective person body clothing plant]
lovely LUV-lee, pretty PRIT-ee, gorgeous GOR-jus, beautiful BYOO-tih-ful
[adjective person]
handsome HAN-sum, charming CHAR-ming, married MAIR-eed, devoted dih-VOH-tud, bashful BASH-ful, dear DEER
lovesick LUV-sik, loyal LOY-ul
[adjective words habit feeling time]
romantic roh-MAN-tik, secret SEE-krut, forbidden fer-BID-un, passionate PASH-uh-nut, true TROO
[adjective person habit body]
shy SHIGH, fickle FIK-ul, eager EE-ger

[state person > person body]
love LUV, adore uh-DOR, cherish CHAIR-ish, trust TRUST, desire dih-ZIGH-er, admire ud-MIGH-er, treasure TREZH-er
[verb person > person body]
kiss KIS, hold HOHLD / held HELD, touch TUCH, caress kuh-RES, cradle KRAY-dul
[verb person > person]
marry MAIR-ee, embrace em-BRAYS, hug HUG, tease TEEZ, tempt TEMPT, charm CHARM, please PLEEZ, seduce sih-DOOS
[verb person]
blush BLUSH, flirt FLERT, swoon SWOON, smile SMIGHL, cuddle KUD-ul, propose pruh-POHZ, kiss KIS, yearn YERN
[verb body]
flutter FLUT-er, tingle TING-gul
[how]
tenderly TEN-der-lee, sweetly SWEET-lee, madly MAD-lee
[heard]
babe BAYB, together tuh-GETH-er, marriage MAIR-ij, crush KRUSH, beloved bih-LUV-ud, sexy SEK-see
