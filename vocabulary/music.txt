[noun person]
singer SING-er, drummer DRUM-er, fiddler FID-ler, poet POH-ut, rapper RAP-er, band BAND, choir KWIGH-er +faith
player PLAY-er, musician myoo-ZISH-un, diva DEE-vuh, minstrel MIN-strul, composer kum-POH-zer, fan FAN
[noun instrument]
guitar gih-TAR, drum DRUM, piano pee-AN-oh, fiddle FID-ul, banjo BAN-joh, trumpet TRUM-put, flute FLOOT, horn HORN
violin VIGH-uh-LIN, cello CHEL-oh, harp HARP, organ OR-gun, bell BEL, saxophone SAK-suh-FOHN, cymbal SIM-bul
tambourine TAM-buh-REEN, radio RAY-dee-oh, jukebox JOOK-bahks, harmonica har-MAHN-ih-kuh, mandolin MAN-duh-LIN
record REK-erd, trombone trahm-BOHN, string STRING
[noun sound]
song SAWNG, tune TOON, melody MEL-uh-dee, rhythm RITH-um, beat BEET, chord KORD, chorus KOR-us, ballad BAL-ud
anthem AN-thum, note NOHT, echo EK-oh, voice VOYS, refrain rih-FRAYN, solo SOH-loh, duet doo-ET, waltz WAWLTS
symphony SIM-fuh-nee, serenade SAIR-uh-NAYD +love, groove GROOV, tango TANG-goh, tempo TEM-poh, bassline BAYS-lighn
[mass sound]
music MYOO-zik, harmony HAR-muh-nee, jazz JAZ, applause uh-PLAWZ, disco DIS-koh
[plural sound]
blues BLOOZ +sorrow
[noun words]
verse VERS, rhyme RIGHM, lyric LEER-ik, stanza STAN-zuh
[noun thing]
microphone MIGH-kruh-FOHN, album AL-bum, speaker SPEE-ker, cassette kuh-SET
[noun ground]
stage STAYJ
[noun place]
ballroom BAWL-room, studio STOO-dee-oh
[noun light]
spotlight SPAHT-light
[noun time]
concert KAHN-sert, party PAR-tee, dance DANS, encore AHN-kor, festival FES-tuh-vul
[mass feeling]
fame FAYM, talent TAL-unt

[adjective sound instrument]
loud LOWD, mellow MEL-oh, acoustic uh-KOO-stik, muted MYOO-tud
[adjective sound words]
catchy KACH-ee, funky FUNG-kee, soulful SOHL-ful, lively LIGHV-lee, rhythmic RITH-mik, classic KLAS-ik
[adjective person sound]
famous FAY-mus, musical MYOO-zih-kul

[verb person bird]
sing SING / sang SANG / sung SUNG, whistle WIS-ul, hum HUM
[verb person]
clap KLAP, croon KROON, perform per-FORM, rehearse rih-HERS, listen LIS-un, rap RAP, rhyme RIGHM, rock RAHK
harmonize HAR-muh-NIGHZ
[motion person light]
dance DANS, sway SWAY, swing SWING / swung SWUNG, twirl TWERL, waltz WAWLTS
[verb person > sound words]
sing SING / sang SANG, hum HUM, compose kum-POHZ, rehearse rih-HERS, chant CHANT
[verb person > instrument sound]
play PLAY, practice PRAK-tus
[verb person > instrument]
tune TOON
[verb sound instrument]
ring RING / rang RANG / rung RUNG, echo EK-oh, chime CHIGHM, resound rih-ZOWND
[how]
aloud uh-LOWD, loudly LOWD-lee, onstage ahn-STAYJ =on
[verb]
record rih-KORD, strum STRUM
