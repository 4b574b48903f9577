[noun person]
dreamer DREE-mer, sleeper SLEE-per, ghost GOHST +sorrow, phantom FAN-tum, watchman WAHCH-mun / watchmen WAHCH-mun
vampire VAM-pigh-er, witch WICH
[noun bird]
owl OWL +wild, raven RAY-vun +wild, bat BAT, moth MAWTH, firefly FIGH-er-FLIGH, nightingale NIGHT-un-GAYL +music
[noun animal]
cricket KRIK-ut +wild, monster MAHN-ster
[noun light]
moon MOON, star STAR, shadow SHAD-oh, comet KAHM-ut, planet PLAN-ut, moonbeam MOON-beem, eclipse ih-KLIPS
galaxy GAL-uk-see, constellation KAHN-stuh-LAY-shun, satellite SAT-uh-LIGHT, meteor MEE-tee-or
silhouette SIL-oo-ET, crescent KRES-unt, sunset SUN-set, spark SPARK
[mass light]
moonlight MOON-light, starlight STAR-light, darkness DARK-nus, twilight TWIGH-light, lamplight LAMP-light
candlelight KAN-dul-LIGHT, stardust STAR-dust, gloom GLOOM +sorrow
[noun fire]
ember EM-ber, flame FLAYM +love, torch TORCH, campfire KAMP-figh-er +wild
[noun time]
night NIGHT, evening EEV-ning, dawn DAWN
[mass time]
dusk DUSK, midnight MID-night, nightfall NIGHT-fawl, bedtime BED-tighm, nighttime NIGHT-tighm
[noun idea]
dream DREEM, nightmare NIGHT-mair, secret SEE-krut, mystery MIS-tuh-ree, spell SPEL, wish WISH
[mass feeling]
sleep SLEEP, slumber SLUM-ber, stillness STIL-nus, magic MAJ-ik, insomnia in-SAHM-nee-uh
[noun sound]
whisper WIS-per +love, lullaby LUL-uh-BIGH +music, hush HUSH, murmur MER-mer, footstep FUUT-step
[mass sound]
silence SIGH-luns
[noun clothing]
nightgown NIGHT-gown, cloak KLOHK
[plural clothing]
pajamas puh-JAH-muz

[modifier light sound weather vehicle bird]
midnight MID-night, evening EEV-ning
[adjective place ground water time light weather]
dark DARK, black BLAK, silent SIGH-lunt, eerie EER-ee, ghostly GOHST-lee
[adjective where time]
moonlit MOON-lit, starry STAR-ee, starlit STAR-lit, moonless MOON-lus, haunted HAWN-tud +sorrow
[adjective light fire]
dim DIM, pale PAYL, faint FAYNT, silvery SIL-ver-ee
[adjective creature]
sleepy SLEE-pee, drowsy DROW-zee, nocturnal nahk-TER-nul
[adjective person time]
sleepless SLEEP-lus, restless REST-lus

[verb creature place]
sleep SLEEP / slept SLEPT, dream DREEM, wake WAYK / woke WOHK / woken WOH-kun, doze DOHZ, slumber SLUM-ber
[verb person animal]
yawn YAWN, snore SNOR
[verb light fire]
glow GLOH, flicker FLIK-er, glimmer GLIM-er, twinkle TWING-kul, shimmer SHIM-er, gleam GLEEM
[verb person plant weather]
whisper WIS-per, murmur MER-mer
[verb person > words idea]
whisper WIS-per
[state light sound idea > person place]
haunt HAWNT +sorrow
[verb person > fire]
light LIGHT / lit LIT, dim DIM, kindle KIN-dul
[motion person animal light]
creep KREEP / crept KREPT, tiptoe TIP-toh, prowl PROWL
[heard]
asleep uh-SLEEP, awake uh-WAYK, goodnight guud-NIGHT, dreamt DREMT =dream
