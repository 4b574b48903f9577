[noun weather]
storm STORM, cloud KLOWD, breeze BREEZ, wind WIND, blizzard BLIZ-erd, shower SHOW-er, gale GAYL +sea, flood FLUD
hurricane HER-uh-KAYN, tornado tor-NAY-doh, downpour DOWN-por, tempest TEM-pust, monsoon mahn-SOON, gust GUST
raindrop RAYN-drahp, snowflake SNOH-flayk, thunderstorm THUN-der-STORM, drought DROWT
[mass weather]
rain RAYN, snow SNOH, thunder THUN-der, fog FAWG, mist MIST, frost FRAWST, weather WETH-er, hail HAYL, sleet SLEET
drizzle DRIZ-ul, haze HAYZ, heat HEET, air AIR, ice IGHS, dew DOO
[noun light]
sun SUN, sky SKIGH, rainbow RAYN-boh, sunrise SUN-righz, sunbeam SUN-beem, ray RAY, flash FLASH
[mass light]
lightning LIGHT-ning, sunshine SUN-shighn, sunlight SUN-light, daylight DAY-light, shade SHAYD
[noun time]
summer SUM-er, winter WIN-ter, autumn AW-tum, season SEE-zun, spring SPRING
[mass time]
springtime SPRING-tighm, summertime SUM-er-TIGHM
[noun water]
puddle PUD-ul
[noun thing]
umbrella um-BREL-uh, icicle IGH-sik-ul, kite KIGHT
[noun clothing]
raincoat RAYN-koht, scarf SKARF / scarves SKARVZ, mitten MIT-un
[noun words]
forecast FOR-kast

[modifier weather light plant]
summer SUM-er, winter WIN-ter, autumn AW-tum, april AY-prul, august AW-gust, october ahk-TOH-ber
november noh-VEM-ber, december dih-SEM-ber, september sep-TEM-ber, june JOON, july juu-LIGH
[adjective time place ground]
rainy RAY-nee, sunny SUN-ee, stormy STOR-mee, windy WIN-dee, foggy FAW-gee, snowy SNOH-ee, misty MIS-tee
cloudy KLOW-dee, frosty FRAW-stee, hazy HAY-zee
[adjective weather water time body place]
cold KOHLD, warm WORM, icy IGH-see, chilly CHIL-ee, cool KOOL, freezing FREE-zing
[adjective where body plant]
frozen FROH-zun
[adjective clothing ground body plant]
wet WET, dry DRIGH, damp DAMP
[adjective weather time]
humid HYOO-mud, mild MIGHLD, balmy BAH-mee, wintry WIN-tree

[verb weather]
rage RAYJ, swirl SWERL, rumble RUM-bul, gather GATH-er, howl HOWL, clear KLEER
[motion weather]
blow BLOH / blew BLOO / blown BLOHN, roll ROHL, pour POR
[verb water ground body]
freeze FREEZ / froze FROHZ / frozen FROH-zun, thaw THAW, melt MELT
[verb light]
shine SHIGHN / shone SHOHN / shined SHIGHND, blaze BLAYZ
[verb person animal]
shiver SHIV-er
[verb weather > ground clothing person plant]
soak SOHK, drench DRENCH, chill CHIL, cover KUV-er, batter BAT-er
[verb]
rain RAYN, snow SNOH, storm STORM, thunder THUN-der, drip DRIP, flood FLUD
