# The little words that hold a phrase together. Most of those with one syllable are unstressed.
[determiner the]
the thuh, my migh, your yor, her her, his hiz, our ar, their thair
no NOH
[determiner a]
a uh
[determiner an]
an un =a
[determiner every]
every EV-ree, each EECH, one WUN, another uh-NUTH-er =other
[determiner this]
this this, that that
[determiner these]
these theez =this, those thohz =that, many MEN-ee
[determiner two]
two TOO, three THREE, seven SEV-un, twenty TWEN-tee
[determiner more]
some sum, more MOR =many, all AWL

[pronoun first]
i igh
[pronoun third]
she shee, he hee, someone SUM-wun, nobody NOH-bud-ee =no, everyone EV-ree-WUN
everybody EV-ree-BAHD-ee, somebody SUM-bud-ee
[pronoun plural]
you yoo, we wee, they thay
[pronoun be]
i'm ighm =i, you're yor =you, we're weer =we, they're thair =they, she's sheez, he's heez =he
[pronoun modal]
i'll ighl =i, you'll yool, we'll weel =we, i'd ighd =i, she'll sheel, they'll thayl
[pronoun object person]
me mee =i, you yoo, him him =he, us us =we =i, them them =they
[pronoun object solid food drink money words sound]
it it

[be first present]
am am =be
[be third present]
is iz =be
[be plural present]
are ar =be
[be first past]
was wuz =be
[be third past]
was wuz =be
[be plural past]
were wer =be
[modal]
will wil, can kun, could kuud =can, would wuud =will, should shuud, might might, must must
won't WOHNT =will, can't KANT, couldn't KUUD-unt =could, wouldn't WUUD-unt =would

[preposition place water light weather time feeling]
in in
[preposition ground vehicle fixture]
on ahn, upon uh-PAHN =up =on
[preposition water fixture fire]
by bigh, beside bih-SIGHD, near NEER
[preposition light plant]
under UN-der, beneath bih-NEETH, below bih-LOH
[preposition place vehicle]
inside in-SIGHD =in
[preposition fixture]
at at, behind bih-HIGHND, against uh-GENST
[preposition ground water]
above uh-BUV, beyond bee-AHND, along uh-LAWNG
[preposition person feeling]
with with, without with-OWT
[preposition person money]
for fer
[preposition animal bird fire weather plant]
like lighk
[preposition time weather]
through throo, before bih-FOR, after AF-ter
[direction where]
to tuh, from frum, toward TORD, across uh-KRAWS, over OH-ver
[direction place water light fire weather]
into IN-too =in =to, through throo
[direction fixture plant place fire]
past PAST, around uh-ROWND

[way]
away uh-WAY, home HOHM +home, down DOWN, back BAK, out OWT, up UP, ahead uh-HED, closer KLOH-ser =close
higher HIGH-er, north NORTH +road, south SOWTH +road, west WEST +road, east EEST +road
onward AHN-werd =on +road, homeward HOHM-werd +home =home, outside owt-SIGHD
[frequency]
never NEV-er, always AWL-wayz, still STIL, only OHN-lee, often AW-fun, sometimes SUM-tighmz
just just, rarely RAIR-lee, barely BAIR-lee, secretly SEE-krut-lee
[adverb]
again uh-GEN, tonight tuh-NIGHT +night, today tuh-DAY, now NOW, here HEER, forever fer-EV-er +love, too TOO
anyway EN-ee-WAY, somehow SUM-how, somewhere SUM-wair, everywhere EV-ree-WAIR, instead in-STED
[how]
alone uh-LOHN +sorrow, slowly SLOH-lee, softly SAWFT-lee, gently JENT-lee =gentle, sadly SAD-lee +sorrow
quietly KWIGH-ut-lee, quickly KWIK-lee, easily EE-zuh-lee =easy, suddenly SUD-un-lee
endlessly END-lus-lee, silently SIGH-lunt-lee, daily DAY-lee, nightly NIGHT-lee +night
[to]
to tuh
[of]
of uv
[and]
and und
[conjunction]
but but, when wen, while wighl, till til, as az, if if, so soh, where wair, though thoh
because bih-KUZ, until un-TIL =till, unless un-LES, whenever wen-EV-er

[heard]
be bee, been bin =be, being BEE-ing =be, do doo, does duz =do, did did =do, done DUN =do, doing DOO-ing =do
have hav, has haz =have, had had =have, having HAV-ing =have, may may, shall shal, cannot ka-NAHT =can
don't DOHNT =do, doesn't DUZ-unt =do, didn't DID-unt =do, isn't IZ-unt =be, aren't ARNT =be, ain't AYNT =be
wasn't WUZ-unt =be, weren't WERNT =be, haven't HAV-unt =have, hasn't HAZ-unt =have, hadn't HAD-unt =have
shouldn't SHUUD-unt =should, i've ighv =i, you've yoov, we've weev =we, they've thayv, you'd yood
we'd weed =we, he'd heed =he, she'd sheed, they'd thayd, he'll heel =he, it'll IT-ul =it, it's its =it
that's thats, there's thairz, here's HEERZ, what's WUTS, who's hooz, where's WAIRZ, let's LETS
its its =it, or or, nor nor, not NAHT, than thun, then THEN, there thair, off AWF
who hoo, whom hoom =who, whose hooz =who, what WUT, which wich, why WIGH, how HOW, since sins, yet YET
mine MIGHN =my =i, yours YORZ =you, hers HERZ =she, ours ARZ =we, theirs THAIRZ =they, myself migh-SELF =my =self
yourself yor-SELF =self, himself him-SELF =self, herself her-SELF =self, itself it-SELF =it =self
ourselves ar-SELVZ =self, themselves them-SELVZ =self, about uh-BOWT, among uh-MUNG, between bih-TWEEN
within with-IN =in, onto AHN-too =on =to, towards TORDZ, underneath UN-der-NEETH, during DER-ing, except ik-SEPT
although awl-THOH, either EE-ther, neither NEE-ther, whether WETH-er, both BOHTH, any EN-ee, such SUCH
few FYOO, much MUCH =many, most MOHST =many, less LES, least LEEST, enough ih-NUF, very VAIR-ee, quite KWIGHT
something SUM-thing, nothing NUTH-ing =no, anything EN-ee-THING, everything EV-ree-THING, anyone EN-ee-WUN
anybody EN-ee-BAHD-ee, anywhere EN-ee-WAIR, anymore EN-ee-MOR, nowhere NOH-wair =no, none NUN, else ELS
whatever wut-EV-er, wherever wair-EV-er, whoever hoo-EV-er, however how-EV-er, ever EV-er, even EE-vun
also AWL-soh, almost AWL-mohst, already awl-RED-ee, maybe MAY-bee, perhaps per-HAPS, once WUNS, twice TWIGHS
yes YES, yeah YA, oh OH, ooh OO, ah AH, hey HAY, hi HIGH, la LAH, okay oh-KAY, alright awl-RIGHT, hello heh-LOH
gonna GUN-uh =go, wanna WAHN-uh =want, gotta GAHT-uh =get, 'cause kuz =because, 'til til =till, 'em um =they
