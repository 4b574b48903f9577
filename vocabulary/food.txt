[noun person]
baker BAY-ker, cook KUUK, waiter WAY-ter, waitress WAY-trus, butcher BUUCH-er, chef SHEF
[noun food]
apple AP-ul, peach PEECH, cherry CHAIR-ee, lemon LEM-un, orange OR-inj, berry BAIR-ee, plum PLUM, pear PAIR
grape GRAYP, melon MEL-un, mango MANG-goh, banana buh-NAN-uh, tomato tuh-MAY-toh, potato puh-TAY-toh, onion UN-yun
pepper PEP-er, carrot KAIR-ut, bean BEEN, olive AHL-iv, cake KAYK, pie PIGH, cookie KUUK-ee, biscuit BIS-kut
muffin MUF-un, pancake PAN-kayk, waffle WAHF-ul, bagel BAY-gul, sandwich SAND-wich, noodle NOO-dul, egg EG
almond AH-mund, raisin RAY-zun, dumpling DUMP-ling, crumb KRUM, meal MEEL, dessert dih-ZERT, cracker KRAK-er
strawberry STRAW-bair-ee, oyster OY-ster, pizza PEET-suh, radish RAD-ish
[mass food]
bread BRED, butter BUT-er, honey HUN-ee +love, sugar SHUUG-er, salt SAWLT +sea, cheese CHEEZ, bacon BAY-kun
rice RIGHS, soup SOOP, stew STOO, toast TOHST, jam JAM, candy KAN-dee, chocolate CHAWK-lut, gravy GRAY-vee
corn KORN, fruit FROOT, meat MEET, food FOOD, garlic GAR-lik, ginger JIN-jer, cinnamon SIN-uh-mun, salad SAL-ud
pasta PAH-stuh, chicken CHIK-un, porridge POR-ij, cabbage KAB-ij, custard KUS-terd, spice SPIGHS
[mass drink]
wine WIGHN, coffee KAW-fee, tea TEE, milk MILK, whiskey WIS-kee, beer BEER, cider SIGH-der, juice JOOS, cream KREEM
lemonade LEM-uh-NAYD, brandy BRAN-dee, champagne sham-PAYN, cocoa KOH-koh, soda SOH-duh, rum RUM, gin JIN
bourbon BER-bun, syrup SEER-up, liquor LIK-er
[noun thing]
spoon SPOON, fork FORK, knife NIGHF +battle / knives NIGHVZ, plate PLAYT, bowl BOHL, cup KUP, glass GLAS, pot PAHT
bottle BAHT-ul, kettle KET-ul, pan PAN, napkin NAP-kun, jar JAR, dish DISH, ladle LAY-dul, platter PLAT-er
[noun fixture]
oven UV-un, counter KOWN-ter
[noun place]
diner DIGH-ner, pantry PAN-tree, bakery BAY-kuh-ree, tavern TAV-ern, restaurant RES-tuh-RAHNT
[noun time]
dinner DIN-er, supper SUP-er, breakfast BREK-fust, lunch LUNCH, feast FEEST, picnic PIK-nik, banquet BANG-kwut
[noun words]
recipe RES-uh-pee, menu MEN-yoo
[mass feeling]
hunger HUNG-ger, thirst THERST, appetite AP-uh-TIGHT, flavor FLAY-ver

[adjective food drink]
fresh FRESH, sour SOW-er, spicy SPIGH-see, tasty TAY-stee, creamy KREE-mee, delicious dih-LISH-us, stale STAYL
hot HAHT, homemade HOHM-MAYD, sweet SWEET, bitter BIT-er
[adjective food]
ripe RIGHP, juicy JOO-see, crispy KRIS-pee, roasted ROH-stud, rotten RAHT-un, raw RAW, sticky STIK-ee, fried FRIGHD
[adjective creature]
hungry HUNG-gree, thirsty THER-stee
[adjective person]
drunk DRUNGK =drink, sober SOH-ber, tipsy TIP-see

[verb creature > food]
eat EET / ate AYT / eaten EE-tun, chew CHOO, bite BIGHT / bit BIT / bitten BIT-un, devour dih-VOW-er, nibble NIB-ul
[verb person > food]
bake BAYK, cook KUUK, fry FRIGH, slice SLIGHS, roast ROHST, chop CHAHP
[verb person > drink]
drink DRINGK / drank DRANGK, sip SIP, pour POR, stir STER, spill SPIL, brew BROO
[verb person > food drink]
taste TAYST, serve SERV, swallow SWAHL-oh, savor SAY-ver, crave KRAYV, order OR-der
[verb drink]
boil BOYL, simmer SIM-er, bubble BUB-ul
[verb food]
sizzle SIZ-ul, ripen RIGH-pun, spoil SPOYL
[verb person]
dine DIGHN, feast FEEST, starve STARV
