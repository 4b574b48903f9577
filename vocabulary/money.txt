[noun person]
banker BANG-ker, boss BAWS, worker WER-ker, beggar BEG-er, thief THEEF / thieves THEEVZ, gambler GAM-bler
dealer DEE-ler, merchant MER-chunt, miner MIGH-ner, lawyer LOY-er, clerk KLERK, miser MIGH-zer, robber RAHB-er
millionaire MIL-yuh-NAIR, bandit BAN-dut, broker BROH-ker, owner OH-ner, winner WIN-er, tycoon tigh-KOON
[noun money]
dollar DAHL-er, penny PEN-ee, dime DIGHM, nickel NIK-ul, coin KOYN, fortune FOR-chun, paycheck PAY-chek, wage WAYJ
profit PRAHF-ut, quarter KWOR-ter, bonus BOH-nus, ransom RAN-sum, salary SAL-uh-ree, diamond DIGH-mund, jewel JOO-ul
reward rih-WORD, jackpot JAK-paht, ruby ROO-bee, prize PRIGHZ, pension PEN-shun, cent SENT
[mass money]
money MUN-ee, cash KASH, gold GOHLD, silver SIL-ver, rent RENT, wealth WELTH, credit KRED-ut, income IN-kum =in
[plural money]
riches RICH-uz, savings SAY-vingz
[noun place]
bank BANGK, office AW-fus, market MAR-kut +city, factory FAK-tree, mansion MAN-shun, casino kuh-SEE-noh, shop SHAHP
store STOR, vault VAWLT, mill MIL, palace PAL-us, pocket PAHK-ut
[noun thing]
wallet WAHL-ut, purse PERS, briefcase BREEF-kays, card KARD, shovel SHUV-ul, machine muh-SHEEN
[noun clothing]
suit SOOT, collar KAHL-er, rag RAG
[noun words]
contract KAHN-trakt, bill BIL, receipt rih-SEET, offer AW-fer
[noun idea]
debt DET, deal DEEL, job JAHB, price PRIGHS, bargain BAR-gun, loan LOHN, tax TAKS, mortgage MOR-gij, career kuh-REER
[mass feeling]
greed GREED, luck LUK, success suk-SES, poverty PAHV-er-tee, ambition am-BISH-un, luxury LUK-shuh-ree, labor LAY-ber
business BIZ-nus, work WERK
[noun time]
payday PAY-day, shift SHIFT, deadline DED-lighn

[adjective person place]
rich RICH, poor POR, wealthy WEL-thee, bankrupt BANGK-rupt
[adjective person]
greedy GREE-dee, stingy STIN-jee, penniless PEN-ee-lus, generous JEN-rus, thrifty THRIF-tee
[adjective person money time]
lucky LUK-ee
[adjective solid drink place]
cheap CHEEP, fancy FAN-see, expensive ik-SPEN-siv, costly KAWST-lee, priceless PRIGHS-lus, worthless WERTH-lus
[adjective money vehicle thing time habit]
stolen STOH-lun, borrowed BAR-ohd
[adjective money]
extra EK-struh, spare SPAIR, counterfeit KOWN-ter-FIT

[verb person > money]
spend SPEND / spent SPENT, earn ERN, save SAYV, count KOWNT, waste WAYST, borrow BAR-oh, invest in-VEST
lend LEND / lent LENT, gamble GAM-bul, squander SKWAHN-der, bet BET / bet BET, collect kuh-LEKT
[state person > money]
owe OH, inherit in-HAIR-ut
[verb person > money person]
pay PAY / paid PAYD
[verb person > solid food drink]
buy BIGH / bought BAWT, sell SEL / sold SOHLD, trade TRAYD, steal STEEL / stole STOHL / stolen STOH-lun
[verb person > person]
rob RAHB, cheat CHEET, hire HIGH-er, bribe BRIGHB
[verb person]
work WERK, beg BEG, toil TOYL, gamble GAM-bul, prosper PRAHS-per, retire rih-TIGH-er
[verb money]
jingle JING-gul, glitter GLIT-er
[verb]
cost KAWST / cost KAWST, afford uh-FORD, own OHN
