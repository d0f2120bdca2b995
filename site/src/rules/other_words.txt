AD AH AW AX EH EM EN ER EX HA HI HO ID LO MA OH OI OK OP OW OX PA PI RE TA UH UM YE YO

ABS ACE ADO ADS AFT AGO AHA AHI AIL ALB ALE ALL ALP ALT AMP ANY APP APT ARC ARE ARK ASP ASS AUK AWE
AWL AXE AYE BAA BAH BAM BAN BAP BIB BID BIO BIZ BOA BOB BOD BOO BOP BOT BRA BRO BRR BUM BUR BYE CAD
CAM CAW CAY CHI COB COG COL CON COO COP COX COY CUD CUE CUR DAB DAD DAL DEF DID DIE DIN DOC DOE DON
DOS DUB DUD DUH DUN DUO DYE EBB ECO EEK EFT EGO EKE ELL EMS EMU ENS EON ERA ERE ERG ERR ETA EVE EWE
FAB FAD FAX FAY FEE FEN FEY FEZ FIB FIE FLU FOB FOE FOP FRO GAB GAD GAG GAL GAM GAR GAY GEE GEL GIG
GIN GNU GOB GOD GOO GUN GUY GYM HAG HAH HAW HEM HEW HEX HEY HIE HMM HOB HOD HOE HUE HUH ICY IDS IFS
ILK ILL IMP ION IRE IRK ITS JAB JAG JAY JIB JIG JOT JUT KEG KEN KIN KIP KOI LAG LAM LAX LEA LEE LEI
LOB LOO LOP LOX LUG LUX LYE MAC MAG MAR MAS MAW MAX MAY MED MEH MEW MID MIL MOB MOD MOM MOO MUM NAB
NAG NAH NAN NAY NIB NIL NIP NIT NIX NOR NTH NUB NUN OAF ODE OFF OFT OHM OHO OLE OOH OPS OPT ORB ORC
ORE OVA OWE PAP PAR PAS PAX PEC PEE PEP PER PEW PHI PIC PIP PIS PLY POI POP POW POX PRO PRY PSI PUB
PUG PUN QUA RAD RAH RAP REF REP REV RHO RIG ROC ROE RUE RUM RUT RYE SAC SAG SAX SEC SEX SIC SIM SIN
SIR SIS SKA SOD SOL SOP SOT SOW SOX SOY SPA STY SUB SUE SUP TAB TAD TAM TAT TAU TAX TEE THO THY TIC
TIS TIT TOG TOM TOO TOR TOT TOW TUN TUT TUX UGH UMP UPS URN VAT VEG VEX VIA VIE VIM VOW WAD WAN WED
WEE WIZ WOE WOK WOO WOW WRY YAP YAW YAY YEA YEN YEP YEW YIN YIP YON YUM YUP ZAG ZAP ZED ZEN ZIG ZIT

ABET ABLY ABUT ACED ACES ACHY ACME ACNE ACRE ACTS ADDS AEON AFAR AGAR AGED AGES AGOG AGUE AHEM AHOY
AIDE AIDS AILS AIMS AIRS AIRY AJAR AKIN ALAS ALBS ALES ALGA ALIT ALLY ALMS ALOE ALPS ALTO ALUM AMEN
AMID AMOK AMPS ANEW ANKH ANON ANTE ANTI ANTS APED APES APEX APPS AQUA ARCS ARIA ARID ARKS ARMS ARMY
ARTS ARTY ASHY ASKS ASPS ATOM ATOP AUKS AURA AUTO AVER AVID AVOW AWAY AWED AWES AWLS AWRY AXED AXES
AXIS AXLE AXON AYES BAAS BABE BABY BADE BAGS BAIL BAIT BALD BALE BALK BALM BANE BANG BANS BAPS BARB
BARD BARF BARS BASK BASS BATS BAWL BAYS BEAU BECK BEDS BEEF BEEN BEEP BEER BEES BEET BEGS BERG BERM
BETA BETS BEVY BIAS BIBS BIDE BIDS BIER BILE BILK BILL BIND BINS BIOS BITS BLAB BLAH BLED BLEW BLIP
BLOB BLOC BLOG BLOT BLUR BOAR BOAS BOBS BODE BODS BOGS BOLE BOLL BOMB BOND BONG BONK BONY BOOM BOON
BOOR BOOS BOPS BORE BOSS BOTH BOTS BOUT BOWS BOXY BOYS BOZO BRAD BRAE BRAG BRAN BRAS BRAT BRAY BRED
BREW BRIE BRIG BRIM BRIO BROS BROW BUCK BUDS BUFF BUGS BULK BULL BUMS BUNG BUNK BUNS BUNT BUOY BURG
BURL BURP BURR BURS BURY BUST BUSY BUTT BUYS BUZZ BYES BYRE BYTE CABS CADS CAFE CALF CALL CAME CAMS
CANS CANT CAPS CARB CARP CARS CASH CASK CAST CATS CAWS CAYS CEDE CELL CENT CHAD CHAI CHAP CHAR CHEF
CHEW CHIC CHIS CHIT CHOP CHOW CHUG CHUM CIAO CITE CLAD CLAM CLAN CLEF CLOD CLOG CLOP CLOT CLOY COAX
COBS COCK CODA CODS COGS COIF COIL COKE COLA COLS COLT COMA COME COMP CONK CONS COOP COOS COOT COPE
COPS COPY CORK CORM COSH COSY COTE COTS COUP COVE COWL COWS COZY CRAG CRAM CRAP CRAW CREW CRIB CROC
CRUD CRUX CUBS CUDS CUED CUES CUFF CULL CULT CUPS CURB CURD CURS CURT CUSP CUSS CUTS CYAN CYST CZAR
DABS DADS DAFT DAIS DALE DALS DAME DAMN DAMS DANK DARN DATA DAUB DAYS DAZE DEAD DEAF DEAN DEBT DECK
DECO DEED DEEM DEFT DEFY DELI DELL DEMO DENS DENY DEWS DEWY DIAL DIED DIES DIGS DIKE DILL DIME DIMS
DING DINO DINS DINT DIPS DIRE DIRK DISC DISK DIVA DOCK DOCS DODO DOER DOES DOFF DOGS DOJO DOLE DOLL
DOLT DOME DONS DOOM DOPE DORK DORM DORY DOSE DOST DOTE DOTH DOTS DOUR DOZE DOZY DRAB DRAM DRAT DRAY
DREW DRUB DRUG DUAL DUBS DUCT DUDE DUDS DUEL DUES DUET DUKE DULL DULY DUMB DUMP DUNG DUNK DUOS DUPE
DUTY DYED DYER DYES EARL EARS EASE EATS EBBS EDDY EDGY EDIT EELS EFTS EGAD EGGS EGOS EKED EKES ELKS
ELLS ELMS ELSE EMIR EMIT EMUS ENDS ENVY EONS EPEE EPIC ERAS ERGS ERRS ESPY ETAS ETCH EURO EVEN EVER
EVES EVIL EWER EWES EXAM EXEC EXES EXIT EXPO EYED EYES FADS FAIL FAKE FAME FANG FANS FARE FART FATE
FATS FAUN FAUX FAWN FAZE FEAT FEDS FEEL FEES FEET FELL FELT FEND FENS FEST FETA FETE FEUD FIAT FIBS
FIEF FIFE FIGS FILE FILL FILM FINK FINS FIRM FIRS FIST FITS FIZZ FLAB FLAK FLAN FLAP FLAW FLAX FLAY
FLED FLEE FLEW FLEX FLIT FLOE FLOG FLOP FLUB FLUE FLUS FLUX FOAL FOBS FOCI FOES FOGS FOIL FOLK FOND
FONT FOOL FOPS FORD FORE FOUL FOWL FOXY FRAT FRAY FRET FROM FUEL FULL FUME FUND FUNK FURL FURS FURY
FUSE FUSS FUZZ GABS GADS GAFF GAGA GAGS GAIT GALA GALE GALL GALS GAMS GANG GAOL GAPE GAPS GARB GARS
GASH GASP GAVE GAWK GAYS GAZE GEEK GEEZ GELD GELS GEMS GENE GENT GERM GETS GIBE GIGS GILD GILL GILT
GINS GIRD GIST GLEE GLEN GLIB GLOB GLOP GLUM GLUT GNAW GNUS GOAD GOBS GODS GOER GOES GOLF GONE GONG
GOOF GOON GOOP GOOS GORE GORY GOSH GOTH GOUT GOWN GRAD GRAM GRAN GRAY GREW GREY GRID GRIM GRIT GROG
GULF GULL GULP GUMS GUNK GUNS GURU GUSH GUTS GUYS GYMS HACK HAFT HAGS HAKE HALE HALL HALO HALT HAMS
HANG HANK HARK HARM HART HASH HASP HAST HATE HATH HATS HAUL HAVE HAWS HAYS HAZE HAZY HECK HEED HEEL
HEFT HEIR HELD HELL HELM HEMP HEMS HENS HERE HERS HEWN HEWS HICK HIED HIES HIGH HILT HIND HIPS HIRE
HISS HITS HOAR HOAX HOBO HOBS HOCK HODS HOED HOES HOGS HOLY HONE HONK HOOD HOOF HOOK HOOP HOOT HOPS
HOWL HOWS HUBS HUED HUES HUFF HUGE HUGS HULA HULK HULL HUMP HUMS HUNG HUNK HURL HURT HUSH HUSK HUTS
HYMN HYPE IBEX IBIS ICED ICES ICKY ICON IDES IDLE IDLY IDOL IFFY ILKS ILLS IMPS INFO INKS INKY INNS
INTO IONS IOTA IRES IRIS IRKS ISLE ITCH JABS JACK JADE JAGS JAIL JAMB JAMS JAPE JARS JAWS JAYS JAZZ
JEAN JEEP JEER JELL JERK JEST JETS JIBE JIBS JIGS JILT JINX JIVE JOBS JOCK JOGS JOLT JOTS JOWL JOYS
JUDO JUGS JUNK JURY JUST JUTE JUTS KALE KEEL KEEP KEGS KELP KENS KEPT KERB KEYS KHAN KICK KIDS KILL
KILN KILO KILT KINK KIPS KISS KITS KIWI KNEE KNEW KNIT KNOB KNOW KOOK LABS LACK LACY LADS LADY LAGS
LAID LAIN LAIR LAMA LAME LAMS LANK LAPS LARD LARK LASH LASS LATH LAUD LAVA LAWS LAYS LAZE LAZY LEAK
LEAS LECH LEEK LEER LEES LEGS LEIS LENS LENT LESS LEST LETS LEVY LEWD LIAR LICE LICK LIDS LIED LIEN
LIES LIEU LILT LILY LIMB LIMO LIMP LIMY LINT LIPS LIRA LIRE LISP LITE LOAM LOAN LOBE LOBS LOCH LOCI
LOCO LODE LOFT LOGO LOGS LOIN LOLL LONE LOOK LOOM LOON LOOP LOOS LOOT LOPE LOPS LORD LORE LORN LOSE
LOSS LOTS LOUT LOWS LUAU LUBE LUGE LUGS LULL LUMP LUNG LURE LURK LUSH LUST LUTE LUXE LYES LYNX LYRE
MACE MACH MACS MAGE MAGI MAGS MAID MAIM MALE MALL MALT MAMA MANS MAPS MARE MARK MARL MARS MART MASH
MASS MATH MATS MAUL MAWS MAYO MEAD MEDS MEEK MEET MEGA MELD MEME MEMO MEND MENU MEOW MERE MESA MESH
MESS META METE MEWL MEWS MICA MIKE MILL MILS MIME MINI MINK MINX MIRE MIRY MISO MISS MITE MITT MOAN
MOBS MOCK MODE MODS MOLD MOLT MOMS MONK MONO MOOD MOOR MOOS MOOT MOPE MOPS MORN MOTE MOWN MUCH MUCK
MUDS MUFF MUGS MULL MUMS MURK MUSE MUSH MUSK MUSS MUST MUTE MUTT MYTH NAAN NABS NADA NAGS NANS NAPE
NAPS NARY NAVE NAVY NAYS NEED NEON NERD NETS NEXT NIBS NICK NIGH NINE NIPS NITS NODE NODS NOEL NOIR
NONE NOOK NOON NOPE NORM NOSH NOSY NOUN NOVA NUBS NUDE NUKE NULL NUMB NUNS NUTS OAFS OAKS OARS OATH
OBEY OBOE ODDS ODES ODOR OGLE OGRE OHMS OILS OILY OINK OKAY OKRA OMEN OMIT ONES ONLY ONTO ONUS ONYX
OOPS OOZE OOZY OPAL OPTS OPUS ORAL ORBS ORCA ORCS ORES ORGY OUCH OURS OUST OUTS OWED OWES OWLS OWNS
OXEN PACT PADS PAID PAIN PALL PALS PANE PANG PANS PANT PAPA PARE PARS PASS PATE PATS PAVE PAWN PAWS
PAYS PEAL PEAS PECK PECS PEEK PEEL PEEP PEER PEES PEGS PELT PENS PENT PEON PEPS PERK PERM PERT PESO
PETS PEWS PHEW PICK PICS PIED PIER PIES PIGS PIKE PILL PING PINS PINT PINY PIPE PIPS PITA PITH PITS
PITY PIXY PLAT PLEA PLEB PLOD PLOP PLOW PLOY PLUG PLUS POCK PODS POET POKE POKY POLL POLO POMP PONG
POOF POOH POOP POOR POPE POPS PORE PORK POSE POSH POSY POTS POUF POUT PRAM PRAY PREP PREY PRIG PRIM
PROD PROF PROM PROP PROS PROW PSST PUBS PUCE PUCK PUFF PUGS PUKE PULL PULP PUMA PUMP PUNK PUNS PUNT
PUNY PUPA PUPS PURL PURR PUSH PUSS PUTS PUTT PYRE QUAD QUAY QUID QUIP QUIT QUIZ RACK RACY RAGE RAGS
RAID RAMS RAND RANG RANK RANT RAPS RAPT RARE RASH RASP RATS RAVE RAYS RAZE REAM REAP REAR REDO REDS
REEF REEK REEL REFS REIN RELY REND REPS REVS RIBS RICK RIDS RIFE RIFF RIFT RIGS RILE RILL RIME RIMS
RIND RINK RIOT RIPS RISK RITE ROAN ROAR ROBS ROCS RODS ROES ROIL ROLE ROLL ROMP ROOD ROOK ROOM ROPY
ROSY ROTA ROTE ROTS ROUT ROUX ROVE ROWS RUBE RUBS RUBY RUCK RUDE RUED RUES RUFF RUGS RUIN RUMP RUMS
RUNE RUNG RUNS RUNT RUSE RUTS RYES SACK SACS SAGA SAGO SAGS SAID SAKE SANE SANG SANK SANS SAPS SARI
SASH SASS SATE SAWN SAWS SAYS SCAB SCAM SCAN SCAR SCAT SCOW SCUD SCUM SEAM SEAR SEAS SECS SECT SEEK
SEEM SEEN SEEP SEER SEES SELF SELL SEMI SENT SERE SERF SETS SETT SEWN SEWS SEXY SHAG SHAH SHAM SHIM
SHIN SHOD SHOO SHOT SHOW SHUN SHUT SICK SIFT SIGH SILL SILO SILT SIMS SINE SINS SIPS SIRE SIRS SITE
SITS SIZE SKEW SKID SKIM SKIP SKIS SKIT SKUA SLAB SLAG SLAM SLAP SLAT SLAW SLAY SLEW SLID SLIM SLIT
SLOB SLOE SLOG SLOP SLOT SLUM SLUR SMOG SMUG SMUT SNAG SNIP SNOB SNOT SNUB SNUG SOAK SOBS SODA SODS
SOLD SOLE SOLO SOLS SOME SONS SOON SOOT SOPS SORE SOTS SOUL SOWN SOWS SOYA SOYS SPAM SPAN SPAR SPAS
SPAT SPAY SPEC SPED SPEW SPIT SPRY SPUD SPUN SPUR STAB STAG STAT STAY STOP STOW STUB STUD STUN SUBS
SUCH SUCK SUDS SUED SUES SUET SUIT SULK SUMO SUMP SUMS SUNG SUNK SUNS SUPS SURE SURF SUSS SWAB SWAG
SWAM SWAP SWAT SWAY SWIG SWUM SYNC TABS TACK TACO TACT TADS TAGS TALC TALL TAMP TAMS TANG TANK TANS
TAPS TARE TARN TARO TARP TARS TART TASK TATS TAUS TAUT TAXI TEAK TEAL TEAS TEAT TECH TEEM TEEN TEES
TELL TEMP TEND TENS TERM TERN TEST TEXT THAN THAT THAW THEE THEM THEN THEY THIS THOU THRU THUD THUG
THUS TICK TICS TIED TIER TIES TIFF TILL TILT TINE TING TINS TINT TIPS TIRE TITS TOED TOES TOFU TOGA
TOGS TOIL TOLD TOLL TOMB TOME TOMS TONG TONS TOOK TOOL TOOT TOPS TORE TORI TORN TORS TORT TOSH TOSS
TOTE TOTS TOUT TOWS TOYS TRAM TREK TRIO TROD TROT TSAR TUBA TUBS TUCK TUFT TUGS TUNS TURF TUSK TUTS
TUTU TWIT TWOS TYKE TYPE TYPO TYRO UGLY ULNA UMPS UNDO UNTO UPON UREA URGE URNS USED USER USES VAIN
VALE VAMP VANE VANS VAPE VARY VATS VEAL VEER VEIL VEIN VEND VENT VERB VERY VETO VETS VIAL VIBE VICE
VIED VIES VIEW VILE VIOL VISA VISE VOID VOLT VOWS WADI WADS WAFT WAGE WAGS WAIF WAIL WAIN WALE WALL
WANE WANT WARD WARE WARN WARP WARS WART WARY WATT WAVY WAXY WAYS WEAK WEAL WEAN WEBS WEDS WEEK WEEP
WEFT WEIR WELD WELL WELT WEND WENT WEPT WERE WETS WHAT WHEN WHET WHEW WHEY WHIM WHIP WHIR WHIT WHIZ
WHOA WHOM WICK WIFE WIGS WIKI WILE WILL WILT WILY WIMP WINE WINK WINS WIRY WISP WITH WITS WOES WOKE
WOKS WOLD WOMB WONT WOOF WOOL WOOS WORE WORN WORT WOVE WOWS WRIT YAKS YAMS YANG YANK YAPS YAWL YAWN
YAWS YEAH YEAS YELL YELP YENS YETI YEWS YIPS YOGA YOGI YOKE YOLK YORE YOUR YOWL YUAN YUCK YULE YURT
ZAGS ZANY ZAPS ZEAL ZEDS ZERO ZEST ZETA ZIGS ZINC ZINE ZING ZIPS ZITS ZOOM ZOOS

ABACK ABASE ABASH ABATE ABBEY ABBOT ABETS ABHOR ABIDE ABLED ABLER ABODE ABORT ABOUT ABOVE ABUSE
ABUTS ABUZZ ABYSS ACHED ACHES ACIDS ACMES ACRES ACRID ACTED ACUTE ADAGE ADAPT ADDED ADDER ADDLE
ADEPT ADIEU ADIOS ADMIN ADMIT ADOBE ADOPT ADORN ADULT AEGIS AEONS AERIE AFFIX AFIRE AFOOT AFOUL
AGAIN AGAPE AGARS AGATE AGAVE AGILE AGING AGLOW AGONY AGORA AGREE AGUES AHEAD AIDED AIDER AIDES
AILED AIMED AIOLI AIRED AISLE ALARM ALBUM ALDER ALGAE ALGAL ALIAS ALIBI ALIGN ALIKE ALLAY ALLEY
ALLOT ALLOW ALLOY ALOES ALOFT ALOHA ALONG ALOOF ALOUD ALPHA ALTAR ALTER ALTOS ALUMS AMASS AMAZE
AMBIT AMBLE AMEND AMENS AMIGO AMINO AMISS AMITY AMONG AMOUR AMPLE AMPLY AMUSE ANGER ANGRY ANGST
ANIME ANION ANISE ANKHS ANNEX ANNOY ANNUL ANODE ANTES ANTIC ANTSY ANVIL AORTA APACE APART APHID
APING APNEA APPLY APTLY AQUAS ARBOR ARCED ARDOR AREAS ARENA ARGON ARGOT ARGUE ARIAS ARMED ARMOR
AROMA AROSE ARRAY ARROW ARSON ARTSY ASCOT ASHEN ASHES ASKED ASKEW ASPEN ASPIC ASSAY ASSET ASTER
ASTIR ATLAS ATOLL ATOMS ATONE ATTIC AUDIO AUDIT AUGER AUGHT AUGUR AUNTS AUNTY AURAL AURAS AUTOS
AVAIL AVERS AVERT AVIAN AVOID AVOWS AWAIT AWAKE AWARD AWARE AWASH AWFUL AWOKE AXIAL AXING AXIOM
AXLES AXONS AZURE BABEL BABES BACKS BACON BADGE BADLY BAGEL BAGGY BAILS BAITS BAKED BAKES BALED
BALER BALES BALKS BALLS BALMS BALMY BALSA BANAL BANDS BANDY BANES BANGS BANJO BANKS BARBS BARDS
BARED BARER BARES BARFS BARGE BARKS BARNS BARON BASAL BASED BASER BASES BASIC BASIN BASIS BASKS
BASTE BATCH BATED BATHE BATHS BATIK BATON BATTY BAWDY BAWLS BAYED BAYOU BEADS BEADY BEAKS BEAMS
BEANS BEARS BEATS BEAUS BEAUT BEBOP BECKS BEECH BEEFS BEEFY BEEPS BEERS BEETS BEFIT BEGAT BEGET
BEGIN BEGUN BEIGE BEING BELAY BELCH BELIE BELLE BELLS BELLY BELOW BELTS BENCH BENDS BERET BERGS
BERMS BERTH BERYL BESET BESOT BESTS BETAS BETEL BEVEL BEZEL BIBLE BICEP BIDDY BIDED BIDES BIDET
BIERS BIGHT BIGOT BIKED BIKER BIKES BILES BILGE BILKS BILLS BILLY BINDS BINGE BINGO BIOME BIPED
BIRDS BIRTH BISON BITES BITTY BLABS BLAHS BLAND BLANK BLARE BLASE BLAZE BLEAK BLEAT BLEED BLEEP
BLESS BLIMP BLIND BLING BLINK BLIPS BLISS BLITZ BLOAT BLOBS BLOCK BLOCS BLOGS BLOKE BLOND BLOOD
BLOTS BLOWN BLOWS BLUER BLUES BLUFF BLUNT BLURB BLURS BLURT BLUSH BOARS BOATS BOBBY BODED BODES
BOGEY BOGGY BOGUS BOILS BOLDS BOLES BOLLS BOLTS BOMBS BONDS BONED BONES BONGO BONGS BONKS BONNY
BONUS BOOED BOOKS BOOMS BOONS BOORS BOOST BOOTH BOOTS BOOTY BOOZE BOOZY BORAX BORED BORER BORES
BORNE BORON BOSOM BOSSY BOTCH BOUGH BOUND BOUTS BOWED BOWEL BOWER BOWLS BOXED BOXER BOXES BOZOS
BRACE BRACT BRADS BRAES BRAGS BRAID BRAKE BRAND BRANS BRASH BRASS BRATS BRAVO BRAWL BRAWN BRAYS
BREAM BREED BREWS BRIAR BRIBE BRIEF BRIER BRIES BRIGS BRIMS BRINE BRINK BRINY BRISK BROIL BROKE
BROOD BROOM BROTH BROWS BRUNT BRUTE BUCKS BUDDY BUDGE BUFFS BUGGY BUGLE BUILD BUILT BULBS BULGE
BULKS BULKY BULLS BULLY BUMPS BUMPY BUNCH BUNGS BUNKS BUNNY BUNTS BUOYS BURGS BURLS BURLY BURNS
BURNT BURPS BURRO BURRS BURST BUSED BUSES BUSHY BUSTS BUTCH BUTTE BUTTS BUXOM BUYER BYLAW BYRES
BYTES BYWAY CABAL CABBY CABLE CACAO CACHE CACTI CADDY CADET CADGE CADRE CAFES CAGED CAGES CAGEY
CAIRN CAKED CAKES CALLS CALMS CALVE CAMEO CAMPS CANAL CANED CANES CANNY CANON CANTS CAPED CAPER
CAPES CARAT CARBS CARDS CARED CARER CARES CARET CAROB CAROL CARPS CARRY CARTS CARVE CASED CASES
CASKS CASTE CASTS CATCH CATER CATTY CAULK CAUSE CAVED CAVES CAVIL CAWED CEASE CEDED CEDES CELLO
CELLS CENTS CHADS CHAFE CHAFF CHAIN CHAIS CHAMP CHANT CHAOS CHAPS CHARD CHARS CHARY CHASM CHATS
CHEAT CHECK CHEEK CHEEP CHEER CHEFS CHESS CHEWS CHEWY CHICK CHIDE CHIEF CHILE CHILI CHILL CHIME
CHIMP CHINA CHINS CHIPS CHIRP CHITS CHIVE CHOCK CHOIR CHOKE CHOMP CHOPS CHORD CHORE CHOSE CHOWS
CHUCK CHUGS CHUMP CHUMS CHUNK CHURL CHURN CHUTE CIGAR CINCH CIRCA CITED CITES CIVET CIVIC CIVIL
CLACK CLAMP CLAMS CLANG CLANK CLANS CLAPS CLASH CLASP CLASS CLAWS CLAYS CLEAT CLEFS CLEFT CLERK
CLICK CLIFF CLIME CLING CLINK CLIPS CLOCK CLODS CLOGS CLONE CLOPS CLOTS CLOUT CLOVE CLOWN CLUBS
CLUCK CLUED CLUES CLUMP CLUNG CLUNK COACH COALS COATS COBRA COCKS COCKY COCOA CODAS CODED CODER
CODES CODEX COIFS COILS COINS COKES COLAS COLDS COLIC COLON COLOR COLTS COMAS COMBO COMBS COMER
COMES COMET COMFY COMIC COMMA COMPS CONCH CONDO CONED CONES CONGA CONIC CONKS COOED COOKS COOLS
COOPS COOTS COPED COPES COPSE CORDS CORED CORER CORES CORGI CORKS CORMS CORNS CORNY CORPS COSTS
COTES COUCH COUGH COULD COUPE COUPS COURT COVEN COVES COVET COVEY COWED COWER COWLS COYLY CRABS
CRACK CRAGS CRAMP CRAMS CRANK CRAPS CRASH CRASS CRAVE CRAWS CRAZE CRAZY CREAK CREDO CREED CREEL
CREEP CREME CREPE CREPT CRESS CREWS CRIBS CRICK CRIED CRIER CRIES CRIME CRIMP CROAK CROCK CROCS
CROFT CRONE CRONY CROOK CROON CROPS CROSS CROUP CROWD CROWS CRUDE CRUDS CRUEL CRUET CRUSH CRYPT
CUBBY CUBED CUBES CUBIC CUBIT CUFFS CULLS CULTS CUMIN CUPID CURBS CURDS CURED CURES CURIO CURLS
CURLY CURRY CURSE CURVE CURVY CUSHY CUSPS CUTER CUTIE CYANS CYCLE CYNIC CYSTS CZARS DADDY DAILY
DAIRY DALES DALLY DAMES DAMNS DAMPS DANDY DARED DARES DARKS DARNS DARTS DATED DATER DATES DATUM
DAUBS DAUNT DAWNS DAZED DAZES DEALS DEALT DEANS DEARS DEATH DEBAR DEBIT DEBTS DEBUG DEBUT DECAF
DECAL DECAY DECKS DECOR DECOY DECRY DEEDS DEEMS DEEPS DEFER DEIFY DEIGN DEITY DELAY DELIS DELLS
DELVE DEMON DEMOS DEMUR DENIM DENSE DENTS DEPOT DEPTH DERBY DESKS DETER DETOX DEUCE DEVIL DIALS
DICED DICES DICEY DIETS DIGIT DIKES DILLS DIMES DIMLY DINAR DINED DINES DINGO DINGS DINGY DINKY
DINOS DINTS DIODE DIRGE DIRKS DIRTS DIRTY DISCO DISCS DISKS DITCH DITTO DITTY DIVAN DIVAS DIVED
DIVES DIVOT DIZZY DOCKS DODGE DODGY DODOS DOERS DOFFS DOGGY DOGMA DOILY DOING DOJOS DOLED DOLES
DOLLS DOLLY DOLTS DOMED DOMES DONOR DONUT DOOMS DOORS DOPED DOPES DOPEY DORKS DORMS DOSED DOSES
DOTED DOTES DOTTY DOUBT DOUGH DOUSE DOVES DOWDY DOWEL DOWNS DOWNY DOWRY DOWSE DOZED DOZEN DOZER
DOZES DRAFT DRAGS DRAKE DRAMA DRAMS DRANK DRAPE DRAWL DRAWN DRAWS DRAYS DREAD DREAR DREGS DRESS
DRIED DRIER DRIES DRILL DRILY DRIPS DROID DROLL DRONE DROOL DROOP DROPS DROSS DROVE DROWN DRUBS
DRUGS DRUID DRUMS DRUNK DRYAD DRYER DRYLY DUCAL DUCAT DUCHY DUCKS DUCTS DUDES DUELS DUETS DUKES
DULLS DULLY DUMMY DUMPS DUMPY DUNCE DUNES DUNGS DUNKS DUPED DUPES DUSKS DUSKY DUSTS DUSTY DUVET
DWARF DWEEB DWELL DWELT DYERS DYING EAGER EARED EARLS EARNS EASED EASEL EASES EATER EAVES EBBED
EBONY ECLAT EDEMA EDGED EDGER EDGES EDICT EDIFY EDITS EERIE EGGED EGRET EIDER EIGHT EJECT EKING
ELAND ELATE ELDER ELECT ELEGY ELFIN ELIDE ELITE ELOPE ELUDE ELVEN ELVES EMAIL EMBED EMCEE EMEND
EMERY EMIRS EMITS EMOJI EMOTE EMPTY ENACT ENDED ENDOW ENEMA ENEMY ENJOY ENNUI ENROL ENSUE ENTER
ENTRY ENVOY EPEES EPICS EPOCH EPOXY EQUAL EQUIP ERASE ERECT ERODE ERRED ERROR ERUPT ESSAY ESTER
ETHER ETHIC ETHOS ETUDE EUROS EVADE EVENS EVENT EVERY EVICT EVILS EVOKE EWERS EXACT EXALT EXAMS
EXCEL EXECS EXERT EXILE EXIST EXITS EXPAT EXPEL EXPOS EXTOL EXTRA EXUDE EXULT EYING EYRIE FACED
FACES FACET FACTS FADED FADES FAILS FAINT FAIRS FAITH FAKED FAKER FAKES FAKIR FALLS FALSE FAMED
FAMES FANCY FANGS FARCE FARED FARES FARMS FARTS FASTS FATAL FATED FATES FATTY FAULT FAUNA FAUNS
FAVOR FAWNS FAXED FAXES FAZED FAZES FEARS FEATS FEEDS FEELS FEIGN FEINT FELLA FELLS FELON FELTS
FEMUR FENDS FERAL FERNS FERNY FERRY FESTS FETAL FETAS FETCH FETED FETES FETID FETUS FEUDS FEVER
FEWER FIATS FIBER FIBRE FICUS FIEFS FIEND FIERY FIFES FIFTH FIFTY FIGHT FILCH FILED FILER FILES
FILET FILLS FILLY FILMS FILMY FILTH FINAL FINDS FINED FINER FINES FINKS FIORD FIRED FIRES FIRMS
FIRTH FISHY FISTS FIVER FIVES FIXED FIXER FIXES FIZZY FJORD FLABS FLAGS FLAIL FLAIR FLAKE FLAKS
FLAKY FLANK FLANS FLAPS FLARE FLASH FLASK FLATS FLAWS FLAYS FLEAS FLECK FLEES FLEET FLESH FLICK
FLIER FLIES FLING FLINT FLIPS FLIRT FLITS FLOES FLOGS FLOOD FLOOR FLOPS FLOSS FLOUT FLOWN FLOWS
FLUBS FLUES FLUFF FLUID FLUKE FLUME FLUNG FLUNK FLUSH FLYER FOALS FOAMS FOAMY FOCAL FOCUS FOGGY
FOILS FOIST FOLDS FOLIO FOLKS FOLLY FONTS FOODS FOOLS FOOTS FORAY FORCE FORDS FORGO FORKS FORMS
FORTE FORTH FORTS FORTY FORUM FOULS FOUNT FOURS FOWLS FOXED FOXES FOYER FRAIL FRANC FRANK FRATS
FRAUD FRAYS FREAK FREED FREER FREES FRETS FRIAR FRIED FRIES FRILL FRISK FRIZZ FROCK FROGS FROND
FROTH FROWN FROZE FRUMP FRYER FUDGE FUELS FUGUE FULLS FULLY FUMED FUMES FUNDS FUNGI FUNKS FUNKY
FUNNY FURLS FUROR FURRY FURZE FUSED FUSES FUSSY FUSTY FUTON FUZZY GABLE GAFFE GAFFS GAILY GAINS
GAITS GALAS GALES GALLS GAMED GAMER GAMES GAMMA GAMUT GANGS GAOLS GAPED GAPES GARBS GASES GASPS
GASSY GATED GATES GATOR GAUDY GAUGE GAUNT GAUZE GAVEL GAWKS GAWKY GAZED GAZER GAZES GEARS GECKO
GEEKS GEEKY GEESE GELDS GENES GENIE GENRE GENTS GENUS GERMS GETUP GHOUL GIBES GIDDY GIFTS GILDS
GILLS GILTS GIRDS GIRLS GIRLY GIRTH GISTS GIVEN GIVER GIVES GIZMO GLAND GLARE GLASS GLAZE GLEAN
GLEES GLENS GLINT GLITZ GLOAT GLOBS GLOOM GLOPS GLORY GLOSS GLOWS GLUED GLUES GLUEY GLUTS GLYPH
GNARL GNASH GNATS GNAWS GNOME GOADS GOALS GOATS GODLY GOERS GOFER GOING GOLDS GOLEM GOLFS GOLLY
GONER GONGS GOODS GOODY GOOEY GOOFS GOOFY GOONS GOOPS GOOSE GORED GORES GORGE GORSE GOTHS GOUGE
GOURD GOUTS GOWNS GRABS GRADE GRADS GRAFT GRAIL GRAMS GRANS GRANT GRAPH GRASP GRATE GRAVE GRAVY
GRAYS GRAZE GREBE GREED GREET GREYS GRIDS GRIEF GRIFT GRILL GRIME GRIMY GRIND GRINS GRIPE GRIPS
GRIST GRITS GROAN GROAT GROGS GROIN GROOM GROPE GROSS GROUP GROUT GROWL GROWN GROWS GRUBS GRUEL
GRUFF GRUMP GRUNT GUANO GUAVA GUESS GUEST GUILD GUILE GUILT GUISE GULCH GULFS GULLS GULLY GULPS
GUMBO GUMMY GUNKS GUPPY GURUS GUSHY GUSTO GUSTS GUSTY GUTSY HACKS HAFTS HAIKU HAILS HAIRS HAIRY
HAKES HALLS HALOS HALTS HALVE HAMMY HANDS HANDY HANGS HANKS HAPPY HARDY HAREM HARES HARKS HARMS
HARPS HARPY HARRY HARSH HARTS HASPS HASTY HATCH HATED HATER HATES HAULS HAUNT HAVEN HAVES HAVOC
HAWKS HAZED HAZES HEADS HEADY HEALS HEAPS HEARD HEARS HEATH HEATS HEAVE HEAVY HECKS HEEDS HEELS
HEFTS HEFTY HEIRS HEIST HELIX HELLO HELLS HELMS HELPS HEMPS HENCE HENNA HERBS HERDS HERTZ HEWED
HEWER HEXED HEXES HICKS HIDER HIDES HIGHS HIKED HIKER HIKES HILLS HILLY HILTS HINDS HINGE HINTS
HIPPO HIPPY HIRED HIRER HIRES HITCH HIVES HOARD HOARY HOBBY HOBOS HOCKS HOIST HOKEY HOLDS HOLED
HOLES HOLEY HOLLY HOMED HOMER HOMES HOMEY HONED HONES HONKS HONOR HOOCH HOODS HOOEY HOOFS HOOKS
HOOPS HOOTS HOPED HOPES HORDE HORNS HOSED HOSES HOSTS HOTLY HOURS HOVEL HOVER HOWDY HOWLS HUBBY
HUFFS HUFFY HUGER HULAS HULKS HULLS HUMAN HUMID HUMOR HUMPH HUMPS HUMUS HUNCH HUNKS HUNKY HUNTS
HURLS HURRY HURTS HUSKS HUSKY HUTCH HYDRA HYENA HYMNS HYPED HYPER HYPES ICIER ICILY ICING ICONS
IDEAS IDIOM IDIOT IDLED IDLER IDLES IDOLS IDYLL IGLOO IMBUE IMPEL IMPLY INANE INAPT INBOX INCUR
INDEX INDIE INEPT INERT INFER INGOT INKED INLAY INNER INPUT INSET INTER INTRO INURE IONIC IOTAS
IRKED IRONS IRONY ISLES ISLET ISSUE ITCHY ITEMS IVIED IVIES IVORY JACKS JADED JADES JAILS JAMBS
JAPES JAUNT JAWED JAZZY JEANS JEEPS JEERS JELLS JELLY JERKS JERKY JESTS JETTY JEWEL JIBES JIFFY
JILTS JIVED JIVES JOCKS JOINS JOINT JOIST JOKED JOKER JOKES JOLLY JOLTS JOULE JOUST JOWLS JUDGE
JUDOS JUICE JUICY JULEP JUMBO JUMPS JUMPY JUNKS JUNTA JUROR JUTES KALES KAPUT KARAT KARMA KAYAK
KAZOO KEBAB KEELS KEENS KEEPS KELPS KERBS KETCH KEYED KHAKI KHANS KICKS KIDDO KILLS KILNS KILOS
KILTS KINDS KINGS KINKS KINKY KIOSK KITED KITES KITTY KIWIS KLUTZ KNACK KNAVE KNEAD KNEED KNEEL
KNEES KNELL KNELT KNIFE KNITS KNOBS KNOCK KNOLL KNOTS KNOWN KNOWS KOALA KOOKS KOOKY KRILL KUDOS
LABEL LABOR LACED LACES LACKS LADEN LADLE LAGER LAIRD LAIRS LAITY LAKES LAMAS LAMBS LAMED LAMER
LAMES LAMPS LANCE LANDS LANES LANKY LAPEL LAPSE LARCH LARDS LARGO LARKS LARVA LASSO LASTS LATCH
LATEX LATHE LATHS LATTE LAUDS LAUGH LAVAS LAWNS LAYUP LAZED LAZES LEACH LEADS LEAFS LEAFY LEAKS
LEAKY LEANS LEANT LEAPS LEAPT LEASE LEASH LEAVE LEDGE LEECH LEEKS LEERS LEERY LEFTS LEFTY LEGAL
LEGGY LEGIT LEMMA LEMUR LENDS LEPER LETUP LEVEE LEVEL LEVER LIARS LIBEL LICKS LIEGE LIENS LIEUS
LIFER LIFTS LIKED LIKEN LIKES LILAC LILTS LIMBO LIMBS LIMED LIMES LIMIT LIMOS LIMPS LINED LINEN
LINER LINES LINGO LINKS LINTS LIONS LIPID LISPS LISTS LITER LITHE LITRE LIVED LIVEN LIVES LIVID
LLAMA LOADS LOAFS LOAMS LOAMY LOANS LOATH LOBBY LOBED LOBES LOCAL LOCHS LOCKS LOCUS LODES LOFTS
LOFTY LOGIC LOGIN LOGOS LOINS LOLLS LOLLY LONER LONGS LOOKS LOOMS LOONS LOONY LOOPS LOOPY LOOSE
LOOTS LOPED LOPES LORDS LORES LORRY LOSER LOSES LOTTO LOTUS LOUSE LOUSY LOUTS LOVED LOVER LOVES
LOWED LOWER LOWLY LOYAL LUAUS LUBES LUCID LUCKS LUCKY LUCRE LUGES LULLS LUMEN LUMPS LUMPY LUNGE
LUNGS LUPIN LURCH LURED LURES LURID LURKS LUSTS LUSTY LUTES LYING LYMPH LYRES LYRIC MACAW MACES
MACHO MACRO MADAM MADLY MAFIA MAGES MAGMA MAIDS MAILS MAIMS MAINS MAIZE MAJOR MAKER MAKES MALES
MALLS MALTS MALTY MAMAS MAMBA MAMBO MANES MANGE MANGY MANIA MANIC MANLY MANNA MANOR MANSE MANTA
MARES MARKS MARLS MARRY MARTS MASKS MASON MASTS MATCH MATED MATES MATEY MATHS MATTE MAULS MAUVE
MAVEN MAXIM MAYBE MAYOR MAYOS MAZES MEADS MEALS MEALY MEANS MEANT MEATS MEATY MECCA MEDIA MEDIC
MEETS MELDS MELEE MELTS MEMES MEMOS MENDS MENUS MEOWS MERCY MERES MERGE MERIT MERRY MESAS MESSY
METED METER METES METRE METRO MEWLS MICAS MICRO MIDGE MIDST MIGHT MIKES MILES MILKS MILKY MILLS
MIMED MIMES MIMIC MINCE MINDS MINED MINER MINES MINIM MINIS MINKS MINOR MINTS MINTY MINUS MIRED
MIRES MIRTH MISER MISOS MISTS MISTY MITER MITES MITRE MITTS MIXED MIXER MIXES MOANS MOATS MOCHA
MOCKS MODAL MODEM MODES MOGUL MOLAR MOLDS MOLDY MOLES MOLTS MOMMY MONKS MOOCH MOODS MOODY MOOED
MOONS MOORS MOOSE MOOTS MOPED MOPES MORAL MORAY MOREL MORES MORNS MORON MORPH MOSEY MOSSY MOSTS
MOTEL MOTES MOTET MOTHS MOTIF MOTOR MOTTO MOULD MOULT MOURN MOUSY MOUTH MOVED MOVER MOVES MOVIE
MOWED MOWER MUCKS MUCKY MUCUS MUDDY MUFFS MUGGY MULCH MULES MULLS MUMMY MUNCH MURAL MURKS MURKY
MUSED MUSES MUSHY MUSKS MUSKY MUSTS MUSTY MUTED MUTES MUTTS MYRRH MYTHS NAANS NACHO NACRE NADIR
NAIAD NAILS NAIVE NAKED NAMED NAMES NANNY NAPES NAPPY NASAL NASTY NATAL NATTY NAVAL NAVEL NAVES
NEARS NECKS NEEDS NEEDY NEIGH NEONS NERDS NERDY NERVY NESTS NEVER NEWER NEWLY NEWTS NEXUS NICER
NICHE NICKS NIECE NIFTY NINES NINJA NINNY NINTH NIPPY NITRO NOBLY NODAL NODES NOISY NOMAD NOOKS
NOONS NOOSE NORMS NOSED NOSES NOSEY NOTCH NOTED NOTES NOUNS NOVAS NUDES NUDGE NUKES NUMBS NUTTY
NYLON NYMPH OAKEN OARED OASES OASIS OATEN OATHS OBESE OBEYS OBOES OCCUR OCHER OCHRE OCTAL OCTET
ODDER ODDLY ODIUM ODORS ODOUR OFFAL OFFER OGLED OGLES OGRES OILED OILER OINKS OKAPI OKAYS OKRAS
OLDEN OLDER OLDIE OMEGA OMENS OMITS ONION OOMPH OOZED OOZES OPALS OPENS OPINE OPIUM OPTED OPTIC
ORALS ORATE ORCAS ORDER OSIER OUGHT OUSTS OUTDO OUTED OUTER OUTGO OVALS OVARY OVATE OVENS OVERS
OVERT OVOID OWING OWLET OWNED OWNER OXBOW OXIDE OZONE PACED PACER PACES PACKS PACTS PADDY PADRE
PAEAN PAGAN PAGED PAGER PAGES PAILS PAINS PAIRS PALED PALER PALES PALLS PALMS PALSY PANDA PANES
PANGS PANIC PANSY PANTS PAPAL PAPAS PARCH PARED PARER PARES PARKA PARKS PARRY PARSE PARTS PASSE
PASTA PASTS PASTY PATCH PATES PATHS PATSY PATTY PAUSE PAVED PAVER PAVES PAWED PAWNS PAYEE PAYER
PEACE PEAKS PEALS PEARS PEATS PEATY PECAN PECKS PEEKS PEELS PEEPS PEERS PEEVE PELTS PENAL PENCE
PENNE PENNY PEONS PEONY PEPPY PERCH PERIL PERKS PERKY PERMS PESKY PESOS PESTO PESTS PETER PETTY
PHASE PHIAL PHONY PHOTO PICKS PICKY PIECE PIERS PIETY PIGGY PIKES PILAF PILED PILES PILLS PINCH
PINED PINES PINEY PINGS PINKS PINKY PINTO PINTS PIOUS PIPED PIPER PIPES PIPIT PIQUE PISTE PITAS
PITCH PITHS PITHY PITON PIVOT PIXEL PIXIE PIZZA PLAID PLAIT PLANK PLANS PLATS PLAYS PLAZA PLEAD
PLEAS PLEAT PLEBS PLIED PLIER PLIES PLODS PLONK PLOPS PLOTS PLOWS PLOYS PLUCK PLUGS PLUMB PLUME
PLUMP PLUMS PLUNK PLUSH POACH POCKS PODGY POEMS POESY POETS POISE POKED POKER POKES POLAR POLED
POLES POLIO POLKA POLLS POLOS POLYP POMPS PONDS PONGS POOCH POOLS POOPS POPES POPPY PORED PORES
PORKS PORTS POSED POSER POSES POSIT POSSE POSTS POTTY POUCH POURS POUTS POUTY POWER PRAMS PRANK
PRATE PRAWN PRAYS PREEN PREPS PRESS PREYS PRICK PRIED PRIES PRIGS PRIME PRIMP PRIOR PRISE PRISM
PRIVY PROBE PRODS PROFS PROMO PROMS PRONE PRONG PROOF PROPS PROSE PROVE PROWL PROWS PROXY PRUDE
PRUNE PSALM PUCKS PUDGY PUFFS PUFFY PUKES PULLS PULPS PULPY PUMAS PUMPS PUNCH PUNKS PUNTS PUPAE
PUPAL PUPIL PUPPY PUREE PURER PURGE PURLS PURRS PURSE PUSHY PUTTS PUTTY PYLON PYRES QUACK QUADS
QUAFF QUAIL QUAKE QUALM QUARK QUART QUASH QUASI QUAYS QUEEN QUEER QUELL QUERY QUEST QUEUE QUICK
QUIDS QUILL QUILT QUIPS QUIRK QUITE QUITS QUOTA QUOTE RABBI RABID RACED RACER RACES RACKS RADAR
RADII RADON RAFTS RAGED RAGES RAIDS RAILS RAINS RAINY RAJAH RAKED RAKES RALLY RAMEN RAMPS RANDS
RANGY RANKS RANTS RAPID RARER RASPS RASPY RATED RATER RATES RATIO RATTY RAVED RAVEL RAVER RAVES
RAWER RAYON RAZED RAZES RAZOR READS REALM REAMS REAPS REARM REARS REBAR REBEL REBUS REBUT RECAP
RECUR RECUT REDID REEDS REEDY REEFS REEKS REELS REFER REFIT REGAL REHAB REIGN REINS RELAY RELIC
RELIT REMIT REMIX RENAL RENDS RENEW RENTS REPAY REPEL REPLY RERAN RERUN RESET RESIN RESIT RESOW
RESTS RETCH RETIE RETRO RETRY REUSE REVEL REVUE RHEUM RHINO RHYME RICES RICKS RIDER RIDES RIFFS
RIFLE RIFTS RIGHT RIGID RIGOR RILED RILES RILLS RIMES RINDS RINGS RINKS RIOTS RIPER RISEN RISER
RISES RISKS RISKY RITES RITZY RIVAL RIVEN RIVET ROACH ROADS ROAMS ROANS ROARS ROBED ROBES ROBOT
ROCKS RODEO ROGUE ROILS ROLES ROLLS ROMAN ROMPS ROODS ROOFS ROOKS ROOMS ROOMY ROOST ROOTS ROPED
ROPER ROPES ROSES ROSIN ROTAS ROTES ROTOR ROUGE ROUGH ROUSE ROUST ROUTS ROVED ROVER ROVES ROWAN
ROWDY ROWED ROWER RUBES RUBLE RUCKS RUDDY RUDER RUFFS RUGBY RUING RUINS RULED RULER RULES RUMBA
RUMMY RUMOR RUMPS RUNES RUNGS RUNIC RUNNY RUNTS RUPEE RURAL RUSES RUSTS RUSTY SABER SABLE SABRE
SACKS SADLY SAFER SAFES SAGAS SAGES SAGGY SAGOS SAILS SAKES SALES SALLY SALON SALSA SALTS SALTY
SALVE SALVO SAMBA SANDS SANDY SANER SAPPY SARIS SASSY SATAY SATED SATES SATIN SATYR SAUCY SAUNA
SAUTE SAVED SAVER SAVES SAVOR SAVVY SAWED SCABS SCALD SCALP SCALY SCAMP SCAMS SCANS SCANT SCARF
SCARP SCARS SCARY SCATS SCENE SCION SCOFF SCOLD SCOOP SCOOT SCOPE SCORN SCOUR SCOWL SCOWS SCRAM
SCRAP SCREE SCREW SCRIP SCRUB SCRUM SCUBA SCUDS SCUFF SCULL SCUMS SEALS SEAMS SEAMY SEARS SEATS
SECTS SEDAN SEDGE SEEDS SEEDY SEEKS SEEMS SEEPS SEERS SEGUE SEIZE SELLS SEMIS SENDS SENSE SEPAL
SEPIA SERFS SERGE SERIF SERUM SERVE SERVO SETTS SETUP SEVEN SEVER SEWED SEWER SEXES SHACK SHADY
SHAFT SHAGS SHAHS SHAKE SHAKY SHALE SHALL SHALT SHAME SHAMS SHANK SHARD SHARK SHAVE SHAWL SHEAF
SHEAR SHEDS SHEEN SHEEP SHEER SHEET SHEIK SHELF SHELL SHIED SHIER SHIES SHIFT SHILL SHIMS SHINS
SHINY SHIPS SHIRE SHIRK SHOAL SHOCK SHOED SHOES SHONE SHOOK SHOOS SHOOT SHOPS SHORN SHOTS SHOVE
SHOWN SHOWS SHOWY SHRED SHREW SHRUG SHUCK SHUNS SHUNT SHUSH SHUTS SHYER SHYLY SICKS SIDED SIDES
SIDLE SIEGE SIEVE SIFTS SIGHS SIGHT SIGMA SIGNS SILKS SILKY SILLS SILLY SILOS SILTS SILTY SINCE
SINES SINEW SINGE SINGS SINKS SINUS SIRED SIRES SISAL SITAR SITED SITES SIXES SIXTH SIXTY SIZED
SIZES SKEIN SKEWS SKIDS SKIED SKIER SKIES SKIFF SKILL SKIMP SKIMS SKINK SKINS SKIPS SKIRT SKITS
SKUAS SKULK SKULL SKUNK SLABS SLACK SLAGS SLAIN SLAKE SLAMS SLANG SLANT SLAPS SLASH SLATS SLAVE
SLAWS SLAYS SLEDS SLEEK SLEET SLEPT SLEWS SLICK SLIME SLIMS SLIMY SLING SLINK SLIPS SLITS SLOBS
SLOES SLOGS SLOOP SLOPS SLOSH SLOTH SLOTS SLOWS SLUGS SLUMP SLUMS SLUNG SLUNK SLURP SLURS SLUSH
SLYLY SMACK SMALL SMASH SMEAR SMELL SMELT SMIRK SMITE SMITH SMOCK SMOGS SMOKY SMOTE SMUTS SNACK
SNAFU SNAGS SNAKY SNAPS SNARE SNARL SNEAK SNEER SNIDE SNIFF SNIPE SNIPS SNOBS SNOOP SNOOT SNORT
SNOTS SNOUT SNOWS SNOWY SNUBS SNUCK SNUFF SNUGS SOAKS SOAPS SOAPY SOARS SOBER SOCKS SODAS SOFAS
SOGGY SOILS SOLED SOLES SOLOS SOLVE SONAR SONGS SONIC SOOTH SOOTS SOOTY SOPPY SORER SORES SORRY
SORTS SOULS SOUPS SOUPY SOURS SOWED SOWER SOYAS SPAMS SPANK SPANS SPARS SPASM SPATE SPATS SPAWN
SPAYS SPECK SPECS SPEED SPELL SPELT SPEND SPENT SPERM SPEWS SPICY SPIED SPIEL SPIES SPIKE SPIKY
SPILL SPILT SPINS SPINY SPIRE SPITE SPITS SPLAT SPLAY SPLIT SPOIL SPOKE SPOOF SPOOK SPOOL SPOON
SPOOR SPOTS SPOUT SPRAT SPRAY SPREE SPRIG SPUDS SPUME SPUNK SPURN SPURS SPURT SQUAB SQUAD SQUAT
SQUIB SQUID STABS STACK STAFF STAGS STAID STAKE STALL STANK STAPH STARK STARS START STASH STATE
STATS STAVE STAYS STEAD STEAK STEAL STEED STEEL STEEP STEER STEIN STEMS STENT STEPS STEWS STIES
STIFF STILE STILL STILT STINK STINT STIRS STOCK STOIC STOKE STOLE STOMP STONY STOOD STOOL STOOP
STOPS STORK STOUT STOWS STRAP STRAY STREP STREW STRIP STROP STRUM STRUT STUBS STUCK STUDS STUDY
STUFF STUNG STUNK STUNS STUNT STYLE SUAVE SUCKS SUDSY SUEDE SUETS SUING SUITE SUITS SULKS SULKY
SULLY SUMAC SUMOS SUMPS SUNNY SUNUP SURER SURFS SURGE SURLY SUSHI SWABS SWAGS SWAIN SWALE SWAMI
SWANK SWANS SWAPS SWARD SWARM SWATH SWATS SWAYS SWEAR SWEDE SWEEP SWEET SWELL SWEPT SWIFT SWIGS
SWILL SWIMS SWINE SWING SWIPE SWIRL SWISH SWOON SWOOP SWORE SWORN SWUNG SYLPH SYNCS SYNOD SYNTH
SYRUP TABBY TABOO TACIT TACKS TACKY TACOS TACTS TAFFY TAIGA TAILS TAINT TAKEN TAKER TAKES TALCS
TALES TALKS TALLY TALON TAMED TAMER TAMES TAMPS TANGO TANGS TANGY TANKS TANSY TAPAS TAPED TAPER
TAPES TAPIR TARDY TARES TARNS TAROS TAROT TARPS TARRY TARTS TASER TASKS TASTY TATER TATTY TAUNT
TAUPE TAWNY TAXED TAXES TAXIS TEAKS TEALS TEAMS TEARS TEARY TEASE TEATS TECHS TEDDY TEEMS TEENS
TEENY TEETH TELEX TELLS TELLY TEMPO TEMPS TEMPT TENDS TENET TENON TENOR TENSE TENTH TENTS TEPEE
TEPID TERMS TERNS TERSE TESTS TESTY TETRA TEXTS THANE THANK THAWS THEFT THEIR THEME THERE THESE
THETA THICK THIEF THIGH THINE THING THINK THINS THIRD THONG THOSE THREE THREW THROB THROE THROW
THRUM THUDS THUGS THUMB THUMP THYME TIARA TIBIA TICKS TIDAL TIDED TIDES TIERS TIFFS TIGHT TILDE
TILED TILER TILES TILLS TILTS TIMED TIMES TIMID TINES TINGE TINGS TINNY TINTS TIPSY TIRED TIRES
TITAN TITHE TITLE TIZZY TOADS TOADY TODDY TOFUS TOGAS TOILS TOKEN TOLLS TOMBS TOMES TONAL TONED
TONER TONES TONGS TONIC TONNE TOOLS TOOTH TOOTS TOPAZ TOPIC TOQUE TORSO TORTE TORTS TORUS TOTAL
TOTED TOTEM TOTES TOUCH TOUGH TOURS TOUTS TOWED TOWNS TOXIC TOXIN TOYED TRACT TRAIT TRAMP TRAMS
TRAPS TRASH TRAWL TRAYS TREED TREES TREKS TRESS TRIAD TRICE TRICK TRIED TRIER TRIES TRIKE TRILL
TRIMS TRIOS TRIPE TRIPS TRITE TROLL TROMP TROOP TROPE TROTH TROTS TROVE TRUCE TRUCK TRUER TRUES
TRULY TRUMP TRUSS TRUST TRUTH TRYST TSARS TUBAS TUBBY TUBER TUBES TUCKS TUFTS TULLE TUMMY TUMOR
TUNAS TUNED TUNER TUNES TUNIC TURBO TURFS TURNS TUSKS TUTOR TUTUS TWAIN TWANG TWEAK TWEED TWEEN
TWEET TWERP TWICE TWIGS TWILL TWINE TWINS TWIRL TWIST TWITS TYING TYKES TYPED TYPES TYPOS TYROS
UDDER ULCER ULNAS ULTRA UMBER UMBRA UNBAR UNCAP UNCUT UNDID UNDUE UNFED UNFIT UNIFY UNION UNITS
UNITY UNLIT UNMET UNPIN UNSET UNTIE UNWED UNZIP UPEND UPPED UPPER UPSET URBAN UREAS URGED URGES
URINE USAGE USERS USHER USING USUAL USURP USURY UTTER UVULA VAGUE VALES VALET VALID VALOR VALVE
VAMPS VANES VAPES VAPID VAPOR VASES VAULT VAUNT VEALS VEERS VEGAN VEILS VEINS VELDT VENAL VENDS
VENOM VENTS VENUE VERBS VERGE VERSE VERVE VESTS VETCH VEXED VEXES VIALS VIBES VICAR VICES VIDEO
VIEWS VIGIL VIGOR VILER VILLA VINES VINYL VIOLA VIOLS VIPER VIRAL VIREO VIRUS VISAS VISES VISIT
VISOR VISTA VITAL VIVID VIXEN VOCAL VODKA VOGUE VOIDS VOILA VOLES VOLTS VOMIT VOTED VOTER VOTES
VOUCH VOWED VOWEL VYING WACKY WADED WADER WADES WADIS WAFER WAFTS WAGED WAGER WAGES WAIFS WAILS
WAINS WAITS WAIVE WAKED WAKEN WAKES WALES WALKS WALLS WALTZ WANDS WANED WANES WANLY WANTS WARDS
WARES WARMS WARNS WARPS WARTS WARTY WASPS WATTS WAVED WAVER WAVES WAXED WAXEN WAXES WEALS WEANS
WEARS WEARY WEAVE WEDGE WEEDS WEEDY WEEKS WEENY WEEPS WEEPY WEFTS WEIGH WEIRD WEIRS WELDS WELLS
WELSH WELTS WENCH WENDS WESTS WETLY WHACK WHARF WHEEL WHELK WHELP WHERE WHETS WHEYS WHICH WHIFF
WHILE WHIMS WHINE WHINY WHIPS WHIRL WHIRR WHIRS WHISK WHIST WHITS WHOLE WHOOP WHORL WHOSE WICKS
WIDEN WIDER WIDOW WIDTH WIELD WIGHT WIKIS WILDS WILES WILLS WILTS WIMPS WIMPY WINCE WINCH WINDS
WINDY WINED WINES WINGS WINKS WIPED WIPER WIPES WIRED WIRES WISER WISES WISPS WISPY WITCH WITTY
WIVES WOKEN WOLDS WOLFS WOMAN WOMBS WOMEN WONKY WONTS WOODS WOODY WOOED WOOER WOOFS WOOLS WOOLY
WOOZY WORDS WORDY WORKS WORMS WORMY WORRY WORSE WORST WORTH WORTS WOULD WOUND WOVEN WOWED WRACK
WRAPS WRATH WREAK WRECK WRENS WREST WRING WRIST WRITS WRONG WROTE WRUNG WRYLY XENON XYLEM YACHT
YAHOO YANKS YARDS YARNS YAWED YAWLS YAWNS YEARN YEARS YELLS YELPS YETIS YIELD YIKES YODEL YOGAS
YOGIS YOKED YOKEL YOKES YOLKS YOURS YOUTH YOWLS YUCCA YUCKY YULES YUMMY YURTS ZEALS ZEROS ZESTS
ZESTY ZETAS ZILCH ZINCS ZINES ZINGS ZIPPY ZONAL ZONED ZONES ZOOMS
