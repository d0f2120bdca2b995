AM AN AS AT BE BY DO GO HE IF IN IS IT ME MY NO OF ON OR SO TO UP US WE

ACT ADD AGE AID AIM AIR AND ANT APE ARM ART ASH ASK ATE BAD BAG BAR BAT BAY BED BEE BEG BET BIG BIN
BIT BOG BOW BOX BOY BUD BUG BUN BUS BUT BUY CAB CAN CAP CAR CAT COD COT COW CRY CUB CUP CUT DAM DAY
DEN DEW DIG DIM DIP DOG DOT DRY DUE DUG EAR EAT EEL EGG ELF ELK ELM END EYE FAN FAR FAT FED FEW FIG
FIN FIR FIT FIX FLY FOG FOR FOX FRY FUN FUR GAP GAS GEM GET GOT GUM GUT HAD HAM HAS HAT HAY HEN HER
HID HIM HIP HIS HIT HOG HOP HOT HOW HUB HUG HUM HUT ICE INK INN IVY JAM JAR JAW JET JOB JOG JOY JUG
KEY KID KIT LAB LAD LAP LAW LAY LED LEG LET LID LIE LIP LIT LOG LOT LOW MAD MAN MAP MAT MEN MET MIX
MOP MUD MUG NAP NET NEW NOD NOT NOW NUT OAK OAR OAT ODD OIL OLD ONE OUR OUT OWL OWN PAD PAL PAN PAT
PAW PAY PEA PEG PEN PET PIE PIG PIN PIT POD POT PUP PUT RAG RAM RAN RAT RAW RAY RED RIB RID RIM RIP
ROB ROD ROT ROW RUB RUG RUN SAD SAP SAT SAW SAY SEA SEE SET SEW SHE SHY SIP SIT SIX SKI SKY SLY SOB
SON SPY SUM SUN TAG TAN TAP TAR TEA TEN THE TIE TIN TIP TOE TON TOP TOY TRY TUB TUG TWO USE VAN VET
WAG WAR WAS WAX WAY WEB WET WHO WHY WIG WIN WIT WON YAK YAM YES YET YOU ZIP ZOO

ABLE ACHE ACID ALSO ARCH AREA AUNT BACK BAKE BALL BAND BANK BARE BARK BARN BASE BATH BEAD BEAK BEAM
BEAN BEAR BEAT BELL BELT BEND BENT BEST BIKE BIRD BITE BLOW BLUE BOAT BODY BOIL BOLD BOLT BONE BOOK
BOOT BORN BOWL BULB BUMP BURN BUSH CAGE CAKE CALM CAMP CANE CAPE CARD CARE CART CASE CAVE CHAT CHIN
CHIP CITY CLAP CLAW CLAY CLIP CLUB CLUE COAL COAT CODE COIN COLD COMB CONE COOK COOL CORD CORE CORN
COST CRAB CROP CROW CUBE CURE CURL CUTE DAMP DARE DARK DART DASH DATE DAWN DEAL DEAR DEEP DEER DENT
DESK DICE DIET DINE DIRT DISH DIVE DONE DOOR DOVE DOWN DRAG DRAW DRIP DROP DRUM DUCK DUNE DUSK DUST
EACH EARN EAST EASY ECHO EDGE FACE FACT FADE FAIR FALL FARM FAST FEAR FEED FERN FIND FINE FIRE FISH
FIVE FLAG FLAT FLEA FLIP FLOW FOAM FOLD FOOD FOOT FORK FORM FORT FOUR FREE FROG GAIN GAME GATE GEAR
GIFT GIRL GIVE GLAD GLOW GLUE GNAT GOAL GOAT GOLD GOOD GRAB GRIN GRIP GROW GRUB GUST HAIL HAIR HALF
HAND HARD HARE HARP HAWK HEAD HEAL HEAP HEAR HEAT HELP HERB HERD HERO HIDE HIKE HILL HINT HIVE HOLD
HOLE HOME HOPE HORN HOSE HOST HOUR HUNT IDEA INCH IRON ITEM JOIN JOKE JUMP KEEN KIND KING KITE KNOT
LACE LAKE LAMB LAMP LAND LANE LAST LATE LAWN LEAD LEAF LEAN LEAP LEFT LEND LIFE LIFT LIKE LIME LINE
LINK LION LIST LIVE LOAD LOAF LOCK LONG LOST LOUD LOVE LUCK MADE MAIL MAIN MAKE MANE MANY MASK MAST
MATE MAZE MEAL MEAN MEAT MELT MICE MILD MILE MILK MIND MINE MINT MIST MOAT MOLE MOON MORE MOSS MOST
MOTH MOVE MULE NAIL NAME NEAR NEAT NECK NEST NEWS NEWT NICE NOSE NOTE OATS ONCE OPEN OVAL OVEN OVER
PACE PACK PAGE PAIL PAIR PALE PALM PARK PART PAST PATH PEAK PEAR PEAT PEST PILE PINE PINK PLAN PLAY
PLOT PLUM POEM POLE POND PONY POOL PORT POST POUR PURE RACE RAFT RAIL RAIN RAKE RAMP RATE READ REAL
REED RENT REST RICE RICH RIDE RING RIPE RISE ROAD ROAM ROBE ROCK RODE ROOF ROOT ROPE ROSE RULE RUSH
RUST SAFE SAGE SAIL SALE SALT SAME SAND SAVE SEAL SEAT SEED SEND SHED SHIP SHOE SHOP SIDE SIGN SILK
SING SINK SKIN SLED SLIP SLOW SLUG SNAP SNOW SOAP SOAR SOCK SOFA SOFT SOIL SONG SORT SOUP SOUR SPIN
SPOT STAR STEM STEP STEW STIR SWAN SWIM TAIL TAKE TALE TALK TAME TAPE TEAM TEAR TENT THIN TIDE TIDY
TILE TIME TINY TOAD TONE TOUR TOWN TRAP TRAY TREE TRIM TRIP TRUE TUBE TUNA TUNE TURN TWIG TWIN UNIT
VASE VAST VEST VINE VOLE VOTE WADE WAIT WAKE WALK WAND WARM WASH WASP WAVE WEAR WEED WEST WIDE WILD
WIND WING WIPE WIRE WISE WISH WOLF WOOD WORD WORK WORM WRAP WREN YARD YARN YEAR ZONE

ACORN ACTOR ADORE AFTER AGENT ALERT ALIEN ALIVE ALONE AMBER ANGEL ANGLE ANKLE APPLE APRON ARISE
ASIDE BAKER BASIL BEACH BEARD BEAST BEGAN BERRY BIRCH BITER BLACK BLADE BLAME BLAST BLEND BLOOM
BOARD BOAST BRAIN BRAVE BREAD BREAK BRICK BRIDE BRING BROAD BROOK BROWN BRUSH CABIN CAMEL CANDY
CANOE CARGO CEDAR CHAIR CHALK CHARM CHART CHASE CHEAP CHEST CHILD CIDER CLAIM CLEAN CLEAR CLIMB
CLOAK CLOSE CLOTH CLOUD COAST CORAL COUNT COVER CRAFT CRANE CRATE CRAWL CREAM CREEK CREST CRISP
CROWN CRUMB CRUST DAISY DANCE DELTA DIARY DINER DIVER DRAIN DREAM DRIFT DRINK DRIVE EAGLE EARLY
EARTH EATEN ELBOW EMBER FABLE FAIRY FEAST FENCE FIELD FINCH FIRST FLAME FLOAT FLOCK FLORA FLOUR
FLUTE FORGE FOUND FRAME FRESH FRONT FROST FRUIT GHOST GIANT GLADE GLEAM GLIDE GLOBE GLOVE GRACE
GRAIN GRAND GRAPE GRASS GREAT GREEN GROVE GUARD GUIDE HABIT HASTE HAZEL HEART HEDGE HERON HONEY
HORSE HOTEL HOUND HOUSE IDEAL IMAGE INLET IRATE LARGE LASER LATER LAYER LEARN LEAST LEMON LIGHT
LIVER LODGE LUNAR LUNCH MAGIC MANGO MAPLE MARCH MARSH MEDAL MELON METAL MODEL MOIST MONEY MONTH
MOUND MOUNT MOUSE MUSIC NERVE NIGHT NOBLE NOISE NORTH NOVEL NURSE OCEAN OFTEN OLIVE ONSET OPERA
ORBIT ORGAN OTHER OTTER OUNCE PAINT PANEL PAPER PARTY PASTE PATIO PEACH PEARL PEDAL PETAL PHONE
PIANO PILOT PLACE PLAIN PLANE PLANT PLATE POINT PORCH POUND PRICE PRIDE PRINT PRIZE PROUD PULSE
QUIET RADIO RAISE RANCH RANGE RAVEN REACH REACT READY RELAX RIDGE RINSE RIPEN RIVER ROAST ROBIN
ROCKY ROUND ROUTE ROYAL SAINT SALAD SAUCE SCALE SCARE SCENT SCONE SCORE SCOUT SHADE SHAPE SHARE
SHARP SHINE SHIRT SHORE SHORT SHOUT SHRUB SIREN SKATE SLATE SLEEP SLICE SLIDE SLOPE SMART SMILE
SMOKE SNAIL SNAKE SNORE SOLAR SOLID SOUND SOUTH SPACE SPADE SPARE SPARK SPEAK SPEAR SPICE SPINE
SPORE SPORT STAGE STAIN STAIR STALE STALK STAMP STAND STARE STEAM STERN STICK STING STOAT STONE
STORE STORM STORY STOVE STRAW STUMP SUGAR SUPER SWAMP SWEAT SWORD TABLE TASTE TEACH THORN TIGER
TIMER TOAST TODAY TORCH TOWEL TOWER TRACE TRACK TRADE TRAIL TRAIN TREAD TREAT TREND TRIAL TRIBE
TROUT TRUNK TULIP UNCLE UNDER UNITE UNTIL VALUE VOICE WAGON WAIST WASTE WATCH WATER WHALE WHEAT
WHITE WORLD WRITE YEAST YOUNG ZEBRA
