ABET ABETS ABIDE ABIDED ABIDES ABLE ABLER ABOARD ABODE ABODES ABOUND ABOUT ABROAD ABUSE ABUSED
ABUSES ABUT ABUTS ACE ACED ACES ACHE ACHED ACHES ACID ACIDS ACORN ACRE ACRES ACRID ACT ACTED ACTS
ACUTE AD ADD ADDED ADDS ADO ADS AFAR AFIRE AFLOAT AFT AGAIN AGAPE AGATE AGATES AGE AGED AGES AGLOW
AGO AGOG AH AHA AHEAD AID AIDE AIDED AIDES AIDS AIL AILED AILS AIM AIMS AIR AIRED AIRS AIRY AKIN
ALAS ALE ALES ALIAS ALIEN ALIENS ALIKE ALIVE ALL ALLEY ALLEYS ALLOY ALLOYS ALLY ALMS ALOE ALOFT
ALONE ALONG ALOUD ALTER ALTERS AM AMASS AMBLE AMBLED AMBLES AMEN AMEND AMENDS AMID AMP AMPS AMUSE
AMUSED AMUSES AN AND ANEW ANGER ANGERS ANODE ANODES ANT ANTE ANTS ANY APACE APART APE APES APEX APSE
APT ARCED ARCHED ARCHES ARE AREA AREAS ARENA ARENAS ARID ARK ARKS ARM ARMED ARMS ARMY AROSE ART ARTS
ARTY AS ASCENT ASH ASHES ASHORE ASHY ASIDE ASIDES ASK ASKED ASKS ASLEEP ASP ASPIRE ASPS ASTERN
ASTRAY AT ATE ATLAS ATONE ATONED ATONES ATOP AUNT AUNTS AVER AVERS AVERT AVERTS AVID AVOID AVOIDS
AVOW AVOWED AVOWS AW AWAIT AWAITS AWARD AWARDS AWARE AWASH AWAY AWE AWED AWES AWL AWLS AWOKE AWRY
AXE AXED AXES AXLE AXLES AYE BABY BACKED BAD BADE BADGE BADGED BADGER BADGES BAG BAGS BAH BAIL
BAILED BAILS BAIT BAITS BAKE BAKED BAKER BAKERS BAKES BALD BALE BALER BALERS BALES BALKED BALL BALLS
BALM BALMS BALMY BAN BAND BANDS BANDY BANE BANES BANG BANGER BANGS BANK BANKED BANKER BANKS BANS BAR
BARB BARBER BARBS BARD BARDS BARE BARED BARER BARES BARGE BARGED BARGES BARING BARK BARKED BARKER
BARKS BARN BARNS BARON BARONS BARRED BARS BARTER BASE BASED BASES BASH BASHED BASHES BASIL BASIN
BASING BASINS BASIS BASK BASKED BASKS BASS BASSES BASTE BASTED BASTES BAT BATCH BATH BATHE BATHED
BATHES BATHS BATS BAWL BAWLS BAY BAYS BE BEAD BEADS BEADY BEAK BEAKER BEAKS BEAM BEAMS BEAN BEANS
BEAR BEARD BEARDS BEARER BEARS BEAST BEASTS BEAT BEATER BEATS BED BEDS BEE BEEF BEEFS BEEFY BEEN
BEEP BEEPS BEER BEERS BEES BEET BEETS BEG BEGAN BEGAT BEGET BEGS BELLOW BELOW BELT BELTS BEND BENDS
BENT BERET BERETS BESET BEST BET BETA BETS BIASED BIASES BID BIDE BIDED BIDES BIDS BIG BIN BIND
BINDS BINS BIRD BIRDS BIT BITE BITER BITERS BITES BITS BITTER BLAB BLABS BLADE BLADES BLAME BLAMED
BLAMES BLAND BLANK BLANKS BLARE BLARED BLARES BLAST BLASTS BLEAK BLEAT BLEATS BLED BLEED BLEEDS
BLEND BLENDS BLENT BLIMP BLIMPS BLIND BLINDS BLINK BLINKS BLIP BLIPS BLITHE BLOAT BLOATS BLOB BLOBS
BLOG BLOGS BLOND BLONDE BLONDS BLOOM BLOOMS BLOT BLOTCH BLOTS BLOW BLOWN BLOWS BLUNT BLUNTS BLUSH
BOA BOAR BOARD BOARDS BOARS BOAS BOAST BOASTS BOAT BOATS BOB BOBS BODE BODED BODES BODIES BODY BOG
BOGS BOGUS BOIL BOILED BOILS BOLD BOLDER BOLT BOLTS BOMB BOMBS BOND BONDED BONDS BONE BONED BONES
BONNY BONY BOO BOOK BOOKS BOOM BOOMS BOON BOONS BOOR BOORS BOOST BOOSTS BOOT BOOTH BOOTHS BOOTS
BOOTY BORDER BORE BORED BORER BORERS BORES BORING BORN BORNE BOT BOTCH BOTH BOTS BOUNCE BOUND BOUNDS
BOUT BOUTS BOW BOWED BOWING BOWL BOWLED BOWLS BOWS BOX BOXY BOY BOYS BRACE BRACED BRACER BRACES BRAD
BRADS BRAE BRAG BRAGS BRAID BRAIDS BRAIN BRAINS BRAINY BRAKE BRAKED BRAKES BRAN BRAND BRANDS BRANDY
BRANS BRASH BRASS BRASSY BRAT BRATS BRAVE BRAVED BRAVER BRAVES BRAWL BRAWLS BRAWN BRAWNY BREAD
BREADS BREAK BREAKS BREAM BREAMS BREAST BRED BREED BREEDS BREWED BRIDE BRIDES BRIDGE BRIDLE BRIG
BRIGS BRIM BRIMS BRING BRINGS BRINK BRINKS BRINY BROAD BROIL BROILS BROOK BROOKS BROOM BROOMS BROTH
BROTHS BROW BROWN BROWNS BROWS BROWSE BRUNT BRUNTS BRUSH BUD BUDS BUG BUGS BUM BUMP BUMPS BUMPY BUN
BUNK BUNKS BUNS BUNT BUNTS BUOY BUOYS BURLY BURN BURNS BURNT BURST BURSTS BURY BUS BUSED BUSES BUSH
BUSHES BUSHY BUSING BUSK BUSKED BUSKS BUST BUSTED BUSTS BUSY BUT BUTT BUTTER BUTTS BUY BUYS BY BYE
BYTE BYTES CABLE CABLED CABLES CACHE CACHES CAD CADS CAGE CAGED CAGES CAGEY CAKE CAKED CAKES CALL
CALLS CALM CALMS CAM CAME CAMEL CAMELS CAMEO CAMEOS CAMP CAMPER CAMPS CAMS CAN CANE CANED CANES
CANNED CANOE CANOES CANS CANST CANT CANTER CANTS CAP CAPE CAPER CAPERS CAPES CAPS CAR CARAT CARATS
CARD CARDED CARDS CARE CARED CAREER CARER CARERS CARES CARESS CARET CARETS CARP CARPET CARPS CARS
CART CARTED CARTS CARVE CARVED CARVER CARVES CASE CASED CASES CASH CASHED CASHES CASK CASKS CAST
CASTE CASTER CASTES CASTLE CASTS CAT CATER CATERS CATS CAUSE CAUSED CAUSES CAVE CAVED CAVES CEASE
CEASED CEASES CENT CENTS CHAIR CHAIRS CHAMP CHAMPS CHANT CHANTS CHAP CHAPS CHAR CHARD CHARDS CHARM
CHARMS CHARS CHART CHARTS CHARY CHASE CHASED CHASER CHASES CHASTE CHAT CHATS CHEAP CHEAT CHEATS CHEW
CHEWS CHEWY CHIDE CHIDED CHIDES CHIMP CHIMPS CHIP CHIPS CHIRP CHIRPS CHOMP CHOMPS CHOOSE CHOP CHOPS
CHORD CHORDS CHORE CHORES CHOSE CHOSEN CHUG CHUGS CHUM CHUMS CHUTE CHUTES CLAD CLAIM CLAIMS CLAM
CLAMP CLAMPS CLAMS CLAN CLANG CLANGS CLANK CLANKS CLANS CLAP CLAPS CLARET CLASH CLASP CLASPS CLASS
CLASSY CLAUSE CLAW CLAWS CLAY CLAYS CLEAN CLEANS CLEAVE CLEF CLEFS CLEFT CLEFTS CLEVER CLING CLINGS
CLINGY CLINK CLINKS CLIP CLIPS CLOD CLODS CLOG CLOGS CLONE CLONED CLONES CLOT CLOTH CLOTHE CLOTHS
CLOTS CLOUD CLOUDS CLOUDY CLOUT CLOUTS CLOVE CLOVEN CLOVER CLOVES CLOY CLUB CLUBS CLUE CLUED CLUES
CLUING CLUMP CLUMPS CLUNG COAST COASTS COAT COATS COAX COD CODA CODAS CODE CODED CODER CODERS CODES
CODS COG COGS COIL COILED COILS COIN COINS COLD COLDER COLDS COLT COLTS CON CONE CONES CONS COO COOK
COOKS COOL COOLS COOP COOPS COOT COOTS COP COPE COPED COPES COPIED COPIES COPS COPY CORD CORDED
CORDS CORE CORED CORES CORKED CORN CORNS CORNY CORPS COST COSTS COT COTS COULD COUP COUPE COUPES
COUPLE COUPS COURSE COURT COURTS COVE COVEN COVENS COVER COVERS COVES COVET COVETS COW COWL COWLS
COWS COX COY COZY CRAFT CRAFTS CRAFTY CRAG CRAGS CRAKE CRAKES CRAM CRAMP CRAMPS CRAMS CRANE CRANED
CRANES CRANK CRANKS CRANKY CRASH CRATE CRATED CRATER CRATES CRAVE CRAVED CRAVEN CRAVES CREAM CREAMS
CREAMY CREASE CREATE CRED CREED CREEDS CREEL CREELS CREST CRESTS CRIED CRIER CRIERS CRIES CRIME
CRIMES CRONE CRONES CROOK CROOKS CROP CROPS CROUP CROW CROWD CROWDS CROWED CROWN CROWNS CROWS CRUDE
CRUDER CRUSH CRUST CRUSTS CRUSTY CUB CUBE CUBED CUBES CUBING CUBS CUE CUED CUES CUING CULT CULTS CUP
CUPS CUR CURATE CURB CURBED CURBS CURD CURDS CURE CURED CURES CURING CURL CURLED CURLS CURLY CURS
CURSE CURSED CURSES CURT CURTLY CURVE CURVED CURVES CUSP CUSPS CUT CUTE CUTER CUTS CUTTER CYAN DAD
DADO DADS DAFT DAIRY DALE DALES DALLY DAM DAME DAMES DAMP DAMS DANGER DANK DARE DARED DARES DARK
DARNED DART DARTED DARTS DASH DASHES DATE DATED DATES DAUNT DAUNTS DAWN DAWNS DAY DAYS DEAD DEAR
DEARLY DEARS DEARTH DEATH DEATHS DELVE DELVED DELVES DERIVE DICE DICED DICES DICEY DID DIE DIED DIES
DIET DIETS DIG DIGS DIKE DIKES DIM DIME DIMES DIMS DIN DINE DINED DINER DINERS DINES DING DINGHY
DINGO DINGOS DINGS DINGY DINKY DINNED DINNER DINS DIRE DIRGE DIRGES DITCH DIVE DIVED DIVER DIVERS
DIVERT DIVES DO DOE DOER DOERS DOES DOG DOGS DOING DOLE DOLED DOLES DOLING DOLT DOLTS DOME DOMES DON
DONE DONS DOSE DOSED DOSES DOSING DOT DOTE DOTED DOTES DOTING DOTS DOTTED DOUR DOUSE DOUSED DOUSES
DOVE DOVES DOWN DOWNED DOWNS DOWNY DOWSE DOWSED DOWSES DOZE DOZED DOZEN DOZENS DOZES DOZING DRAFT
DRAFTS DRAFTY DRAG DRAGS DRAIN DRAINS DRAKE DRAKES DRAM DRAMA DRAMAS DRAMS DRANK DRAT DRAW DRAWL
DRAWLS DRAWN DRAWS DRAY DRAYS DREAD DREADS DREAM DREAMS DREAMT DREAMY DRIED DRIER DRIERS DRIES DRINK
DRINKS DRIVE DRIVEL DRIVEN DRIVER DRIVES DRONE DRONED DRONES DROVE DROVER DROVES DROWN DROWNS DROWSE
DRUM DRUMS DRY DRYER DRYERS DRYING DUO DUOS DWELT DYE DYED DYEING DYER DYES DYING EAR EARL EARLS
EARLY EARN EARNS EARS EARTH EARTHS EARTHY EASE EASED EASEL EASELS EASES EAST EAT EATER EATERS EATS
EAVE EAVES EBONY EEL EELS EGO EGOS ELAPSE ELATE ELATED ELATES ELITE ELITES ELM ELMS ELOPE ELOPED
ELOPES ELVES EMAIL EMAILS END ENDS EON EONS ERA ERAS ERASE ERASED ERASES ERODE ERODED ERODES ESTATE
EVE EVEN EVENT EVENTS EVER EVERY EVES EWE EWER EWERS EWES EYE EYED EYES FABLE FABLES FACE FACED
FACES FACET FACETS FACT FACTS FAD FADE FADED FADES FADS FAIL FAILED FAILS FAIN FAINT FAINTS FAIR
FAIRLY FAIRS FAIRY FALL FALLS FALTER FAME FAN FANG FANGS FANS FAR FARCE FARCES FARE FARED FARES FARM
FARMED FARMS FAST FASTED FASTS FAT FATE FATED FATES FATS FAUCET FAUN FAUNS FAWN FAWNS FAXED FAXES
FEAR FEARED FEARS FEAST FEASTS FEAT FEATS FED FEE FEED FEEDS FEEL FEELS FEES FEET FEN FEND FENDS
FENS FERN FERNS FEUD FEUDS FEVER FEVERS FIEND FIENDS FILE FILED FILER FILERS FILES FILLED FILLER
FILMED FILTER FIN FIND FINDER FINDS FINE FINED FINER FINES FINEST FINGER FINK FINKS FINS FIR FIRE
FIRED FIRES FIRM FIRMS FIRS FIRST FIRSTS FIST FISTS FIT FITS FJORD FJORDS FLAIL FLAILS FLAIR FLAIRS
FLAME FLAMED FLAMES FLANK FLANKS FLAP FLAPS FLARE FLARED FLARES FLASH FLASHY FLAT FLATS FLAW FLAWS
FLEA FLEAS FLED FLEE FLEES FLEET FLEETS FLEXES FLIER FLIERS FLIES FLINT FLINTS FLINTY FLIP FLIPS
FLIRT FLIRTS FLIT FLITS FLOAT FLOATS FLOG FLOGS FLOP FLOPS FLOUR FLOURS FLOURY FLOUT FLOUTS FLOW
FLOWN FLOWS FLUNG FLURRY FLUSH FOE FOES FOG FOGS FOIL FOILED FOILS FOLD FOLDER FOLDS FOND FOP FOPS
FOR FORAGE FORAY FORAYS FORCE FORCED FORCES FORD FORDS FORE FORGE FORGED FORGER FORGES FORGET FORK
FORKS FORM FORMS FORT FORTE FORTES FORTH FORTS FORTY FORUM FORUMS FOUND FOUNDS FOUR FOURS FOURTH
FOWL FOWLS FOX FOXES FOXY FRAIL FRAME FRAMED FRAMER FRAMES FRANK FRAT FRATS FRAY FRAYS FREE FREED
FREER FREES FRIDGE FRIED FRIEND FRO FROG FROGS FROM FROND FRONDS FRY FUN FUND FUNDS FUR FURL FURLS
FURRY FURS FURY FUSE FUSED FUSES FUSING FUSS FUSSED FUSSES FUSSY GABLE GABLES GAG GAGS GAIN GAINS
GAL GALA GALAS GALE GALES GALL GALLEY GALLS GALS GAMBLE GANG GANGS GAP GAPE GAPED GAPES GAPS GARBLE
GAS GASES GASH GASHES GASP GASPED GASPS GASSY GATE GATED GATES GAUNT GAVE GAVEL GAVELS GEAR GEARS
GEE GENE GENES GENIE GENIES GENRE GENRES GHOST GHOSTS GIN GINS GLAD GLADE GLADES GLANCE GLAND GLANDS
GLASS GLASSY GLEAN GLEANS GLEE GLEN GLENS GLINT GLINTS GLOAT GLOATS GLOB GLOBE GLOBES GLOBS GLOOM
GLOOMY GLOVE GLOVES GLOW GLOWS GLUM GLUT GO GOAD GOADS GOAL GOALS GOAT GOATS GOB GOBS GOD GODS GOES
GOLD GONE GONER GONERS GOO GOOD GOODS GOOF GOOFS GOOFY GOON GOONS GORE GORED GORES GORGE GORGED
GORGES GOT GOUT GOWN GOWNED GOWNS GRACE GRACED GRACES GRAFT GRAFTS GRAIL GRAILS GRAIN GRAINS GRAINY
GRANGE GRANT GRANTS GRAPE GRAPES GRASP GRASPS GRASS GRASSY GRATE GRATED GRATER GRATES GRAVE GRAVEL
GRAVEN GRAVER GRAVES GRAVY GRAY GREEDY GRID GRIDS GRIM GRIME GRIMES GRIMLY GRIMY GRIN GRIND GRINDS
GRINS GROIN GROINS GROOM GROOMS GROOVE GROUSE GROUT GROUTS GROVE GROVEL GROVES GROW GROWL GROWLS
GROWN GROWS GRUNT GRUNTS GUESS GUEST GUESTS GUM GUMS GUSHER GUST GUSTO GUSTS GUSTY GUT GUTS GUTSY
GUTTER HA HAD HAG HAIL HAILED HAILS HAIR HAIRS HAIRY HALE HALED HALL HALLS HALT HALTED HALTER HALTS
HALVE HALVED HALVES HAM HAMS HAND HANDS HANDY HANG HANGER HANGS HARD HARDLY HARDY HARE HARES HARK
HARKS HARM HARMED HARMS HARSH HART HARTS HAS HASH HASHES HASTE HASTEN HAT HATCH HATE HATED HATER
HATERS HATES HATH HATRED HATS HATTER HAULED HAUNT HAUNTS HAVE HAVEN HAVENS HAVES HAY HAZY HE HEAD
HEADS HEADY HEALED HEALTH HEAP HEAPS HEAR HEARD HEARS HEARSE HEART HEARTH HEARTS HEARTY HEAT HEATED
HEATER HEATH HEATHS HEATS HEAVE HEAVED HEAVEN HEAVES HEEL HEELS HEIR HEIRS HELM HELMS HEM HEMP HEMS
HEN HENS HER HERB HERBS HERD HERDS HERE HERO HERON HERONS HERS HEW HEWN HEX HEY HI HID HIDE HIDES
HILT HILTS HIM HIND HINDS HINT HINTS HIP HIPS HIRE HIRED HIRES HIS HISS HIT HITCH HITS HO HOARD
HOARDS HOARSE HOB HOBS HOE HOED HOES HOG HOGS HOIST HOISTS HOLD HOLDER HOLDS HOLE HOLES HOME HOMELY
HOMER HOMERS HOMES HOMEY HOMY HONE HONED HONES HONEST HONEY HONEYS HONKED HOOK HOOKS HOOP HOOPED
HOOPS HOOT HOOTS HOP HOPE HOPED HOPES HOPPED HOPS HORN HORNED HORNS HORSE HORSES HOSE HOSED HOSES
HOST HOSTED HOSTS HOT HOUR HOURS HOUSE HOUSED HOUSES HOVER HOVERS HOW HOWL HOWLS HUE HUES HUG HUGE
HUGS HUM HUMP HUMPS HUMS HUNG HUNT HUNTS HURT HURTS HUT HUTS ICE ICED ICES ICON ICONS IF IFS IMP
IMPS IN INK INKED INKS INKY INN INNER INNS ION IONS IRATE IRE IRON IRONS IRONY IS IT ITCH ITCHY ITS
IVIES JAIL JAILED JAILS JAM JAMS JAUNT JAUNTS JAUNTY JAW JAWS JOUST JOUSTS JUST JUT JUTS KEEL KEELS
KEYED KID KIDS KILN KILNS KILT KILTS KIN KIND KINDS KING KINGS KINK KINKS KIT KITE KITES KITS KNEE
KNEEL KNEELS KNEES KNEW KNIT KNITS KNOT KNOTS KNOW KNOWN KNOWS LAB LABS LACE LACED LACES LACKED LACY
LAD LADE LADED LADEN LADLE LADLED LADLES LADS LADY LAID LAIN LAIR LAIRD LAIRDS LAIRS LAM LAMB LAMBS
LAME LAMER LAMP LAMPS LAMS LANCE LANCED LANCER LANCES LAND LANDED LANDS LANE LANES LANK LANKY LAP
LAPS LAPSE LAPSED LAPSES LARD LARDED LARDS LARK LARKS LASH LASHES LASS LASSO LASSOS LAST LASTS LATCH
LATE LATER LATEX LATH LATHE LATHER LATHES LATHS LATTE LATTER LATTES LAUD LAUDED LAUDS LAW LAWN LAWNS
LAWS LAY LAYS LAZY LEA LEAD LEADED LEADEN LEADS LEAF LEAFS LEAFY LEAK LEAKS LEAKY LEAN LEANS LEANT
LEAP LEAPS LEAPT LEARN LEARNS LEASE LEASED LEASES LEASH LEAST LEAVE LEAVEN LEAVES LED LEE LEEK LEEKS
LEER LEERS LEERY LEES LEFT LEND LENDS LENS LENT LEST LET LETS LEVER LEVERS LICE LICKED LID LIDS LIE
LIED LIEN LIENS LIES LIEU LIFE LIFT LIFTER LIFTS LIKE LIKED LIKEN LIKES LILT LIME LIMES LIMP LIMPS
LIMY LINE LINEAR LINED LINEN LINENS LINER LINERS LINES LINGER LINK LINKED LINKER LINKS LINT LION
LIONS LIP LIPS LISP LISPS LIST LISTS LIT LITE LITER LITERS LITHE LITTER LIVE LIVED LIVER LIVERS
LIVERY LIVES LO LOAD LOADED LOADS LOAF LOAFS LOANER LOATH LOATHE LOAVES LOB LOBE LOBES LOBS LODE
LODES LODGE LODGED LODGER LODGES LOFT LOFTS LOFTY LOG LOGO LOGOS LOGS LONE LONER LONERS LONG LONGER
LONGS LOOM LOOMS LOOP LOOPED LOOPS LOOPY LOOT LOOTS LOP LOPE LOPED LOPES LOPPED LOPS LORE LOST LOT
LOTS LOTUS LOUD LOUNGE LOUT LOUTS LOVE LOVED LOVER LOVERS LOVES LOW LOX LUG LUGS LUMP LUMPS LUMPY
LUNG LUNGE LUNGED LUNGES LUNGS LUSH MA MACE MACES MAD MADE MAID MAIDS MAIL MAILED MAILS MAIM MAIMS
MAIN MAINLY MALE MALES MALL MALLS MALT MALTS MAN MANE MANES MANGER MANGY MANLY MANS MANSE MANSES
MANY MAP MAPLE MAPLES MAPS MAR MARE MARES MARK MARKS MARS MARSH MART MARTS MASH MASHES MASK MASKED
MASKS MASS MAST MASTS MAT MATCH MATE MATED MATES MATH MATS MATTE MATTED MATTER MATTES MAX MAY MAYO
MAYOR MAYORS ME MEAD MEADS MEAL MEALS MEALY MEAN MEANLY MEANS MEANT MEASLY MEAT MEATS MEATY MEDAL
MEDALS MEET MEETS MELT MELTED MELTS MEN MEND MENDS MENTAL MENU MENUS MEOW MEOWED MEOWS MET METAL
METALS METE METED METER METERS MEW MEWED MEWS MIC MICA MICE MID MIEN MILD MINCE MINCED MINCER MINCES
MIND MINDED MINDER MINDS MINE MINED MINER MINERS MINES MINK MINKS MINTED MIRE MIRED MIRES MISER
MISERS MISERY MISTER MITE MITER MITERS MITES MOAN MOANS MOAT MOATS MODE MODEL MODELS MODEM MODEMS
MODES MODEST MOLD MOLDS MOLDY MORE MOREL MORELS MORSEL MOUSE MOUSER MOUSSE MOVE MOVED MOVER MOVERS
MOVES MOVIE MOVIES MOW MOWED MOWING MOWN MOWS MUM MUMS MUSE MUSED MUSES MUSING MUSS MUSTER MUTE
MUTED MUTER MUTES MUTTER MY NAG NAGS NAIL NAILED NAILS NAP NAPE NAPES NAPS NEAR NEARLY NEARS NEAT
NEATER NEON NEST NESTS NET NETS NEVER NEW NEWER NEWS NEWT NEWTS NEXT NICE NICER NICHE NICHES NIECE
NIECES NIL NIP NIPS NIT NITS NO NOD NODE NODES NODS NONE NOR NORM NORMS NOT NOTE NOTED NOTES NOW OAF
OAFS OAR OARS OAT OATH OATHS OATS ODE ODES OF OFF OFT OGRE OGRES OIL OILED OILS OILY OLD OLDER OLIVE
OLIVES ON ONCE ONE ONES OOPS OPAL OPALS OPEN OPENS OR ORALLY ORANGE ORB ORBS ORDER ORDERS ORE ORES
OUNCE OUNCES OUR OURS OUST OUSTS OUT OUTER OUTERS OUTS OVEN OVENS OVER OVERT OW OWE OWED OWES OWING
OWL OWLS OWN OWNED OWNING OWNS OX OZONE PA PACE PACED PACER PACERS PACES PACKED PACKER PACT PACTS
PAD PADDED PADS PAGE PAGED PAGER PAGERS PAGES PAID PAIL PAILS PAIN PAINED PAINS PAINT PAINTS PAIR
PAIRED PAIRS PAL PALACE PALATE PALE PALED PALER PALES PALEST PALL PALLED PALLS PALLY PALM PALMED
PALMS PALS PAN PANE PANEL PANELS PANES PANG PANGS PANS PANSY PANT PANTS PAP PAPA PAPAL PAPAS PAR
PARE PARED PARES PARITY PARK PARKA PARKAS PARKED PARKS PARS PARSE PARSED PARSER PARSES PART PARTED
PARTLY PARTS PARTY PAS PASS PAST PASTA PASTAS PASTE PASTED PASTEL PASTES PASTRY PASTS PASTY PAT
PATCH PATCHY PATE PATES PATH PATHS PATS PAW PAWED PAWN PAWNED PAWNS PAWS PAY PAYS PEA PEACE PEAK
PEAKS PEAKY PEAL PEALED PEALS PEAR PEARL PEARLS PEARLY PEARS PEAS PEAT PEATS PEATY PEDAL PEDALS PEEL
PEELS PEEP PEEPS PEER PEERS PELT PELTS PEN PENAL PENS PENT PEP PEPS PER PERK PERKS PERKY PERM PERMS
PERT PESO PESOS PEST PESTO PESTS PET PETAL PETALS PETS PHONE PHONED PHONES PIE PIER PIERS PIES PIETY
PIG PIGS PIKE PIKES PILE PILED PILES PILOT PILOTS PIN PINE PINED PINES PING PINGED PINGS PINK PINKS
PINKY PINNED PINS PINT PINTS PIP PIPE PIPED PIPER PIPERS PIPES PIPS PIRATE PIT PITA PITAS PITCH PITH
PITHY PITS PITY PLACE PLACED PLACES PLACID PLAICE PLAID PLAIDS PLAIN PLAINS PLAN PLANE PLANED PLANER
PLANES PLANET PLANK PLANKS PLANS PLANT PLANTS PLATE PLATED PLATES PLAY PLAYS PLEA PLEAD PLEADS PLEAS
PLEASE PLEAT PLEATS PLED PLIANT PLIED PLIER PLIERS PLIES PLOD PLODS PLOP PLOPS PLOT PLOTS PLOVER
PLOW PLOWS PLOY PLOYS PLUG PLUGS PLUM PLUMB PLUMBS PLUME PLUMED PLUMES PLUMP PLUMPS PLUMS PLUNGE
PLUS PLUSH PLY POD PODS POET POETS POINT POINTS POINTY POISE POISED POISES POLE POLED POLES POLLED
POND PONDS POOLED POP POPE POPES POPS PORE PORED PORES PORT PORTED PORTS POSE POSED POSER POSERS
POSES POST POSTED POSTER POSTS POT POTS POUNCE POUND POUNDS POUR POURED POURS POUT POUTS POW POX
PRANK PRANKS PRAWN PRAWNS PRAY PRAYS PREP PREPS PRESET PRESTO PREY PREYS PRICE PRICED PRICES PRICEY
PRICY PRIDE PRIDED PRIDES PRIED PRIES PRIEST PRIG PRIM PRIME PRIMED PRIMER PRIMES PRIMP PRINCE PRINT
PRINTS PRISM PRISMS PRIZE PRIZED PRIZES PRO PROBE PROBED PROBES PROD PRODS PROM PROMS PROP PROPS
PROS PROSE PROUD PROVE PROVED PROVEN PROVES PROW PROWL PROWLS PROWS PRUNE PRUNED PRUNER PRUNES PRY
PSALM PSALMS PUG PUGS PULP PULPS PULPY PUMP PUMPS PUN PUNK PUNKS PUNS PUNT PUNTS PUNY PUP PUPA PUPS
PURE PUREE PUREES PURER PURGE PURGED PURGES PURR PURRS PURSE PURSED PURSER PURSES PURSUE PUSH PUSHER
PUSHY PUT PUTS PUTT PUTTER PUTTS PUTTY RABID RACE RACED RACER RACERS RACES RACKED RACY RAFT RAFTS
RAG RAGE RAGED RAGES RAGGED RAGS RAID RAIDED RAIDER RAIDS RAIL RAILED RAILS RAIN RAINS RAINY RAKE
RAKED RAKES RALLY RAM RAMBLE RAMP RAMPS RAMS RAN RANG RANGE RANGED RANGER RANGES RANGY RANK RANKED
RANKS RANT RANTED RANTS RAP RAPID RAPS RAPT RARE RARER RASH RASP RASPS RASPY RAT RATE RATED RATES
RATS RAVE RAVED RAVEN RAVENS RAVER RAVERS RAVES RAW RAY RAYS READ READS READY REAL REALLY REALM
REALMS REAM REAMS REAP REAPS REAR REARS REBEL REBELS RECAP RECAPS RED REDO REDOS REDS REED REEDS
REEDY REEL REELS REFUSE REGAL REGALE RELATE REMEDY RENAL REND RENDS RENTAL REP REPEAL REPEL REPELS
REPS RESENT RESET RESETS REST RESTS REUSE REUSES REVEAL REVEL REVELS RICE RID RIDE RIDER RIDERS
RIDES RIDGE RIDGED RIDGES RIDS RIFE RIFLE RIFLED RIFLES RIG RIGS RILE RILED RILES RIM RIME RIMS RIND
RINDS RING RINGS RINK RINKS RIOT RIOTS RITE RITES RIVER RIVERS ROAD ROADS ROAM ROAMS ROAR ROARS ROB
ROBBED ROBE ROBED ROBES ROBOT ROBOTS ROBS ROD RODE RODEO RODEOS RODS ROE ROES ROIL ROILS ROLE ROLES
ROMPED ROOK ROOKS ROOM ROOMS ROOMY ROOST ROOSTS ROOT ROOTS ROPE ROPED ROPES ROSE ROSES ROT ROTE ROTS
ROUSE ROUSED ROUSES ROUT ROUTE ROUTED ROUTER ROUTES ROUTS ROVE ROVED ROVER ROVERS ROVES ROW ROWED
ROWING ROWS RUDDER RUDE RUDER RUE RUED RUES RUG RUGS RUIN RUING RUINS RULE RULED RULER RULERS RULES
RULING RUM RUMP RUMPS RUMS RUN RUNE RUNES RUNG RUNGS RUNS RUNT RUNTS RUSE RUSES RUSH RUSHES RUST
RUSTS RUSTY RUT RUTS RYE RYES SABLE SABLES SAD SAG SAGA SAGAS SAGE SAGES SAGS SAID SAIL SAILED SAILS
SALE SALES SALLY SALT SALTED SALTS SALTY SALVE SALVED SALVER SALVES SAME SAND SANDS SANDY SANG SANK
SANS SAP SAPS SASH SASHES SAT SATE SATED SATES SATIN SATING SATINS SAVE SAVED SAVER SAVERS SAVES SAW
SAWED SAWING SAWN SAWS SAY SAYS SCALD SCALDS SCALE SCALED SCALES SCAM SCAMP SCAMPS SCAMS SCAN SCANS
SCANT SCANTY SCAR SCARCE SCARE SCARED SCARES SCARF SCARP SCARPS SCARS SCARY SCAT SCENT SCENTS SCOLD
SCOLDS SCONE SCONES SCOOP SCOOPS SCOOT SCOOTS SCOPE SCOPED SCOPES SCORE SCORED SCORER SCORES SCORN
SCORNS SCOUR SCOURS SCOW SCOWL SCOWLS SCOWS SCRAM SCRAMS SCREAM SEA SEAL SEALS SEAM SEAMS SEAMY SEAR
SEARS SEAS SEAT SEATED SEATS SECT SECTS SEE SEED SEEDS SEEDY SEEK SEEKS SEEM SEEMS SEEN SEEP SEEPS
SEER SEERS SEES SELVES SEND SENDS SENT SERVE SERVED SERVER SERVES SET SETS SEVEN SEVENS SEVER SEVERE
SEVERS SEWED SEWER SEWERS SEWING SHALE SHALES SHALL SHALT SHAM SHAME SHAMED SHAMES SHANK SHANKS
SHARD SHARDS SHARE SHARED SHARES SHARK SHARKS SHAVE SHAVED SHAVEN SHAVER SHAVES SHE SHEAR SHEARS
SHEATH SHED SHEDS SHEEN SHEENS SHEEP SHEER SHIED SHIELD SHIES SHIFT SHIFTS SHIFTY SHIM SHIMS SHIN
SHINE SHINED SHINER SHINES SHINS SHINY SHIP SHIPS SHIRE SHIRES SHOD SHOE SHOES SHONE SHOO SHOOK
SHOOS SHOOT SHOOTS SHOP SHOPS SHORE SHORED SHORES SHORN SHORT SHORTS SHOT SHOTS SHOUT SHOUTS SHOVE
SHOVED SHOVEL SHOVES SHOW SHOWED SHOWN SHOWS SHOWY SHRANK SHRED SHREDS SHREW SHREWD SHREWS SHRINE
SHUN SHUNS SHUNT SHUT SHUTS SHY SIDE SIDED SIDES SIFT SIFTED SIFTS SIGN SIGNS SILT SILTED SILTS
SILTY SIN SINCE SINE SINEW SINEWY SING SINGE SINGED SINGER SINGES SINGLE SINGS SINK SINKS SINNER
SINS SIP SIPS SIR SIRE SIRED SIREN SIRENS SIRES SIRS SIT SITAR SITARS SITE SITED SITES SITING SITS
SKATE SKATED SKATER SKATES SKEIN SKEINS SKEWER SKI SKID SKIDS SKIED SKIER SKIERS SKIES SKIM SKIMS
SKIN SKINK SKINKS SKINS SKIP SKIPS SKIRT SKIRTS SKIS SKIT SKITS SKUNK SKUNKS SLAB SLABS SLAIN SLAM
SLAMS SLANG SLANGY SLANT SLANTS SLAP SLAPS SLASH SLAT SLATE SLATED SLATES SLATS SLAW SLAY SLAYS SLED
SLEDS SLEEK SLEEP SLEEPS SLEEPY SLICE SLICED SLICER SLICES SLID SLIDE SLIDER SLIDES SLIM SLIME
SLIMED SLIMES SLIMY SLING SLINGS SLINK SLINKS SLINKY SLIP SLIPS SLIT SLITS SLIVER SLOB SLOBS SLOE
SLOES SLOG SLOGS SLOOP SLOOPS SLOP SLOPE SLOPED SLOPES SLOPS SLOT SLOTH SLOTHS SLOTS SLOW SLOWED
SLOWS SLUE SLUG SLUGS SLUICE SLUM SLUMP SLUMPS SLUMS SLUNG SLUNK SLUSH SLUSHY SLY SMALL SMART SMARTS
SMASH SMEAR SMEARS SMELT SMELTS SMITE SMITES SNAG SNAGS SNAIL SNAILS SNAP SNAPS SNEER SNEERS SNIDE
SNIP SNIPE SNIPED SNIPER SNIPES SNIPS SNOB SNOBS SNOOTY SNORE SNORED SNORER SNORES SNORT SNORTS SNOW
SNOWED SNOWS SNOWY SO SOAP SOAPS SOAPY SOAR SOARS SOB SOBS SOD SODA SODAS SODS SOFT SOIL SOILED
SOILS SOLAR SOLD SOLDER SOLID SON SONAR SONARS SONG SONGS SONS SOON SOOT SOOTY SOP SOPS SORE SORER
SORES SORT SORTER SORTS SOT SOUP SOUPS SOUPY SOUR SOURS SOW SOWED SOWING SOWN SOWS SOY SPA SPACE
SPACED SPACER SPACES SPAM SPAN SPANS SPAR SPARE SPARED SPARER SPARES SPARK SPARKS SPARS SPARSE SPAS
SPASM SPASMS SPAT SPATE SPATES SPATS SPAWN SPAWNS SPAY SPEAK SPEAKS SPEAR SPEARS SPED SPEED SPEEDS
SPEEDY SPELT SPEND SPENDS SPENT SPEWED SPICE SPICED SPICES SPIED SPIES SPIKE SPIKED SPIKES SPILT
SPIN SPINE SPINES SPINET SPINS SPINY SPIRE SPIRES SPIT SPITE SPITED SPITES SPITS SPLASH SPLAY SPLAYS
SPLICE SPLINE SPLINT SPLIT SPLITS SPOIL SPOILS SPOILT SPOON SPOONS SPORE SPORES SPORT SPORTS SPORTY
SPOT SPOTS SPOUT SPOUTS SPRAT SPRATS SPRAY SPRAYS SPRIG SPRIGS SPRING SPRINT SPRITE SPROUT SPRY SPUN
SPUR SPURN SPURNS SPURS SPURT SPURTS SPY STABLE STAG STAGE STAGED STAGES STAGS STAID STAIN STAINS
STAIR STAIRS STALE STALER STALL STALLS STAMP STAMPS STAND STANDS STANK STAPLE STAR STARE STARED
STARES STARK STARS START STARTS STARVE STASH STAT STATE STATED STATES STATS STATUE STATUS STAVE
STAVED STAVES STAY STAYS STEAK STEAKS STEAL STEALS STEAM STEAMS STEAMY STEED STEEDS STEEP STEEPS
STEER STEERS STEM STEMS STEP STEPS STERN STERNS STET STEWED STIES STIFLE STILE STILES STILT STILTS
STING STINGS STINGY STINK STINKS STINKY STINT STINTS STIR STIRS STOAT STOATS STOLID STOMP STOMPS
STONE STONED STONES STOOL STOOLS STOOP STOOPS STOP STOPS STORE STORED STORES STOUT STOUTS STOVE
STOVES STOW STOWED STOWS STRAIN STRAND STRAP STRAPS STRAY STRAYS STREAK STREAM STRING STROP STROPS
STROVE STRUNG STUN STUNG STUNK STUNS STUNT STUNTS STY SUAVE SUE SUED SUEDE SUES SUET SUING SUIT
SUITE SUITED SUITES SUITS SUM SUMS SUN SUNG SUNK SUNLIT SUNS SUP SUPINE SUPS SURE SURER SURFER SURGE
SURGED SURGES SWAG SWAIN SWAINS SWAM SWAMI SWAMP SWAMPS SWAMPY SWAN SWANK SWANKY SWANS SWAP SWAPS
SWARD SWARM SWARMS SWAT SWATCH SWATH SWATHE SWATHS SWATS SWAY SWAYS SWEAR SWEARS SWEAT SWEATS SWEATY
SWEEP SWEEPS SWEPT SWERVE SWIFT SWIFTS SWIG SWIGS SWINE SWING SWINGS SWITCH SWOON SWOONS SWORD
SWORDS SWORE SWORN SWUM SWUNG TABLE TABLED TABLES TABLET TACIT TACT TAD TADS TAG TAGS TAIL TAILED
TAILS TAINT TAINTS TALE TALES TALL TALLY TAM TAME TAMED TAMER TAMERS TAMES TAMEST TAMP TAMPED TAMPER
TAMPS TAN TANG TANGO TANGOS TANGS TANGY TANK TANKS TANS TAP TAPE TAPED TAPER TAPERS TAPES TAPPED
TAPS TAR TARE TARES TARN TARNS TAROT TAROTS TARP TARPS TARS TART TARTS TASK TASKED TASKS TAT TATS
TAUNT TAUNTS TAUT TAXED TAXES TAXIED TEA TEAK TEAL TEALS TEAM TEAMED TEAMS TEAR TEARS TEARY TEAS
TEASE TEASED TEASER TEASES TEE TEED TEEM TEEMS TEEN TEENS TEENY TEES TEN TEND TENDS TENET TENETS
TENS TENSE TENSED TENSER TENSES TENT TENTH TENTHS TENTS TERN TERNS THAN THANK THANKS THAT THATCH THE
THEE THEIR THEIRS THEM THEME THEMED THEMES THEN THERE THESE THEY THIN THINE THING THINGS THINK
THINKS THINS THIS THORN THORNS THORNY THOSE THRASH THREAD THREE THRICE THRUST THUD THUDS THUG THUGS
THUMP THUMPS THUS THY TIDE TIDED TIDES TIDIED TIDIES TIE TIED TIER TIERS TIES TIGER TIGERS TILDE
TILDES TILE TILED TILES TILLED TILT TILTED TILTS TIMBER TIME TIMED TIMER TIMERS TIMES TIN TINE TINES
TINGE TINGED TINGES TINGLE TINNY TINS TINT TINTS TINY TIRE TIRED TIRES TITLE TITLED TITLES TO TOAD
TOADS TOADY TOE TOED TOES TOG TOGA TOGAS TOGS TOIL TOILED TOILS TOLD TOME TOMES TON TONE TONED TONER
TONERS TONES TONG TONGS TONS TOO TOOK TOOL TOOLS TOOT TOOTED TOOTH TOOTHY TOOTS TOP TOPS TOR TORE
TORES TORN TORS TORSO TORSOS TORT TORTS TOT TOTE TOTED TOTEM TOTEMS TOTES TOTS TOUR TOURS TOUT
TOUTED TOUTS TOW TOWED TOWING TOWN TOWNS TOWS TOY TOYED TOYS TRACE TRACED TRACER TRACES TRACT TRACTS
TRAIL TRAILS TRAIN TRAINS TRAM TRAMP TRAMPS TRAMS TRANCE TRAP TRAPS TRASH TRASHY TRAY TRAYS TREAD
TREADS TREE TREES TREND TRENDS TRENDY TRIBE TRIBES TRICE TRICES TRIED TRIES TRIFLE TRIM TRIMS TRITE
TROD TROPE TROPES TROT TROTS TROUPE TROUT TROUTS TROVE TROVES TRUCE TRUCES TRUE TRUER TRUEST TRUMP
TRUMPS TRUSS TRUST TRUSTS TRUSTY TRY TUFT TUFTS TUG TUGS TURN TURNS TUT TUTU TWAIN TWANG TWANGS
TWEAK TWEAKS TWEE TWEED TWEEDS TWEET TWEETS TWIG TWIGS TWIN TWINE TWINED TWINES TWINGE TWINS TWIST
TWISTS TWISTY TWIT TWITCH TWITS TWO TWOS UDDER UDDERS UM UNFIT UNIT UNITE UNITED UNITES UNITS UNITY
UNLIT UP UPS URGE URGED URGES URN URNS US USABLE USAGE USAGES USE USED USER USERS USES USHER USHERS
USING UTTER UTTERS VAIN VALE VALES VALET VALETS VALLEY VALUE VALUED VALUES VALVE VALVES VAN VANE
VANES VANS VAST VAT VATS VEND VENT VENTS VERY VEST VESTS VET VETO VETS VIBE VIBES VICE VICES VIE
VIED VIES VIEW VIEWS VILE VINE VINES VISE VISES VOICE VOICED VOICES VOID VOIDS VOW VOWED VOWING VOWS
WAD WADDED WADE WADED WADER WADERS WADES WADS WAFT WAFTS WAG WAGE WAGED WAGER WAGERS WAGES WAGGED
WAGS WAIL WAILED WAILS WAIST WAISTS WAIT WAITS WAIVE WAIVED WAIVER WAIVES WALL WALLS WAN WAND WANDER
WANDS WANE WANED WANES WANT WANTED WANTS WAR WARD WARDED WARDER WARDS WARE WARES WARM WARMED WARMS
WARN WARNED WARNS WARP WARPS WARS WART WARTS WARTY WARY WAS WASH WASHES WASP WASPS WATCH WAVE WAVED
WAVER WAVERS WAVES WAVY WAX WAXED WAXES WAXY WAY WAYS WE WEAK WEAN WEANED WEANS WEAR WEARS WEARY
WEASEL WEAVE WEAVED WEAVER WEAVES WEB WEBS WED WEDS WEE WEED WEEDS WEEDY WEEK WEEKS WEEP WEEPS WEEPY
WEFT WELD WELDS WELT WELTS WEND WENDS WENT WEPT WERE WEST WET WETS WHALE WHALED WHALER WHALES WHAT
WHEAT WHEEL WHEELS WHEN WHERE WHET WHEW WHEY WHIM WHIMS WHIMSY WHINE WHINED WHINER WHINES WHIP WHIPS
WHIT WHITE WHITEN WHITER WHITES WHO WHOA WHOLE WHOLES WHOM WHOOP WHOSE WHY WIDTH WIDTHS WIELD WIELDS
WIG WIGS WILD WILDS WILT WILTS WIN WINCE WINCED WINCES WIND WINDS WINDY WINE WINES WING WINGS WINK
WINKED WINKS WINNER WINS WIRE WIRED WIRES WIRING WIRY WIT WITCH WITH WITS WIVES WOE WOES WOK WOKE
WOKEN WOKS WOLD WON WONT WORD WORDS WORDY WORE WORK WORKS WORLD WORLDS WORN WORSE WORSEN WOULD WOVE
WOVEN WOW WRAP WRAPS WREAK WREAKS WREST WRESTS WRING WRINGS WRIST WRISTS WRIT WRITE WRITER WRITES
WRITHE WRITS WROTE WRUNG WRY YAM YAMS YARN YARNS YE YEA YEAH YEAR YEARLY YEARN YEARNS YEARS YEAST
YEASTS YELP YELPS YEN YENS YEP YES YET YETI YETIS YEW YEWS YO YON YORE YOU YOUR YOURS YOWL YOWLS YUM
ZANY ZONE ZONED ZONES
