abbreviation abode abortion abstract abyss accommodation accomplishment accountant accusation
achievement acquaintance acquisition activist ad adage adaptation adapter adder addiction addition
adjective adjustment admin administration administrator admission adoption advantage advertisement
adviser advisor aerial aeroplane agony agreement aide airplane alcohol alcoholic ale alias alibi
allegation allergy alliance allowance alloy aloe alternative alto ambassador ambulance amendment
amusement analogy analyst angler animation annex anniversary announcement annual ante antic anxiety
aorta app appearance appliance applicant application appointment approval architecture archive aria
ark arrangement artifact aside asp assessment assignment assistant association assumption assurance
asterisk atmosphere attachment attacker attendant attention attorney attraction audio authority
automobile awl babe backbone background backup backyard balm bane banker barbecue baseball basic
basketball batch bathroom bathtub batter battlefield bedtime beginner behavior behaviour being
believer berth bestseller beta beverage bevy bicep bidder bigot biker binder binge biography biome
blackboard blazer blender blessing blimp blip blister bloc bloke blond blonde blue blueprint blurb
boa bodyguard boiler bookcase bookshop bookstore boon booster bosom bot bound bout bowel boxer
boyfriend bra brat brawl bray breakdown breakthrough breast briefcase brig brochure broker bronze
browser brute buffer buffet buggy builder bulge bulletin bumper bureau burner burr buyer bye cache
cadet cafeteria calculation calculator caller calorie cam cameo camper cancer candidate capability
capacity caption carat carb cargo carrier cashier casino cask casualty catalog catalogue catcher
celebration celebrity cemetery certificate championship chap characteristic chasm checkout cheque
chum chunk chute cigar cigarette circumstance citrus civilian civilization classic classmate cleaner
clearing cleat cleft cliche climber clod closure clump
coal coalition coaster cob cocoa cog cola collection
collector collision colon colonel colt coma combat combination comedian commander commentary
commercial commissioner commitment commodity communication compact companion comparison competition
competitor complaint complex complication component composer composition compound concentration
conception conclusion condo conductor conference confession confidence confirmation confusion
congratulation congress connection conquest conscience consequence conservative consideration
conspiracy constant constitution constraint construction consultant consumer container contemporary
content contractor contribution controller controversy convenience convention conversation
conversion conviction cooker cooler coop corporation corpse correction correspondent cosmetic
counselor coup courtyard cowl coworker crag craze creditor creed crepe criminal criticism crossing
crossword cruelty crutch crypt cud cuisine cult cur curd curio currency curriculum cursor cusp
cutter cyclist cynic cyst daddy daily dais dale
dame dandy darling database daydream dealer dean dear
death decimal declaration decoration decoy decree defect defence defendant defender defense deficit
definition deity deli delivery dell delta demo democracy democrat demonstration denial density
department departure depot depression description designer desktop destination detour developer
development dialect dialog dialogue diaper dictator diesel difficulty dilemma dimension diplomat
directory disability disadvantage disagreement disappointment disco discovery discussion dishwasher
disorder distinction distraction distribution ditty diva dividend division doc docket documentary
dogma dojo dolly domino donation donor doorbell doorstep dork dorm doughnut dowel dowry drawback
driveway drummer dryer duct dud dude due dummy dunce duo duplicate duration duvet dweller earner
earning earthquake eater economist eddy edict editorial educator ego electrician electron elite
emergency emission emoji employer engagement enquiry enterprise entertainment enthusiast entity
entrepreneur environment envoy eon epic equivalent essence essential establishment ethic euro
evaluation evergreen evil ewe examination exception executive exhibition existence expectation
expedition explanation exploration explorer explosion explosive expo exposure expression extension
exterior facade facet facility faculty fad fair farce
farewell fat favorite favourite feat felon femur fen
fertilizer fetus fiance fiancee fiber fibre filly
final finder fingernail fingerprint fir firefighter fireplace
fiver flair flan flashlight flat fleck fleece flier flint fluke flyer fob follower folly font
footprint footstep foray ford foreigner formation forte foundation founder fowl foyer framework
franc franchise fraud freak freeway frequency friday friendship frill frock frond frustration fudge
fury gaffe gait gal gala gamer gardener gateway gathering gauze gavel gay geek gender generation
generator genre gent germ ghoul gin girder girlfriend gist gland glitch glob glut gnu goalkeeper
golfer good goodbye goon government governor grail granddaughter grandfather grandmother grandparent
grandson grapefruit graphic gray green greenhouse greeting grey grid groin grudge grump guardian
guideline guise gully guppy guru hag hairdresser hamburger handful handler handshake hanger harbour
hardship headache header heading headlight headphone hearing heartbeat heist helicopter hell hello
helm heritage heroine hick high hillside hilt hippie historian hob hobo holder hollow homeland
hometown honey honeymoon horde hormone hostage hostel hostess household hovel hue hulk hunk hutch
hybrid hyphen hypocrite identity ideology idiot ill illustration imagination immigrant implication
impression improvement inbox incentive incident indication indicator individual infection inferior
ingot ingredient inhabitant initial initiative injection inmate innovation inquiry inside insider
inspection inspector inspiration installation institute institution instruction instructor intake
integer intellectual intention interaction interface interior intern interpretation interpreter
interruption intersection intervention intro introduction intruder invasion inventor inventory
investigation investigator investment investor invitation invoice ion iota irony ivory jackpot
janitor jaunt jib jibe jock journalist judgement judgment juror karat kebab keg kerb keyword killer
kind kink knack knoll laboratory lad landing landlord landmark lapel lass lathe latte lawsuit layout
leadership learner leash lecturer ledger leech leftover lefty legacy liability liberal librarian
licence lifestyle lifetime lighter limitation limo liner lipstick liquor listener listing liter
litre livelihood loader lobe local logger logic login logo loner loon lotion lout low mace macro
madam magnitude mailbox mainland majority maker malt mama management mandate mango mania
manufacturer manuscript marina marine mart mason maw maxim maximum measurement mechanic mechanism
medic medical medication medium membership memoir memorial mentor mesa metaphor metro microphone
microscope microwave midge migrant migration milestone military millionaire mini miniature minimum
minister ministry mink minority minus mirage mire miser misery missile mite mitt mixer mobile mocha
module mogul molar molecule mommy monday mortal mortgage mosquito mote motif motivation motorbike
motorcycle motorway motto moustache mower muff mulch
murderer musical mustache mustard mutt nacho nadir
nanny nape narrative narrator national nationality
nave navel necessity negative negotiation neighborhood
neighbour neighbourhood nerd newborn newcomer newsletter nib niche nickname nit node nomination
nominee noose norm novelist novelty novice nub nude nuisance nutrient nylon oaf objection objective
obligation observation observer obsession occupation occurrence oddity odyssey offence offender
offense offering official onus opener operation operator opportunity opposite opposition optic opus
organisation organism organization organizer original outbreak outlook outrage outsider ovary
overview oxide pact paddy padre pagan pal pang papa parameter parchment parka parliament participant
particle partnership patent pathway patron patty payee payer payroll pedestrian pension people
percentage perception performance performer perm permission personality perspective pest petition
pew pharmacy philosopher philosophy photographer physician
physicist picker pickup piggy pinata pink pinky
pip pipeline pistol pita placement plaid plain plait plaque playground plea ploy plugin plumber
plural plus podcast poker politician polka polyp pope population popup portfolio positive posse
possession possibility postcard posture potential pox pram precaution predator prediction preference
prefix pregnancy prejudice premier premise premium preparation prescription presence presentation
presenter presidency principal priority prisoner private privilege pro probability procedure
producer production profession professional programme programmer projection prom promotion prong
pronoun proportion proposal proposition prosecutor prospect protection protester protocol provider
provision prow proxy prude psalm psychologist publication publisher puck pug punishment punk puree
purple pursuit pyre quad qualification qualm questionnaire quotation rabbi racer racist radiator
radical railroad raincoat ranking rash rating reaction reactor reading rebate rebellion receiver
reception receptionist recess recession recipient recommendation recorder recording recovery red
reduction ref reflection reflex refrigerator refuge refugee regime regiment registration regular
regulation rehearsal rejection relationship relative remainder reminder removal rental rep
repetition replacement representation representative republican reputation requirement researcher
reservation reservoir residence resignation resin resolution responsibility restriction retailer
retirement reunion revelation revenue revision revolution riff rift right rind rite rivet roach
rocker roe rookie rotor royal rubber rum rumour rump rung runt rupee ruse sac safari safe safety
sake salon salsa salve samba sanction sari saturday savage saver saving scab scalp scamp scandal
scanner scenario scholarship seatbelt sect security sedan seeker selection seller semester seminar
senate sender sensation sensor separation sergeant serial serum server setback setting settlement
settler setup sewer sex shampoo shank shard shareholder sheath shim shipment shopper short shortage
shortcut showcase sibling sidewalk siege signature sill silo silt similarity sinew sinner sinus sir
sitter skater skier skiff skit skyline skyscraper slacker slat slave sleeper slew slicer slob
smartphone smock smoker snapshot sniper snob sod sole solid solo sonar sore spa spasm spec special
specialist specialty specification specimen speck spectacle spectator spelling spoke spore spotlight
spreadsheet spree spud squall staircase starter statistic status steel stereo stereotype sticker
still stint stoat stocking strait strawberry stretcher stroller stud sty sub submarine submission
subscription subsidy successor sucker suffix suggestion suicide suite suitor sunday superior
supermarket supervisor supplement supplier supporter surgery surplus surrounding survivor suspension
suspicion sweet swig swimmer sympathy symptom syndrome synod synonym syringe tabby tablespoon taboo
taco tactic takeover talker tango tanker tarp tattoo taxpayer teammate technician technique
technology teen television temperature template temptation tenant tendency tender tenet tenor
tension terminal tern terrain terrorist tester
testimony textbook theft therapist therapy thermometer
thong threshold thriller thug thunderstorm thursday tic tier tiff timetable tissue titan toaster
toenail toga tome tonne toothbrush tornado torso tot tournament toxin tracker tract trader trainer
trance transaction transformation transit transition translation translator transmission trauma
traveler traveller treatment triad trillion truce tsar tuber tuesday tumor tuner turbine tutorial
tutu tux twit typo tyre udder ulcer uncertainty upbringing usage utility vacancy vaccine valet
vanity variable variant variation vat vegan velocity venom venue verge vertical vial vibe vicar vice
viewer viewpoint vigil villager vineyard vintage vinyl violation visa visual vocabulary vocal vodka
volcano volleyball volt voltage voucher waif waitress warehouse warranty wart washer watcher
waterway watt weakness website wednesday weekday welt wharf wheelchair whiff whiskey whisky white
widower wiki wild wimp windshield wiper wit withdrawal woe wok woodland workforce workout workplace
worksheet wrapper wrestler writing yellow yew yoke youngster zit zombie
