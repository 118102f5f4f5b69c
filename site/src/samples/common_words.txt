ability able about above absolute absolutely abuse academic accept access accident accommodation
accompany accomplish according account accurate ace achieve achievement acknowledge acne acquire
across act action active activity actor actually acute ad adapt add addition additional address
adequate adjust administration admission admit adopt adult advance advantage advertise advertisement
advice advise adviser affair affect afford afraid after afternoon again age agency agent aggressive
ago agree agreement agriculture ahead aid aide ail aim air aircraft aisle alarm album alcohol ale
alert alibi alien alike alive all allow allowance alloy ally almost alone along already alter
alternative although alto altogether always am amazing among amount amp an analysis analyst analyze
ancient and anger angle angry animal ankle anniversary announce announcement annual another answer
ant ante anxiety any anybody anymore anything anyway apart apartment ape apologize app apparent
apparently appeal appear appearance apple application apply appointment appreciate approach
appropriate approval approximately apt arc arch are area arena argue argument aria arise ark arm
army around arrangement art article artificial artist as ash aside ask assessment asset assignment
assistance assistant associate association assumption at ate atmosphere attention attitude attorney
attraction attractive audience audio audit aunt author authority automatic available average avert
avoid award aware awareness awe awful axe aye babe baby background bacon bad badge bag bail bait
balance bale ball ban band bank bar barb baseball basic basically basis basketball bat batch
bathroom battle bay be beach bead bean beard beautiful because become bed bedroom bee beef before
beg begin beginning behavior behind being believe bell belly below belt bench benefit bet between
beyond bias bib bid bide big bile billion bin birth birthday bit black blade blame blank blind bloc
block blog blood boa board bob body bog bomb bonus boo bore bottle bottom bound bout bow box boy
boyfriend bra brain brand brat bread break breakfast brick brief bring broad brother brown brush bud
budget buff bug build building bum bun bunch burden burp bus business businessman bust but button
buy buyer by bye cab cabin cable calf camera campaign can cancer candidate cap capacity capital car
career careful cargo carry cart cask cat catch category cause celebration center central century
certain certainly chain chair chairman challenge champion championship chance change chaos chapter
char character characteristic cheap check cheek chemical chest chic chicken chief child choice chow
chug chum chunk church cigarette circumstance cite citizen civil clad claim class classroom clean
clear clerk climate climb clock clog close clot cloth clothes clothing cloud coach coal coast cob
cod coffee cog coil cola colleague collection college color colt coma combination comfortable comma
commercial commission commitment committee common communicate communication community company
comparison competition competitive complaint complete completely component computer con concentrate
concern conclusion condition conference confidence confident conflict confusion congress connection
consequence conservative considerable consideration consistent constantly construction consumer
container contemporary continue contract contrast contribute contribution control convention
conversation coo cop cord corner corporate corporation cost cot couch could count country coup
couple course court cover coverage cow coy cramp crash crazy cream creative crime criminal crisis
critical criticism criticize cross crowd crucial cry cub cud cue cultural culture cup curb curd
current currently curve customer cut cycle cyst dab dad daily dam dame damn dance dangerous daughter
day dean death debate debit debut decade decision decrease deem defense definitely definition delay
deli delivery demo democracy democratic demonstrate den dent department depth describe description
design designer desperate destruction detail determine develop development dew diary did die diet
difference different difficult difficulty dig dim dimension din dinner dip direction directly
director dirty disability disappoint discipline discount discovery discussion disease disk distance
distinct distinguish distribute distribution district diva division divorce do doctor doe dog
domestic dominate don donor dorm dose dot doubt download dozen draft drama dramatic dream dress
drink drive drug dry dub duct dud dude due dug dumb dunk duo dupe during duty dye eager ear early
earth eat ebb economic economy edition education educational eel effective efficient effort egg ego
eight either elderly elect election electricity electronic elf eliminate elite elk elm email
embarrass emergency emotional emphasis emphasize employee employer employment empty end enemy energy
engineering enjoy enough enter entertainment entirely entry environment environmental envy eon equal
equipment era err error especially essay essential establish ethic evaluate eve evening event
eventually every everybody everyday everything everywhere evidence ewe exact exactly exam
examination example excellent exception excitement executive exercise exhibition exist existence
expectation expensive experience explanation explosion expression extension extra extraordinary
extremely eye facility factor fad failure faith false familiar family famous fan fancy far fare
farmer fat father fault favor favorite fax feat feature fed federal fee feeling female fence feud
fever few fez fib field fifth fig fight figure fin final finally finance financial finger finish fir
first fit fix flak flash flaw flea fleet flesh flight flog floor flower flu fluid fly focus foe fog
follow font football for force foreign forest forget former formula forum forward foundation fowl
fox frame fraud fray freedom frequently fresh fret friend friendly friendship front fruit fry fuel
fume fun function fundamental funny fur future gag gait gal gala gall gap garb garbage garden gas
gash gay geek gel gem gender general generally generation genre gentleman germ get ghost giant gig
gin girlfriend gist glass globe glove gnu go goad god goo goods gore got gout government governor
gown grade gradually graduate grain grand grandfather grandmother grant grape grass grave great
green gross ground group growth guarantee guard guess guest guide gum gun guru gut guy gym habit had
hag ham handful happen happy harsh has hat hay he health healthy heart heavy heed helicopter hell
hello hem hemp hen her hew hex hey hi hid highly him hip his historical history hit hoax hob hoe hog
holiday homeless hone honestly honey hop hopefully horse hospital hot hotel house household housing
how however hub hue hug huh hull hum human humor hump hundred hunk husband hut hype ice icy ideal
identity idiot if ill illegal illness illustrate image imagination immediate immediately immigrant
imp impact implement imply importance important impossible impression impressive improvement in
incident include income increase incredible independence independent index indicate individual
industrial industry infection inflation influence info information ingredient initial injury ink inn
inner input instance instead institution instruction insurance intelligence intelligent intention
interest interested interesting internal international interpret interview introduction investigate
investigation investment investor invitation involve ion iota ire irk is island issue it its itself
ivy jab jam jar jaw jay jeans jeer jerk jet jibe jig job jog joint jot journalist journey joy judge
judgment jug juice jut keg key kid kin kink kit kitchen knife knock knowledge lab label labor
laboratory lad lag language lap lard large largely laser lash lass later laugh law lawyer lax lay
layer laze leader leadership learn lease least leave led leg legal lemon length lesson let letter
level lewd liberal library license lid lie lieu lifestyle lifetime light limit limo lint lip lisp
listen lit literature little lob lobe local location log logic logo loose lop lord lot lover low
lucky lug lunch lust luxury mace machine mad magazine magic maim mainly maintain major majority
maker malt man management manager manufacture map mar march market marketing marriage massive mat
match material matter may maybe mayor me meal meaning measure media medical medicine meeting member
membership memory men mental mention menu mesh message met metal meter method mice mid middle might
military million mime mini minister mink minor minority minute mission mistake mite mitt mix mob
model modern mom moment money month moo mop mope moral morning mortgage mother motivate motor mount
mountain mouse mouth movement movie mow mud mug mull multiple mum murder museum mush music mutt my
nab nag nap nape narrow nation national natural naturally nature nearly necessary negative negotiate
neighbor neighborhood neither nerd nerve nervous net network never nevertheless new newspaper nib
nick night nil nip nit no nod node noise nor norm normal normally north not nothing notice novel now
nuclear nude number numerous nun nurse nut oaf oak oar oat oath objective observation obviously
occasionally occur ocean odd ode of off offense offer office officer official often oh oil old on
one onion opera operation opinion opportunity opposition opt option or orb order ordinary ore
organization original originally other otherwise ought our oust out outside overall owe owl own
owner ox pact pad paint painting pal pan panel pang panic paper par parent parking parliament
participant participate particular particularly partner party passenger pat patch patient pattern
pause paw pay payment pea peace peal peg pelt pen penny people pep per percent percentage perfect
perfectly performance perhaps period perk permanent permission person personal personality
personally perspective pest pet pew phase philosophy phone photo photograph photographer physical
piano picture pie piece pig pilot pin pit pitch pizza place plain plane planet plant plastic plate
player plea please pleasure ploy ply pod point police policy political politician politics poll
pollution pop popular population porch pore posh position positive possession possibility possible
possibly pot potential pound poverty power powerful practical practice pregnant prep preparation
presence presentation president press pressure pretty prevent previous previously prey price pride
prim primary prime principal principle print prior priority prison prisoner private prize pro
probably problem procedure process produce producer product production profession professional
professor profile program project prom promotion prone proof properly property proportion proposal
prospect protection proud prove provide pry psychology pub public publication publisher puck pug pun
punishment punk puny pup purpose pus put putt quality quarter queen query question quick quickly
quiet quite quota quote rack radical radio rag raise ram ramp ran range rant rap rapid rash rat
rather ratio rave raw ray reach react reaction reader ready reality realize really ream reason
reasonable rebel receive recently reception recognize recommend record recovery red redo reduction
ref refer reference reform refugee regional register regular regularly regulation rein relationship
relative relatively relax relay relevant religion religious remember remove renew replacement reply
report represent representative reputation requirement research researcher resident resign
resistance resolution resource response responsibility responsible restaurant restrict result
retirement return rev revenue revolution rib rid rider rife rifle rift rig right rim rind riot rip
rite rival river rob robot rod roe romp rot rough round rout route row royal rub rue rug rum run
rung rural ruse rut rye sac sad safety sag sake salad salary sap sat satisfaction sauce saw say scab
scale scam scene schedule school science scientific scientist scope score screen scum sea sear
season second secretary sect section security see selection senior sense sensitive sentence sequence
series serious seriously serve service session set setting settlement seven several sew sewer sex
sexual shade shake shall sham shame shape share sharp she sheep sheet shelf shell shift shine shirt
shock shoot shore short shoulder shout shun shy sight significant sill silly silo silt similar
simple simply sin since single sip sir sister sit situation six ski skill skirt sky slat slave sleep
slice slide slightly slit slob slum slur sly small smart smell smile smoke snake snob snub so soak
sob social society sod sofa soldier solid solve somebody something sometimes somewhat son sorry
sound source south sow soy spa space spam span spare speak special specialist specific specifically
speech speed spend spew spine spirit split sport spring spy staff stage stair stake stand standard
start state statement station statistics steal steam steel stick still stock stomach stone store
storm story straight strange strategy street strength stress strip structure stub stud student study
stuff sty style sub subject substance success successful suck suddenly suds sue sufficient sugar
suggestion suitable suite sum summer sun super supermarket supporter suppose surface surgery
surprise survival swab swat sweet swing symptom system tab table taco tact tad tag tan tap tar taste
tax tea teach teacher technical technique technology tee teem telephone television temperature
temporary ten tension terrible thank the theft theme theory therefore thick thief thing think third
thousand through throw tic tie tier tight tin tip tired title to toast today toe toga together tomb
tome tomorrow ton tonight too toot tooth top topic tot total totally tote touch tough tourism
tournament tout tow toward towel tower toy trace track trade tradition traditional traffic train
training transfer transportation travel treat treatment trend trial trick troop trouble truck truly
trust truth try tub tug tuna twice twit two typical typically ultimately uncle under understand
unemployment unfortunately union unit unity universal university unless until up upper upset urban
urn us use useful usual usually valid valuable value van variation variety various vat veal
vegetable vehicle version vet veto vex via vial victim video vie viewer village violence virus visa
visit visitor vital voice volt volume voter vow wad waft wag wail war ward wart was waste watch
water watt wax way we wean web wed wedding weekend weight welcome wet whatever wheel where whether
which while white whiz who whole why wig wimp win window winter wit within without woe wok woman won
wonderful woo worker world worry worth would wound wow write writer wrong wry yak yam yap yawn yes
yesterday yet yew yield yoga you young youth zap zip zone zoo
