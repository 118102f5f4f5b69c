absolute absolutely abundant abuzz academic acceptable acceptance accessible accidental accidentally
accordingly accuracy accurately acne acoustic actively additional adequate adjacent administrative
admirable admiration adorable aerobic affection affordable afoot aftermath afterward afterwards
ageing aggression aggressive agog agricultural agriculture ahem aircraft allergic alms alongside
alright altogether aluminium aluminum amazement ambiguous ambitious amen amidst amiss amok amongst
analysis analytical annually anonymous anti anxiously anymore anytime apparent apparently applause
appreciation appropriate approximately arbitrary arithmetic arrogant artificial artistic artwork
askew assistance astronomy athletic athletics atomic atop attendance attractive authentic automatic
automatically availability awareness awash awfully awoken
aye baa backwards bacteria bade banal bankrupt
basal
basically beautifully beforehand behalf beloved beneficial beset bidden bile binary bingo binoculars
bio biological bitterly bleary bodily bogus booze boredom boron brawn breadth brink broadly brunt
brutal buffaloes bused businessman businessmen businesswoman businesswomen busing buts calcium
cancelled cancelling carefree cargoes casually cautious cautiously chairman chairmen chaotic cheaply
chic childish chili chilies chilli chillies chow chronic cinch circa circular clad clarity classical
cleanly cleverly cliched clinical clout coastal cognitive coke coldly collective colonial colourful
comfortable comfortably comical commerce commonly comparable compassion compatible compensation
competent competitive completely completion complexity comprehensive compulsory concise confident
confidential consciousness consecutive consensus consequently conservation considerable considerably
consistent consistently constantly constitutional consumption contempt continental continual
continuous continuously contrary controversial convenient conventional cooperation cooperative
corporate correctly corruption countless countryside courageous courteous courtesy coverage coyly
creative creativity credible crises crisis criteria criterion critical crucial cubic cultural cumin
cunning curiosity currently cynical dangerous daytime dearly debris decaf deceased decisive decor
defensive definite definitely deliberate deliberately delightful democratic dental dependent
desirable desperate desperately destruction destructive determination diabetes diagnosis dialled
dicey differently dignity dill dimly diplomatic directly discrimination dishonest dismal distinct
distinctive ditto diverse diversity domestic dominant dominoes doubtful dour downtown downward
downwards dramatic dramatically drastic dreadful dregs dryly duh dung durable dwarves earthly eaves
ecology economic economical economics educational eek effective effectively efficiency efficient
efficiently eighteenth elderly electoral electrical electricity electronic electronics elementary
eleventh eligible embarrassment emitted emitting emotional emotionally emphasis employment
encouragement energetic enforcement enjoyable enjoyment ennui enthusiasm enthusiastic envious
environmental epochs equality equipment equity especially essentially ethical ethnic ethos eventual
eventually everyday everywhere evident evidently evolution exceptional excessive excitement
exclusive exclusively expansion experimental expertise explicit extensive external extraordinary
eyesight fabulous facial famed farthest fashionable fatigue favorable fearful feasible federal
feedback
feminine feta fetal fez fezzes fictional fiercely fifteenth filth financial financially fireman
firemen firewood firstly fiscal fisherman fishermen fitness flak flax flexibility flexible flu flux
foolish footage forbidden foremost foresaw foreseen forgiven forgiveness forgo formally formerly
fortunate fortunately forwards fourteenth frankly fraught freight frequently freshly frightful fro
fuelled fuelling functional fundamental furor furthermore furthest fuzz gall garb garbage gasoline
gaunt gee
generally generic generosity generous genetic gentleman gentlemen genuinely geography geology girth
glamorous goggles golly goo goodness gooey gosh gout gracious gradually grandchild grandchildren
gratitude grime gruel guidance guile gumbo gunk gymnastics hah haiku handmade hanged hardware hark
harmful
hastily hatred headquarters heady healthcare heavenly heavily heck hemp hereby hesitant hewn hideous
highly hilarious historic historical hmm homeless homemade homesick honestly hopefully hopeless
horizontal horribly horrid hourly housework howdy huh hula humane humanity humankind humorous humour
hunky hydrogen hygiene hypotheses hypothesis ideally identical identification ifs ignorance ignorant
illegal imaginary imaginative immediate immediately immigration imminent immoral immune impatient
imperial implementation importance importantly impressive inadequate inane inappropriate incorrect
increasingly incredible incredibly independence independent indices indirect individually industrial
inept inevitable inevitably infinity inflation influential info informal infrastructure inherent
initially innocence innovative ins insane insecure instantly insurance integral integration
integrity intelligence intelligent intensity intensive interactive interim intermediate internal
international intimate invalid invisible involvement irate ironic irregular irrelevant isolation
jealousy jewellery jewelry jiffy journalism judicial
jute juvenile labelled labelling laden lard largely
lastly lawful lazily leant legally legendary legislation legislative legitimate lesser lethal
levelled
liable lieu lifelong likelihood limbo lint literacy literally literary literature livestock lo loam
loath locally loneliness loosely luckily lurid luxurious machinery macho madly mafia magnetic
magnificent mainstream maintenance makeup mandatory mangoes mankind manually marvelled marvellous
marvelous masculine massive mathematical mathematics matrix matte mayo mead meaningful meaningless
meantime measles mechanical melee memorable mentally metallic metric micro mid mildly mimic mimicked
mimicking mimics minimal miserable misled misunderstood modelled modelling moisture momentum monthly
morale morally moreover mosquitoes mottoes mown mucus multiple mumps municipal mush musk mysterious
nasal nationwide naturally nausea necessarily needless nervously nevertheless nicely nightly
nitrogen nonetheless normally northeast northwest notable notably noticeable notorious nowadays
nuclear numerous nutrition oases obedient obese obsolete obviously occasional occasionally offal
offensive officially offline offshore offspring oft okra oneself ongoing ooh operational opium
optical optimism optimistic optional originally outdated outdid outdone outgoing outrageous
outskirts outstanding outwards ovate overdue overheard
overridden overrode oversaw overseas overseen overt
overtaken overthrew overthrown overtime overtook overweight ownership painless panicked panicking
panics paperwork parental partially participation particular particularly passionate patiently penal
pending pep perfection perfectly permanent permanently persistent personally personnel pert pesto
petrol phenomena phenomenon phew photography physically picnicked picnicking piety pious pith
pitiful plainly plausible pled plentiful pliers plumb pointless poisonous policeman policemen polio
politely political politically politics pollution poorly popularity portable possibly postage postal
postman postmen potentially poultry practical practically precisely predictable preferable pregnant
preliminary presently presidential prestige presumably prevention previously priceless primarily
primitive privacy privately problematic productive productivity profitable profound progressive
prominent promptly prone properly prosperity protective proven psychological psychology publicity
publicly punctual purely purity pus putrid pyjamas quarrelled queer quizzed quizzing rabid racial
racism radiation radii radioactive rainfall randomly rational rayon readable readily realistic
reasonable reasonably reckless recognition recreation redid redone redrawn redrew regardless
regional regularly relatively relaxation relevant reliable religious reluctant remarkable repaid
repeatedly reportedly reran resistance resistant respectable respectful respective respectively
responsible restless retail rethought revenge revolutionary rewound rewritten rewrote riches
ridiculous rife
rightly rigor rote rouge routinely rudely ruthless salesman salesmen sanity satisfaction
satisfactory saute sauteed sauteing sautes savvy sawn scant
scarcely scientific scuba scum seafood seasonal sec secondary secondly
secrecy secular seemingly selves semi sensitive sensitivity separately seriously severely sewage
sexual sexy shale shameful sharply shaven sheaf sheaves shh shod shoed shoeing shorn shyer shyest
shyly sickness signalled significance significant significantly similarly simplicity simultaneously
sincerely singe singed singeing singes singular sis sixteenth skeptical skilful skilled skillful
slaw slunk slyly smelt smoothly snide snot sober socially solely solitary someday sometime somewhat
sophisticated southeast southwest sown spacecraft spacious specially specifically spectacular
spectrum spiritual splat splendor spoilt spokesman spokesmen spontaneous stability staid stead
steadily sterile stoic stomach stomachs storage straightforward strangely strategic stressful
stricken
strictly stridden striven structural stunk stylish suave subsequent subsequently substantial
suburban successful
successfully successive suds sufficient sufficiently suitable sumo supportive supposedly
surprisingly survival suspense suspicious sustainable swag swine symbolic sympathetic systematic
tacit tact tad taffy talented tarot taxied taxiing teamwork technical technically technological
tedious teenage temporarily temporary terribly terrorism terse thankful theoretical thereafter
thereby thermal theses thesis thirteenth thoroughly thoughtful tights timely tobacco tolerance
tolerant tonal tongs toothpaste tornadoes totally tourism traditional traditionally transparent
transportation travelled travelling tremendous tribal tripe trite trodden tsk tuition tulle turbo
tweezers twentieth typically ugh ultimately unacceptable uncertain unchanged uncomfortable uncommon
unconscious uncut undergone underlying undertaken undertook underwear underwent undoubtedly undue
unemployed unemployment unexpected unexpectedly unfamiliar unfinished unfortunate unfortunately
unfriendly unhealthy universal unjust unlimited unmet unnecessary unpaid unpleasant unpopular unread
unreasonable unsaid unstable unsuccessful unwanted unwilling upcoming upfront upheld ups urgency
urgently vaguely vapid vastly veal vertex viable vicious vigorous violence viral visibility vogue
volcanoes voluntary vulgar vulnerable wan waterproof wellbeing wham wharves whereabouts whichever
whiz whizzed whizzes whizzing wholesale widespread wilderness willingly willingness wireless
withdrawn withheld withstood wonderfully woozy worldwide worshipped worshipping worthless worthwhile
wrongly yeomen yep yeses yon yourselves youthful yuck yup
