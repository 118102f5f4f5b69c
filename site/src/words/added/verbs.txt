abide abolish abort abound abuse accelerate accommodate accompany accomplish accord account
accumulate ace acknowledge activate addict adhere administer advertise advocate affirm ail alarm
allege allocate allot ally alternate amount amp analyse analyze anticipate ape apologise apologize
appall appreciate approximate arc arch ash aspire
assault associate atone attain attribute auction audit
authorize automate avail avenge average avert awe axe baby backfire bail bale ball band banter barb
barge barter bawl beach bead bed befriend belch bell belt bench bevel bias bib bicker bide bin birth
blab black blacken blank blanket blare blaze bleach bleat blind blitz bloat blog blunder blunt blurt
boat bog bolt bomb bombard bone boo boot boss boycott brand brave breach bribe brick bridge brief
broaden broil brood brown buck bud budget buff bug bully bum bunch bunk bunt buoy burden burp bust
busy butcher butt bypass cable cage cake campaign can cart cascade case cater caution cave cement
center centre certify chafe chair champion chance channel char characterize chide chug circulate
cite clack clam clank clarify classify claw clink cloak clock clog clone clot cloud clown club clue
coin coincide collaborate collar commence commission communicate commute compel compensate compile
complement complicate compliment comply comprehend compress comprise compromise compute con concede
conceive concentrate condemn condense condition confer confide confine conflict conform confront
congratulate consent conserve console constitute contemplate contend contest contract contradict
contrast contribute converse convey convict coo cooperate coordinate cop cord core cork corner
correspond corrupt counsel counter couple court covet cower cramp crane crank cream crew cripple
criticise criticize croon crow cube cue cuff cull cultivate cup curb curse cushion dam damn dampen
debit debug debut deck decode decrease dedicate deduce deduct deem default defer deflect delegate
demolish demonstrate denote depict deploy depress deprive derive desert despair despise detach
detail detain deter determine devise diagnose dice dictate diet dilute diminish din ding dirty
disable disappoint disapprove discard discharge discipline disclose disconnect discount discourage
disgust dish disobey dispatch dispose dispute disrupt distinguish distort distract distress
distribute ditch divert divorce doctor document doff dog dole dominate don doom dope dose dote douse
down download drawl drone drool drug dub duel dull dunk dupe dwarf dwindle ebb edge effect egg eke
elapse elbow elevate eliminate elope email embarrass embed emphasise emphasize emulate enact encode
encrypt endorse endow enforce engineer enhance enquire enroll ensue entitle err evacuate evaluate
evaporate evict evoke exaggerate exalt excel execute exempt exert expel exploit exude eye facilitate
factor fare fascinate fashion fast father fault favour fax faze feather feature feign fend feud fib
fiddle field finance fine finger firm flail flake flame flank flavor flavour flaw flirt flog floor
floss flout flower fluff flunk fog foot fork format formulate foster foul fracture fragment fray
fret frisk front frost froth frustrate fuel fulfill fume function funk funnel furl furnish further
gag game gang garden gas gash gawk gear gel gift gig glean gloat glorify gloss gnash goad goof gore
gorge gouge graduate graft gripe grit grope ground guarantee gum gun gust gut hamper harass harbor
harness hedge heed heel hem hew hex highlight hinder hinge hoax hoe hog hole home hone honour hood
horrify hose hound house huff hull humble humiliate hump hunch hurdle hustle hype idle illustrate
immerse impact impair implement impose inch incline incorporate incur indent index induce indulge
infer inflict influence inhabit inhibit initiate inject ink insure integrate interact interest
interfere interpret intervene interview intrigue intrude investigate invoke irk irritate isolate
jack jail jar jeer jerk jest jet jig jinx jive journey joust juice jut key kid kidnap knee knife
knight labor labour ladle lag lapse lash layer laze leaf lease leer lengthen lessen letter levy
libel liberate license lisp litter loathe lob lobby loom loot lop lounge lug lump lunch lunge lust
magnify maim man manipulate manufacture mar market mass massage mat mate mature maul maximize
meditate meld memorize menace merit mesh message mew mill mime mince minimize mint misplace mist
misuse mob moderate monitor moor mope morph mother motion motivate mould mouth mug mull murder
muscle mutate mute needle negate negotiate network nick nominate nose notify numb nurture offload
ogle oink opine oppress opt optimize originate
oust out outlaw outline overflow overload overlook overrule
overturn overwhelm package pad padlock page pain pale palm pan paper par parachute parallel pare
parent parry participate partner party pattern paw pawn peak peal pee pelt pen pencil penetrate
pepper perceive perfect perfume perish perk phase photograph phrase pickle picture piece pine ping
pioneer pipe pique pirate pit plague plane plaster
plate plop plunder ply pocket police poll pollute pool
pore portray position postpone pot pound powder practise prank precede preen prep prescribe preside
pressure presume prevail preview prey prick pride prime prize proclaim profile prohibit prolong
pronounce propel prosecute provoke pucker pulse puncture punt purge purify putt quash quell query
quiet quip rack radiate radio raft rail ramp rant rasp rat ration rave raze ready realise ream
reassure rebel reboot rebound recap recharge reclaim recognise recognize recollect recommend recount
recreate recruit recur redirect reek referee reference reform refrain refund regain register
regulate rehearse rein reinforce relay relish reload remedy remix rename render reopen reorder repel
repent replay represent reproduce research resent reside resign resize resort restart restrain
restrict retain retch retort retract retrieve retry reunite rev revel revert revisit revolt riddle
ridicule rifle rig rile riot rival rocket romp roof room roost rope rout route rove rue rut sack
sacrifice salt salvage sap scald scam scavenge schedule scheme scoff scoot scope scram screen script
scuff sear season second seed segment sentence sequence service sever shadow sham shame shear shell
shelve shirk shoo shoulder shovel shun shush shuttle shy side sieve sight signify simplify simulate
sin single sire site situate size skew skimp skirt skulk slack slaughter sled slim slog slop slosh
slouch slug slum slur smart smother snake snipe snoop snub snuff soap socialize sock sour source
spam spank spar spear specialize specify speculate spew spice spike spite splay splice sponge
sponsor spoof spook spoon sport spout sprain spurn spurt staff stake stash station steady steep
stifle stimulate stoke stone straighten strangle stream strengthen stripe structure stub stump stunt
subject submerge subscribe substitute suck sue sugar sum summarize sun suppress surpass suspend
sustain swab swamp swat sweat sweeten swill swipe swoon sympathize sync tab table tail tailor taint
tank tar taunt team tee teem teeter telephone temper tense term terminate terrify testify text thin
thumb tinge tinker title toe toggle tolerate toll tone toot torch torment torture total tote toughen
tout towel tower toy transfer transmit trash trawl treasure trend triple troll troop truck trumpet
tunnel tutor twin twitter unblock undermine undress unhook unify unpin unplug unscrew unsettle
uproot usurp utilize vaccinate vacuum validate vend vet
veto video vie violate visualize voice void vomit
vouch voyage wad wager waive wall war ward wean weather web wed weight wet wheel whet whir whiten
whoop will winch wing wolf word worm worsen wow wreak wrest wrong yak yap yip yowl zero zing zone
