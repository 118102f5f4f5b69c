abandon absorb accept access accuse ache achieve acquire act adapt add address adjust admire admit
adopt adore adorn advance advise affect afford age agree aid aim air alert align allow alter amaze
amble ambush amend amuse anchor anger angle announce annoy answer appeal appear applaud apply
appoint approach approve argue arm arrange arrest arrive ascend ask assemble assert assess assign
assist assume assure astonish attach attack attempt attend attract avoid await awaken award babble
back baffle bag bait bake balance ban bandage bang banish bank bar bare bargain bark base bash bask
bat bathe battle beam beckon beep beg behave believe bellow belong benefit betray bike bill billow
blame blast blend bless blink block bloom blossom blot bluff blur blush board boast bob boil bond
book boom boost border bore borrow bother bottle bounce bow bowl box brace brag braid brake branch
breathe brew brighten browse bruise brush bubble buckle budge bump bundle burn burrow bury bustle
butter button buzz cackle calculate call calm camp cancel cap capture care caress carry carve cash
cause cease celebrate chain chalk challenge change chant charge charm chart chase chat chatter cheat
check cheer cherish chew chill chime chip chirp choke chop chuckle churn circle claim clamp clang
clap clash clasp clatter clean clear clench click climb clip close clothe cluster clutch coach coast
coat coax code coil collapse collect collide color colour comb combine comfort command comment
commit compare compete complain complete compose conceal concern conclude conduct confess confirm
confuse conjure connect conquer consider consist construct consult consume contact contain continue
control convert convince cook cool cope copy correct cough count cover crack crackle cradle craft
cram crash crave crawl creak crease create credit croak crop cross crouch crowd crown cruise crumble
crumple crunch crush cry cuddle cure curl curve cycle dab dabble damage dance dangle dare darken
dart dash date dawdle dawn daze dazzle debate decay deceive decide declare decline decorate deepen
defeat defend define defy delay delete delight deliver delve demand dent deny depart depend deposit
descend describe deserve design desire destroy detect develop devote devour dial die differ digest
dim dine dip direct disagree disappear discover discuss disguise dislike dismiss display dissolve
disturb dive divide dock dodge donate doodle dot double doubt doze draft drag drain drape dread
dream drench dress dribble drift drill drip drizzle droop drop drown drum dry duck dump dust dye
earn ease echo eclipse edit educate eject elect elude embark embrace emerge emit employ empty enable
enchant encircle enclose encounter encourage end endure engage engrave engulf enjoy enlarge enlist
enrich ensure enter entertain entice entwine envy equal equip erase erode erupt escape establish
estimate etch evade evolve examine exceed exchange excite exclaim exclude excuse exercise exhale
exhaust exhibit exile exist exit expand expect experience experiment expire explain explode explore
export expose express extend extract face fade fail faint fake fan fancy farm fasten favor fear
feast fence fetch fidget figure file fill film filter finish fire fish fit fix fizz flag flap flare
flash flatten flatter flex flick flicker flinch flip flit float flock flood flop flourish flow flush
flutter foam focus foil fold follow fool force forge form found frame free frighten frown fry fumble
fund fuse fuss gain gallop gamble gape gasp gather gauge gaze generate gesture giggle gild glance
glare glaze gleam glide glimmer glimpse glint glisten glitter glow glue gnaw gobble gossip govern
grab grace grade grant grasp grate graze grease greet grieve grill grin grip groan groom groove
group growl grumble grunt guard guess guide gulp gurgle gush hack hail halt halve hammer hand handle
happen harden harm harvest hatch hate haul haunt head heal heap heat heave help herd hesitate hike
hint hire hiss hitch hoard hoist honk honor hook hoot hop hope host hover howl huddle hug hum hunt
hurl hurry hush ice identify ignite ignore imagine imitate imply import impress improve include
increase indicate infect inflate inform inhale inherit injure inquire insert insist inspect inspire
install instruct insult intend interrupt introduce invade invent invest invite involve iron issue
itch jab jam jangle jiggle jingle jog join joke jolt jostle jot judge juggle jumble jump justify
kick kill kindle kiss knead knit knock knot label lace lack land lap last latch laugh launch leak
lean leap learn lecture level lick lie lift light lighten like limit limp line linger link list
listen live load loan locate lock lodge log long look loop loosen love lower lull lurch lure lurk
mail maintain manage map march mark marry marvel mash mask master match matter meander measure
meddle melt mend mention meow merge mess migrate milk mind mine mingle mirror miss mix moan mock
model modify mold moo mop mount mourn move mow muddle multiply mumble munch murmur muse mutter nab
nag nail name nap narrate narrow navigate near need neglect nest nestle net nibble nip nod note
notice nourish nudge number nurse nuzzle obey object oblige observe obtain occupy occur offend offer
oil omit ooze open operate oppose orbit order organize overlap owe own pace pack paddle paint pair
pant parade pardon park part pass paste pat patch patrol pause pave peck pedal peek peel peep peer
peg perch perform permit persist persuade pester pet phone pick pierce pile pilot pin pinch pitch
pity pivot place plan plant play plead please pleat pledge plod plot plow pluck plug plunge poach
point poison poke polish ponder pop pose possess post pounce pour pout power practice praise prance
pray preach predict prefer prepare present preserve press pretend prevent price prickle print probe
proceed process prod produce profit program progress project promise promote prompt prop propose
prosper protect protest prove provide prowl prune pry publish puff pull pump punch punish purchase
purr pursue push puzzle quack quake qualify quarrel quench question queue quicken quiver quote race
rage raid rain raise rake rally ram ramble range rank rap rate rattle reach react realize reap rear
reason recall receive recite reckon record recover recycle reduce reel refer refill refine reflect
refresh refuse regard regret reign reject rejoice relate relax release relieve rely remain remark
remember remind remove renew rent repair repeat replace reply report request require rescue resemble
reserve resist resolve respect respond rest restore result resume retire retreat return reuse reveal
reverse review revise revive revolve reward rhyme rinse rip ripen ripple risk roam roar roast rob
rock roll root rot rotate round rouse row rub ruffle ruin rule rumble rush rust rustle saddle sag
sail salute sample sand satisfy saunter save savor saw scale scamper scan scar scare scatter scold
scoop scorch score scorn scour scout scowl scramble scrap scrape scratch scrawl scream screech screw
scribble scroll scrub scurry seal search seat secure seem seep seize select sense separate serve
settle sew shade shape share sharpen shatter shave shelter shield shift shimmer ship shiver shock
shop shorten shout shove show shower shred shriek shrug shudder shuffle sift sigh sign signal
silence simmer sip sizzle skate sketch ski skid skim skin skip slam slant slap slash slice slip
slither slope slot slow slumber slump slurp smack smash smear smell smile smirk smoke smooth smudge
smuggle snack snag snap snare snarl snatch sneak sneer sneeze sniff snip snooze snore snort snow
snuggle soak soar sob soften soil solve soothe sort sound sow space span spare spark sparkle spawn
spell spill spiral splash splinter spoil spot sprawl spray sprinkle sprint sprout spur spy square
squash squat squawk squeak squeal squeeze squint squirm squirt stab stack stage stagger stain stalk
stall stamp staple star stare start startle starve state stay steam steer stem step stew stir stitch
stock stomp stoop stop store storm stow strain strand strap stray streak stress stretch strip stroke
stroll struggle strum strut study stuff stumble stun style submit subtract succeed suffer suggest
suit sulk summon supply support suppose surf surface surge surprise surrender surround survey
survive suspect swallow swap swarm sway swell swerve swirl swish switch swoop tack tackle tag talk
tally tame tan tangle tap tape taper target taste tax tease tempt tend test tether thank thatch thaw
thicken thrash thread threaten thrill thrive throb thud thump thunder tick tickle tidy tie tighten
tile tilt time tingle tinkle tint tip tiptoe tire toast toil top topple toss touch tour tow trace
track trade trail train tramp trample transform translate transport trap travel treat trek tremble
trick trickle trigger trim trip triumph trot trouble trudge trust try tuck tug tumble tune turn
twang tweak tweet twine twinkle twirl twist twitch type unbox uncoil uncover uncurl unearth unfold
unfurl unite unleash unload unlock unpack unravel unroll untangle untie unveil unwrap unzip update
upgrade upload urge use usher utter value vanish vary vault veer veil vent venture verify vex
vibrate view visit volunteer vote vow waddle wade waft wag wage wail wait walk wallow waltz wander
wane want warble warm warn warp wash waste watch water wave waver wax weaken wedge weed weigh
welcome weld whack wheeze whimper whine whip whirl whisk whisper whistle whittle widen wield wiggle
wilt wince wink wipe wire wish wither witness wobble wonder woo work worry worship wound wrap wreck
wrench wrestle wriggle wrinkle writhe yank yawn yearn yell yelp yield yodel zap zigzag zip zoom
