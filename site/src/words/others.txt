a aboard about above abroad abrupt absent abstract absurd accurate across active actual actually
acute adept adrift advice aerial afar afloat afraid after again against agile aglow ago agony ah aha
ahead ahoy ajar akin alas ale algae algebra alight alike alive all almost aloe aloft aloha alone
along aloof aloud alpha alpine already also although always am amazing amber amid among ample an
ancient and anew angrily angst annual another anxious any anybody anyhow anyone anything anyway
anywhere apart apex april apt aqua aquatic arc arcane arctic ardent are argon arid arisen armor
armour arose around as ashamed ashen ashore aside asleep astray at ate august autumnal available
average avid aw aware away awe awesome awful awhile awkward awoke awry ax axis azure backward bacon
bad badly baggage balm barely barley barren basalt basic basil basis bass be beaten beautiful became
because beef been before began begun beheld behind beige being below beneath bent beside besides
best beta better between beware beyond biology bison bitten bitter bizarre bled blew bliss blood
blown boldly boo born borne botany both bought bound bran brass bravely bravery bravo bred briefly
brightly brilliant brine brittle broccoli broke broken bronze brought buffalo built bulk burnt but
by bye cacti cactus calf calico calmly calves came can cannot canny capable carbon cardboard careful
carefully careless cargo carp casual cattle caught caution celery cement central certain certainly
chaos charcoal cheerful chemistry chess child children china chose chosen chrome cinnamon citrus
civic civil classic clearly clockwise closely clung coal cobalt cocoa cod colorful common complex
concrete conscious constant content cosmic cosmos cotton could courage coy crept crimson crooked
cruel cue curious cyan daily darkness data daylight dead dealt death december decent deeply deer
deft delicate delicious delta denim despair despite dew dice did diesel different difficult digital
dire dirt distant divine domino done doom down downhill downstairs drab drank drawn dreamt drew
driven drove drunk dual due dug duly duo during dusk dwelt dynamic each eager eagerly earnest
earthen easily east eastern eaten ebb ebony edible education eh eighteen eighty either elastic
elated eldest electric elegant elf elite else elsewhere elves enamel endless enormous enough entire
entirely epic epoch equally erst essence eternal even evenly ever evergreen every everybody everyone
everything evidence evil ewe exact exactly excellent except excess exotic expensive extinct
extremely fairly faithful fallen false fame familiar famous fantastic far farewell farther fatal
fearless february fed feet feline fell felt feral fertile festive fiber fifteen final finally finite
firmly first fled fleece flesh flew flint flora floral flown fluent fluff flung fodder foliage folly
foot for forbade foreign forever forgave forgot forgotten formal former forth forward fought foul
fourteen fragile fragrant frank frantic freely frequent friday from froze frozen fudge fully fun
fungi fungus furious furniture further fury gallant galore gamma garlic gave geese gently genuine
geometry ginger given gladly glee global gloom glorious gloss glum gold golden goldfish golf gone
good goodbye goose gorgeous got gotten graceful gradual granite graphic grateful gravel gravity
greatly greed grew grief grit gross grown growth guilt gusto ha had half halfway halves handsome
happily happiness hardly harmless has haste have having havoc hay haze he health heard heather
hectic hefty held helium hello helpful helpless hence her here hero heroes heroic hers herself hey
hi hid hidden him himself his hockey hollow homework honest honesty honey hoof hooray hooves hopeful
horrible hostile how however hue humid humor hung hunger hydra i idly if ill immense important
impossible in indeed indigo indoor indoors inert infinite information inland inner innocent inside
instead intact intense internet into inward ire irony is it its itself ivory jade january jazz
jealous jeans jest jinx jovial joyful joyous judo july jumbo june junk just justice kale karate
karma kelp kept ketchup khaki kin kindly kindness knack knelt knew knife knives knowledge known koi
labor lacquer laid lain lately lateral latter laughter lava lavender lax leaf leapt learnt least led
left legal leisure lemonade lent less lest lice life lightly lightning likewise limestone linear lit
literal lithe livid loaf loaves local logic logical lone loot lore lost lot lots loudly loyal
loyalty lucid luck luggage lumber luminous lunar ma madam made madness magenta magic magical magma
main mainly majestic mama mango manic many marine maroon math maths mature mauve maximum may maybe
me meant meanwhile media medical medieval medium mellow men mental mercury mere merely merit merrily
met mice midday midnight midst might milky minimum minus mirage mirth mischief misery mistaken
mistook mobile modern modest monday money moonlight moose more mortal mosquito most mostly motto
mouse much muck mud murk music musical must mustard mute mutual my myriad myself mystic mythic naive
naked namely natural naval nay nearby nearly neatly necessary nectar negative neither neon nervous
neutral never newly news next nigh nil nineteen ninety no nobody none nonsense nope nor normal north
northern not nothing nova november now nowhere null numb nylon oaken oasis oatmeal oblong obscure
obvious ochre october oddly odds odyssey of off official often oh ok okay olden omega ominous on
once online only onset onto onward onyx oops opaque openly opposite opt optic or oral orderly
ordinary organic origami original ornate otherwise ouch ought our ours ourselves out outdoor
outdoors outer outran outside outward over overall overcame overhead overnight ow ox oxen oxygen
ozone pa paid painful pajamas pal panic pants papa papery papyrus paradise parallel parchment
parsley partial partly passive past patience peace peaceful pearly peat peculiar pence people per
percent perfect perhaps personal petty physical physics pinball plaid plasma plaster playful
pleasant plenty plural plus plush poetic poetry poise polar police pollen polo pomp popcorn popular
pork porridge positive possible potato potatoes potent pottery poverty powerful precious precise
previous prey pride primary prime prior private probable probably proper prose proudly public pulp
purple putty quartz quasar quickly quietly quite quiz quizzes radiant radius ran rancid random rang
rapidly rarely rather real really rebuilt recent recently regal regular reindeer relief remote
respite retro rhubarb rice rid ridden right rigid risen robust rode romantic rotten roughly royal
royalty rubber rubbish rubble rugby rugged rung rural rustic rye sacred sadly sadness safari safely
safety saffron said salmon salsa same sang sank sap sat satin saturday savage sawdust scarf scarlet
scarves scenery scenic scissors seaside seaweed secretly seen seldom self selfish senses sensible
sent sepia september serene series serious sesame seventeen seventy several severe sewn shaken shall
shame shampoo she sheen sheep sheer shelf shelves shone shook shortly should shown shrank shrunk shy
sideways silent silently silken silver similar simply sin since sincere single sinister sir sixteen
skyline slack slain slang sleet slender slept slew slid slightly slime slippery slowly slung slush
sly smog snowman so soccer social sod softly software solar sold sole solemn solid solo somber some
somebody somehow someone something sometimes somewhere sonic soot sought south southern soy
spaghetti sparkly spat special species specific sped spelt spent spilt spinach spite splendid spoke
spoken sprang sprung spry spun squall stamina stank stardust starfish starlight static status
stealth steel stellar stole stolen stood strewn strife strode strongly strove struck strung stubborn
stuck stung stupid sublime such sudden suddenly suede sullen sunday sung sunk sunken sunlight sunlit
sunshine super superb supple supreme surely sushi swam sweat sweetly swept swiftly swollen swore
sworn swum swung sympathy taken tango tar taught taut tawny teak teal teen teeth television temper
tender tennis tepid terrible terrific than that the thee their theirs them themselves then there
therefore these they thief thieves thirst thirteen this thorough those thou though threw thrice
through throughout thrown thursday thus thy thyme tidal tightly till timeless timid tinder tinsel
tissue to today tofu together told tomato tomatoes tomorrow tonight too took tooth tore torn tornado
torso toward towards toxic traffic tragic tranquil trash triple trivial trod tropical trousers trout
truce truly tuesday turf turquoise tweed twice typical uh ultimate ultra um umber unable unaware
unbroken uncanny unclear under undergo underground underneath understood underwater undid undone
uneasy unequal uneven unfair unfit unhappy unique unison unity unkind unknown unless unlike unlikely
unlit unlucky unreal unrest unripe unruly unsafe unseen unsure untidy until unto untold untrue
unused unusual unwell unwise unwound up upbeat uphill upon upper upright uproar upside upstairs
upstream upward upwards urban urgent us usable usage useful useless usual usually utmost utterly
vacant vain valiant valid valor valuable vanilla vanity various vegan verbal verge versus vertical
very via vibrant vice vigil vigor vile vim vintage vinyl violent virtual visible visual vital vivid
vocal void volcano warmly warmth was watery we weakness wealthy website wed wednesday wee weekly
welfare went wept were west western what whatever wheat when whence whenever where whereas wherever
whether whew which while whilst whimsy who whoa whoever whole wholly whom whose why wicked wicker
widely wife wildlife wildly will willing wintry wiry wisdom wisely wit with withdrew within without
wives woe woke woken wolf wolves woman women won wonderful wooden woodland woolen woolly wordplay
wore worn worse worst worth would wove woven wow wrath written wrong wrote wrought wrung wry xenon
yay ye yeah yearly yeast yellow yen yes yesterday yet yew yin yo yoga yoke yonder yore you your
yours yourself yum zeal zen zest zinc
