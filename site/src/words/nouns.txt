abbey ability absence academy accent accident account ace acid acorn acre acrobat action activity
actor actress adult adventure adverb affair afternoon agency agenda agent airline airport airship
aisle alarm album alcove alien alley alligator ally almond alpaca alphabet altar amateur ambition
amount amulet ancestor anchovy android angel animal ankle ant anteater antelope antenna anthem
antique antler anvil apartment ape apology appetite apple apricot apron aquarium arcade arch archer
architect area arena argument armadillo armchair army aroma array arrival arrow art article artist
ash aspect aspen assembly asset asteroid astronaut athlete atlas atom attic attitude auction
audience aunt aura aurora author auto autumn avalanche avatar avenue avocado axe axle baboon baby
backpack badge badger bagel bagpipe baker bakery balcony ball ballad ballet balloon ballot bamboo
banana band bandit banjo banner banquet barber bard barge barn baron barrel barrier basement basin
basket bath baton battery bay bazaar beach beacon bead beagle beak beaker bean beard beast beauty
beaver bed bedroom bee beech beehive beer beet beetle belief bell belly belt bench beret berry
bicycle billion bin birch bird birthday biscuit bishop bit blade blanket blaze blizzard blob blouse
blueberry boar boat body bog bolt bomb bone bonfire bonnet bonus booklet boot booth boss bottom
bough boulder boundary bouquet boy bracelet bracket brain bramble brand bread breakfast breath
breeze brick bride bridge brim brooch brook broom broth brother brow brownie buck bucket bud buddy
budget bug bugle building bulb bull bullet bun bunch bungalow bunk bunny buoy burger burglar bus
bush business butler butterfly byte cab cabbage cabin cabinet cable cafe cage cake calendar camel
camera campaign campus canal canary candle candy cane cannon canoe canopy canteen canvas canyon cape
capital capsule captain car caravan card cardigan career carnival carol carpenter carpet carriage
carrot cart carton cartoon cascade case casket castle cat category cathedral cauldron cave cavern
cedar ceiling cell cellar cello cent center centre century cereal ceremony chair chamber champion
chance channel chapel chapter character chariot charity cheek cheese cheetah chef chemical cherry
chest chestnut chick chicken chief childhood chimney chin chocolate choice choir chord chore chorus
church cider cinder cinema circuit circus citizen city clam clan clarinet class classroom clause
claw clay clerk client cliff climate clinic cloak clock closet cloth cloud clove clover clown club
clue cobra cobweb coconut cocoon coffee coffin coin collar colleague college colony column comedy
comet comic comma committee community company compass computer concept concert condition condor cone
consonant contest context continent cookie copper coral cord core cork corn corner corridor costume
cot cottage couch council counter country county couple coupon course court cousin cove cow coward
cowboy coyote crab cracker crane crate crater crayon cream creation creator creature creek crescent
crest crew crib cricket crime crisp critic crocodile crook crow crumb crust crystal cub cube cuckoo
cucumber cuff culture cup cupboard cupcake current curry curse curtain cushion custard custom
customer cyclone cylinder cymbal dad dagger dairy daisy dam dancer dandelion danger daughter day
deadline debt decade decision deck deed degree demon den dentist depth deputy desert desk dessert
destiny detail detective device devil diagonal diagram diamond diary dictionary diet difference
digit dime diner dinghy dinner dinosaur diploma direction director disaster disc disease dish disk
distance district ditch diver doctor document doe dog doll dollar dolphin domain dome donkey donut
door doorway dose dough dove dozen dragon dragonfly drake drama drawer drawing dreamer driver drone
droplet drought drug duchess duckling duel duet duke dumpling dune dungeon duty dwarf dynasty eagle
ear earl earring earth easel economy edge edition editor eel effect effort egg eggplant egret eight
eighth elbow elder election element elephant elevator eleven elixir elk elm email embassy ember
emblem emerald emotion emperor empire employee empress emu ending enemy energy engine engineer
enigma entrance entree entry envelope episode equation equator era errand error escort essay estate
ether eve evening event exam example expanse expense expert extent extra extreme eye eyebrow eyelash
eyelid fable fabric fact factor factory failure fairy faith falcon family fang fantasy farmer
fashion fate father fault fawn feather feature fee feeling fellow female fern ferret ferry festival
fever fiction fiddle field fiend fifth fifty fig fighter fin finch finger firefly firework fist five
fjord flake flame flamingo flannel flask flavor flea fleet flight flipper floor flour flower fluid
flute foal foe fog folder folk food football forehead forest fork formula fort fortress fortune
forty forum fossil fountain four fourth fox fraction fragment freckle freedom freezer fridge friend
fringe frog front frontier frost fruit fuel function funeral funnel fur furnace future gadget galaxy
gale gallery gallon game gander gang gap garage garden garland garment garnet gas gate gazelle gear
gecko gem gene general genie genius gerbil geyser ghost giant gift gill giraffe girl glacier glade
glass glen glider globe glory glove gnat gnome goal goat goblet goblin god goddess gong gorge
gorilla gourd gown grain gram grammar grandma grandpa granny grape graph grass grave gravy griffin
grocer ground grove grub guest guild guitar gulf gull gum gun gust gut gutter guy gym habit habitat
hair haircut hall hallway halo ham hamlet hammock hamper hamster handbag harbor hare harmony harness
harp hat hatchet hatchling haven hawk hazard hazel headline heart hearth heater heath heaven hedge
hedgehog heel height heir helix helmet helper hen herb hermit heron herring hexagon highway hiker
hill hinge hip hippo history hive hobby hog hole holiday holly home hood hoop horizon horn hornet
horror horse hose hospital hotel hound hour house hub human hundred hunter hurdle hurricane husband
husk hut hyena hymn iceberg icicle icon idea ideal idiom idol igloo iguana illness illusion image
imp impact impulse inch income index industry infant injury ink inlet inn input insect insight
instance instant instinct instrument interest interval invention iris island isle item ivy jackal
jacket jaguar jail jar jasmine javelin jaw jay jeep jelly jersey jester jet jetty jewel jig jigsaw
job jockey joint joker journal journey joy jug juice jumper junction jungle junior juniper jury
kangaroo kayak keel keeper kennel kernel kestrel kettle key keyboard keyhole kid kidney kiln kilo
kilt kimono king kingdom kiosk kit kitchen kite kitten kitty kiwi knee knight knob knuckle koala lab
ladder ladle lady ladybug lagoon lair lake lamb lamp lance landscape lane language lantern laptop
larch lark laser lasso lattice laundry laurel law lawn lawyer layer leader leaflet league leather
ledge leek leg legend lemon lemur length lens lentil leopard lesson letter lettuce lever liar
liberty library lid lighthouse lilac lily limb lime linen lion lip liquid liver lizard llama lobby
lobster location locker locket locust loft lollipop loom lord lorry loser loss lottery lotus lounge
lover lullaby lump lunch lung luster lute luxury lynx lyre lyric macaw machine magazine magician
magnet magpie maid maiden major male mallet mammal mammoth manager mandolin mane manner manor
mansion mantle manual maple marathon marble mare margin marigold marker market marmot marriage marsh
mascot mass mast mat mate material mattress mayor maze meadow meal meaning meat medal medicine
meerkat meeting melody melon member memo memory menu merchant mercy mermaid message metal meteor
meter method metre middle mile mill miller million miner mineral minnow minor mint minute miracle
mission mist mitten mixture moat mode modem mole mom moment monarch mongoose monitor monk monkey
monsoon monster month monument mood moon moor moral morning morsel mosaic mosque moss motel moth
mother motion motive motor mound mountain mouth movement movie muffin mug mule mum mummy mural
muscle museum mushroom musician mussel mustang mystery myth napkin nation native nature navy nebula
neck necklace needle neighbor nephew nerve nettle network newspaper newt nickel niece night
nightmare nine ninja ninth noise nomad noodle nook noon nose nostril notebook notion noun novel
nozzle nugget nun nursery nut nutmeg nymph oak oar oat oath oboe obstacle occasion ocean ocelot
octagon octave octopus ode odor office officer ogre olive omelet omen one onion opal opening opera
opinion opponent option oracle orange orb orca orchard orchestra orchid ore organ origin oriole
ornament orphan osprey ostrich other otter ounce outcome outfit outing outlaw outlet outline outpost
output oval oven owl owner oyster package packet pad paddock padlock page pagoda pail pain painter
painting palace palette palm pan pancake panda pane panel pansy panther pantry papaya paper
parachute paradox paragraph parasol parcel parent parish parrot parsnip partner partridge party
passage passenger passion passport password pasta pastel pastry pasture path patient patio pattern
pavement pavilion paw pawn payment pea peach peacock peak peanut pear pearl peasant pebble pecan
pelican pen penalty pencil pendant penguin pennant penny peony pepper perfume peril period person
petal phantom phase pheasant phoenix photo phrase piano pickle picnic picture pie piece pier pig
pigeon piglet pike pilgrim pill pillar pillow pine pineapple pint pioneer pipe piper pirate piston
pit pitcher pixel pixie pizza plane planet plank plastic plate platform platter player plaza
pleasure plum plume pocket pod poem poet pole policy pond pony poodle pool poppy porch porcupine
port portal porter portion portrait position possum poster pot potion potter pouch pound powder
prairie prank prawn prayer president pressure pretzel priest prince princess principle printer prism
prison prize problem product professor proof property prophet protein proverb province pub pudding
puddle puffin pulley pulse puma pumpkin pun pup pupil puppet puppy purpose purse pyramid python
quail quality quantity quarry quart quarter quay queen quest quill quilt quince quirk quota rabbit
raccoon racket radar radio radish raft rafter rag rail railway rainbow raindrop raisin ranch ranger
rapid raptor rascal raspberry rat ratio raven ravine ray razor reader reality realm rebel receipt
recipe rectangle reed reef referee region relation relic religion remedy replica reporter reptile
republic resident resort resource response restaurant rhino rhythm rib ribbon riddle rider ridge
rifle rim rink ritual rival river riverbank road robber robe robin robot rocket rod rodent rodeo
rogue role roller romance roof rook room rooster rope rose route routine rover ruby rudder rug ruler
rumor rune runner runway sack saga sage sailor saint salad salary sale saloon salt sandal sandwich
sapling sapphire sardine sash satchel satellite sauce saucer sauna sausage scallop scarab scarecrow
scene scent scheme scholar school science scientist scone scooter scorpion screen script sculpture
sea seagull seahorse seam seashell season second secret secretary section sector seed senator senior
sentence sentry sequel sequin serpent servant service session seven seventh shack shadow shaft shark
shawl sheet shell shepherd sheriff shin shirt shoal shoe shore shot shoulder shovel shrew shrimp
shrine shrub shutter shuttle side sieve sight silk singer siren sister site situation six sixth
sixty size skeleton skill skirt skull skunk sky slab slate sled sledge sleeve sleigh slipper slogan
sloth slug smith snail snake sneaker snout snowball snowflake soap society sock socket soda sofa
soldier solution son song sonnet sorcerer sorrow soul soup source souvenir spade spaniel sparrow
speaker spear speech spell sphere sphinx spice spider spike spine spire spirit sponge spool spoon
sport spouse sprig sprite spruce squad squid squire squirrel stable stadium staff stag stair stake
stallion standard stanza starling statement station statue steak steed steeple stone stool stork
story stove straight stranger strategy straw stream street strength stripe structure student studio
stump stunt subject substance suburb subway success sugar suitcase sultan sum summary summer summit
sun sunbeam sundial sunflower sunrise sunset supper surgeon swamp swan sweater sword syllable symbol
symphony syrup system tab table tablet tadpole tail tailor tale talent talon tangerine tank tapestry
tapir tart task tassel tavern taxi tea teacher teacup team teapot teaspoon teddy teenager telephone
telescope tempest temple tempo ten tendril tent tenth term termite terrace terrier territory terror
text texture theater theatre theme theory thicket thigh thimble thing third thirty thistle thorn
thought thousand threat three throat throne thrush thumb tiara ticket tide tiger timber timer tin
tinker title toad toddler toe toffee toilet token toll tomb ton tone tongue tonic tool topaz topic
torch torrent tortoise total totem toucan tourist towel tower town toy tractor tradition tragedy
trailer trait traitor tram tray treasure treaty tree trellis trench trend trial triangle tribe
tribute trident trinket trio tripod troll trolley trombone troop trophy tropic trough trowel truck
truffle trumpet trunk truth tub tuba tube tuft tulip tummy tuna tundra tunic tunnel turban turkey
turnip turret turtle tusk tutor twelfth twelve twenty twig twilight twin two typhoon tyrant umbrella
umpire uncle unicorn uniform union unit universe university urchin urn user utensil utopia vacation
vacuum vale valley valve vampire van vane vapor variety vase vegetable vehicle vein velvet vendor
veranda verb verdict verse version vessel vest vet veteran victim victory video villa village
villain vine vinegar viola violet violin viper virtue virus vision visitor visor vista vitamin vixen
voice vole volume vortex voter vowel voyage vulture wafer waffle wagon waist waiter walker wall
wallaby wallet walnut walrus wand wanderer war warbler warden wardrobe warlock warning warrior wasp
waterfall way wealth weapon weasel weather weaver web wedding week weekend weight well whale wheel
whim whirlpool whisker wick widow width wig wildcat willow windmill window wine wing winner winter
wisp witch wizard wombat wood wool word worker workshop world worm wreath wren wrist writer wyvern
xylophone yacht yak yam yard yarn year yeoman yeti yogurt yolk youth yurt zebra zenith zephyr zero
zipper zodiac zone zoo
