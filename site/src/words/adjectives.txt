able airy angry bald big black bland blank bleak blind blond blue blunt bold bossy bouncy brave
breezy brief bright brisk broad brown bumpy bushy busy calm cheap cheeky cheery chewy chilly chunky
clean clear clever close cloudy clumsy coarse cold cool cosy cozy crafty crazy creamy creepy crisp
crude crunchy curly cute dainty damp dark deadly deaf dear deep dense dim dirty dizzy dreamy dreary
dry dull dusty early easy eerie empty faint fair fancy fast fat feeble few fierce fiery filthy fine
firm fit fizzy flaky flat fluffy foggy fond frail fresh friendly frosty full funny furry fussy fuzzy
gentle giddy glad gloomy glossy grand grassy gray greasy great greedy green grey grim gritty gruff
grumpy guilty hairy handy happy hard hardy harsh hasty hazy healthy hearty heavy high hilly hoarse
holy hot huge humble hungry icy idle inky itchy jolly juicy jumpy keen kind lame large late lazy
leafy lean light likely little lively lofty lonely long loose loud lovely low lucky lumpy lush mad
mean meek merry messy mighty mild misty moist moody mossy muddy murky narrow nasty naughty near neat
new nice nimble noble noisy nosy nutty odd oily old pale pink plain plucky plump polite poor pretty
prickly proud puffy pure quaint quick quiet quirky rainy rare raw ready red rich ripe risky rocky
roomy rosy rough round rude rusty sad safe salty sandy sane scaly scarce scary shabby shady shaggy
shaky shallow sharp shiny short shrewd shrill sick silky silly simple skinny sleek sleepy slick
slight slim slimy sloppy slow small smart smelly smoky smooth smug sneaky snowy snug soapy soft
soggy soon sore sorry sour sparse speedy spicy spiky spooky stale stark starry steady steep stern
sticky stiff still stony stormy stout strange strict strong stuffy sturdy subtle sunny sure sweet
swift tall tame tangy tasty tense thick thin thirsty thorny tidy tight tiny tough tricky true ugly
vague vast warm wary wavy weak wealthy weary weird wet white wide wild wily windy wise wispy witty
wobbly worthy young yummy zany zesty
