baggy balmy bare beady beefy bloody blurry bony brainy brash bubbly bulky burly catchy chatty chubby
classy corny costly coy crabby cranky crass crispy cruel crumbly crusty cuddly curt curvy daft dank
deft dingy dire dodgy dowdy drab drowsy dumb dusky earthy edgy fatty feisty fishy flabby flashy
fleshy flimsy floppy foamy foul frank frilly frisky frothy fruity gaudy geeky glib glum godly goofy
gory grainy grave grimy groggy gross grouchy grubby gummy gusty hefty hip homely husky icky iffy
jazzy jerky lacy lanky leaky lengthy lewd limp loopy lousy lowly mangy manly meaty mellow milky
minty moldy mushy musky musty needy nerdy nifty perky
pesky petty phony picky pithy plush posh prim pudgy
puny pushy queasy racy rash raspy remote rowdy ruddy runny sappy sassy saucy scruffy seedy severe
sheer shifty shoddy showy sickly sleazy slushy smoggy snappy snazzy sooty soupy spongy sporty spotty
springy squeaky steamy stingy stinky stocky stringy stupid sulky surly sweaty tacky tardy tart taut
tawny teeny testy tinny tipsy touchy trendy trim trusty unhappy unlucky untidy vain vile wacky warty
waxy weedy weighty wiry woody woolly wordy yucky
