arise/arose/arisen awake/awoke/awoken bear/bore/borne beat/beaten become/became begin/began/begun
behold/beheld bend/bent bet bid/bade/bidden bind/bound bite/bit/bitten bleed/bled blow/blew/blown
break/broke/broken breed/bred bring/brought broadcast build/built burst buy/bought cast catch/caught
choose/chose/chosen cling/clung come/came cost creep/crept cut deal/dealt dig/dug do/did/done
draw/drew/drawn drink/drank/drunk drive/drove/driven dwell/dwelt eat/ate/eaten fall/fell/fallen
feed/fed feel/felt fight/fought find/found flee/fled fling/flung fly/flew/flown
forbid/forbade/forbidden forecast foresee/foresaw/foreseen forget/forgot/forgotten
forgive/forgave/forgiven freeze/froze/frozen get/got/gotten give/gave/given go/went/gone
grind/ground grow/grew/grown hang/hung/hanged hear/heard hide/hid/hidden hit hold/held hurt input
keep/kept kneel/knelt know/knew/known lay/laid lead/led leave/left lend/lent let lose/lost make/made
mean/meant meet/met mislead/misled misread mistake/mistook/mistaken misunderstand/misunderstood
offset outdo/outdid/outdone outrun/outran overcome/overcame overhear/overheard
override/overrode/overridden oversee/oversaw/overseen overtake/overtook/overtaken
overthrow/overthrew/overthrown pay/paid put quit read rebuild/rebuilt redo/redid/redone
redraw/redrew/redrawn repay/repaid reread rerun/reran reset rethink/rethought rewind/rewound
rewrite/rewrote/rewritten rid ride/rode/ridden ring/rang/rung rise/rose/risen run/ran say/said
see/saw/seen seek/sought sell/sold send/sent set shake/shook/shaken shed shine/shone shoot/shot
shrink/shrank/shrunk shut sing/sang/sung sink/sank/sunk sit/sat slay/slew/slain sleep/slept
slide/slid sling/slung slink/slunk slit speak/spoke/spoken speed/sped spend/spent spin/spun
spit/spat split spread spring/sprang/sprung stand/stood steal/stole/stolen stick/stuck sting/stung
stink/stank/stunk stride/strode/stridden strike/struck/stricken string/strung strive/strove/striven
swear/swore/sworn sweep/swept swim/swam/swum swing/swung take/took/taken teach/taught tear/tore/torn
tell/told think/thought throw/threw/thrown thrust tread/trod/trodden undergo/underwent/undergone
understand/understood undertake/undertook/undertaken undo/undid/undone unwind/unwound uphold/upheld
upset wake/woke/woken wear/wore/worn weave/wove/woven weep/wept win/won wind/wound
withdraw/withdrew/withdrawn withhold/withheld withstand/withstood wring/wrung write/wrote/written
