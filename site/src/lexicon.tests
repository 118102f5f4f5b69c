import ./helpers { fingerprint }

test "the list is in order, with no repeats, and has only the letters a to z" {
  expect all_words().size > 10_000
  for i in 1..all_words().size { expect all_words()[i - 1] < all_words()[i] }
  for word in all_words() {
    expect not word.is_empty() and word.bytes.all(it => it is 'a'..='z')
  }
}

test "every word of the list is found" {
  expect all_words().all(word => is_listed(word))
  expect everyday_words.all(word => is_listed(word))
}

test "stems are listed with their endings" {
  expect is_listed(each("dragon", "dragons", "folded", "coiling", "wove", "tiniest", "a"))
}

fn unlisted(words: Str) -> List<Text> {
  words.words().list().filter(word => not is_listed(word)).map(word => Text(word))
}

test "the words that a player missed are listed, in each of their forms" {
  words = """
    man mans manned manning men ark arks bib bibs cog cogs cop cops copped copping din dins dinned
    dinning ego egos fad fads fib fibs fibbed fibbing fir firs flu gag gags gagged gagging gel gels
    gelled gelling gig gigs gigged gigging hem hems hemmed hemming hoe hoes hoed hoeing ion ions keg
    kegs lad lads lag lags lagged lagging mob mobs mobbed mobbing nib nibs oaf oafs par pars parred
    parring pew pews pug pugs rig rigs rigged rigging rum rums rut ruts rutted rutting spa spas sty
    sties tee tees teed teeing vat vats wok woks logo logos poll polls polled polling sake sakes
    ward wards warded warding aria arias audio audit audits audited auditing birth births birthed
    birthing buyer buyers debut debuts debuted debuting fraud frauds lease leases leased leasing
    maker makers scope scopes scoped scoping suite suites theft thefts research researches
    researched researching national nationals political government governments environment
    environments especially
    """
  expect unlisted(words) == []
}

test "the less common words that a player missed are listed, with no misspelled forms" {
  right = """
    adder adders atone atones atoned atoning banal cameo cameos cliche cliches cliched dais daises
    ennui ethos facade facades fiance fiances fiancee fiancees laden nadir nadirs nave naves onus
    onuses opine opines opined opining opus opuses opera ovate pinata pinatas pique piques piqued
    piquing pithy pithier pithiest saute sautes sauteed sauteing stoat stoats tern terns usurp
    usurps usurped usurping vapid
    """
  wrong = "atoneing banals cameoes ennuis ladens opineing piqueing pithyer sauting usurpped vapids"
  expect unlisted(right) == []
  expect wrong.words().list().filter(word => is_listed(word)) == []
}

// This was written apart from the stems. Keep it so, and don't make either from the other.
const common_words: Str = embed "samples/common_words.txt"

test "the common words of English are listed, the short ones most of all" {
  expect common_words.words().list().size > 2000
  expect unlisted(common_words) == []
}

test "an irregular word is listed with the rest of its family" {
  words = """
    child children crisis crises foot feet gentleman gentlemen goose geese half halves knife knives
    leaf leaves life lives loaf loaves mouse mice ox oxen person people self selves shelf shelves
    thief thieves tooth teeth wife wives wolf wolves woman women be am is are was were been being do
    does did done have has had having bite bit bitten draw drew drawn forbid forbade forbidden
    forgive forgave forgiven lie lying lay lain mow mown overtake overtook overtaken prove proven
    redo redid redone repay repaid rewrite rewrote rewritten sow sown undergo underwent undergone
    withdraw withdrew withdrawn rewind rewound far farther farthest further furthest less lesser
    """
  expect unlisted(words) == []
}

const irregular_forms: Str = embed "samples/irregular_forms.txt"

test "every irregular verb is listed with its past forms" {
  families = stems(irregular_forms)
  for verb in [irregular_verbs, added_irregular_verbs].flat_map(stems) {
    expect families.any(family => family.cut('/').0 == verb)
  }

  expect unlisted(irregular_forms.replace("/", " ")) == []
}

test "an ending that's easy to misspell is listed only as it should be" {
  right = """
    allotted audited compelled conferred deferring deterred embedded emitted emitting excelled
    expelled formatted incurred inferred inputting kidnapped limited mimicking offsetting panicked
    propelled quipped quizzes rebelled recurring repelled rerunning resetting singeing transferred
    transmitted unpinned unplugged whizzes heroes outdoes potatoes redoes undergoes vetoes logos
    stomachs epochs
    """
  wrong = """
    alloted auditted compeled confered debutted defering detered embeded exceled expeled formated
    geled hoing incured infered inputing limitted mimicing offseting paniced propeled quiped quizes
    rebeled recuring repeled reruning reseting riged transfered transmited unpined unpluged whizes
    heros outdos potatos redos undergos vetos logoes stomaches epoches stys childs gentlemans womans
    """
  expect unlisted(right) == []
  expect wrong.words().list().filter(word => is_listed(word)) == []
}

// The 21,978 words that the list had on 8 January 2027, counted and fingerprinted by first letter.
// Saved games may hold any of them, so never change these figures.
const pinned: List<(Str, Int, Str)> = [
  ("a", 1130, "c8ee845301659d90"),
  ("b", 1347, "a2b410bb09c4b694"),
  ("c", 2060, "2fed90df0392a696"),
  ("d", 1320, "bf950c2edde2925a"),
  ("e", 853, "9fb4dc3363447139"),
  ("f", 1090, "cafcac42900a3375"),
  ("g", 785, "dee4ad82ca8794f4"),
  ("h", 747, "3c7b6ba7fa9d22a3"),
  ("i", 623, "2a7645f33e343d3a"),
  ("j", 232, "70750b1600190e0b"),
  ("k", 160, "4993014e710cbc25"),
  ("l", 746, "f9fbc0dc51202f65"),
  ("m", 996, "7aefef7fe5ae6dba"),
  ("n", 387, "2d0f50b1bb9c23f7"),
  ("o", 476, "7c9675d6a030ca15"),
  ("p", 1673, "91f06c835b3fdc45"),
  ("q", 126, "362957515a77a616"),
  ("r", 1349, "d13a0696d5968193"),
  ("s", 2983, "6a300db065962b42"),
  ("t", 1279, "6f7df01cbdd28578"),
  ("u", 338, "f74db8bd489167d9"),
  ("v", 338, "544d9919bd113990"),
  ("w", 773, "eb26f0cffc2541e8"),
  ("x", 3, "e1d51410984656ec"),
  ("y", 110, "b9a7af3bdaf2a301"),
  ("z", 54, "1c6ac1172bf5e882"),
]

// Each word that has joined the list since then, in every form. This file only grows.
const later_words: Str = embed "samples/later_words.txt"

// Too few words means that one has left, by its stem or by a change to the endings. Too many means
// that a new one is missing from later_words.txt.
test "no word ever leaves the list" {
  later = Set.of(stems(later_words))
  earlier = all_words().filter(word => not later.has(word))
  for (letter, count, print) in pinned {
    words = earlier.filter(word => word.starts_with(letter))
    expect "{letter}: {words.size} words, {fingerprint(words)}"
      == "{letter}: {count} words, {print}"
  }

  expect unlisted(later_words) == []
}

// A saved dragon is cut short at its first unlisted word, and the game has suggested these.
test "three misspellings stay listed, since saved games may hold them" {
  expect is_listed(each("emited", "emiting", "yeomans"))
}

test "just those three count as misspelled, and no route is drawn from them" {
  expect all_words().filter(is_misspelled) == ["emited", "emiting", "yeomans"]
  expect not everyday_words.any(is_misspelled)
}

test "other text isn't listed" {
  expect not is_listed(each("", "drago", "Dragon", "dragonz", "runned", "zzz", "a a"))
}

test "a prefix finds just the words that start with it" {
  prefix = each("", "a", "drago", "dragon", "qx", "zoo", "zzz")
  expect starting_with(prefix) == all_words().filter(word => word.starts_with(prefix))
}
