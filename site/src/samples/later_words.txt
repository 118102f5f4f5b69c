awoken farthest furthest hanged lesser rewound stricken stridden striven stunk
adder adders atone atoned atones atoning banal cameo cameos cliche cliched cliches dais daises ennui
ethos facade facades fiance fiancee fiancees fiances laden nadir nadirs nave naves onus onuses opine
opined opines opining opus opuses ovate pinata pinatas pique piqued piques piquing pithier pithiest
pithy saute sauteed sauteing sautes stoat stoats tern terns usurp usurped usurping usurps vapid
