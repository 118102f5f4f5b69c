awoken farthest furthest hanged lesser rewound stricken stridden striven stunk
