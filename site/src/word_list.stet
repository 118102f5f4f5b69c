// A list of words in alphabetical order, which can be searched by halves.

pub type WordList { pub readonly words: List<Text> }
  claim every i in 0..@words.size {
    every j in 0..i { @words[j] < @words[i] }
  }

// Sorts the words, and drops any repeats.
pub fn WordList.new(words: [Text]) -> WordList {
  claim every word in words { result.words.has(word) }
  claim every word in result.words { words.has(word) }

  var distinct = List<Text>()
  sorted = words.sorted()
  for at, word in sorted {
    // `distinct` has each word so far, once and in order.
    invariant every i in 0..distinct.size {
      every j in 0..i { distinct[j] < distinct[i] }
    }

    invariant every kept in distinct { sorted[..at].has(kept) }
    invariant every seen in sorted[..at] { distinct.has(seen) }
    invariant if at > 0 { distinct.last() == sorted[at - 1] } else { distinct.is_empty() }

    if distinct.last() != word { distinct.push(word) }
  }

  WordList { words: distinct }
}

pub fn WordList.has(self, word: Str) -> Bool {
  claim result == (any listed in @words { listed == word })

  @words.get(@words.partition_point(listed => listed < word)) == word
}

pub fn WordList.starting_with(self, prefix: Str) -> [Text] {
  claim result == @words.filter(word => word.starts_with(prefix))

  start = @words.partition_point(listed => listed < prefix)
  rest = @words[start..]
  prove every listed in @words[..start] { not listed.starts_with(prefix) } by {
    a_prefix_comes_first(prefix, listed)
  }

  prove every i in 0..rest.size {
    every j in 0..i {
      if rest[i].starts_with(prefix) { rest[j].starts_with(prefix) }
    }
  } by {
    words_with_a_prefix_are_together(prefix, rest[j], rest[i])
  }

  count = rest.partition_point(listed => listed.starts_with(prefix))

  // The list is in three parts, and only the middle one has the prefix.
  prove @words == @words[..start] + rest[..count] + rest[count..]
  proof filter_none(@words[..start], word => word.starts_with(prefix))
  proof filter_all(rest[..count], word => word.starts_with(prefix))
  proof filter_none(rest[count..], word => word.starts_with(prefix))
  rest[..count]
}

proof fn a_prefix_comes_first(prefix: Str, word: Str) {
  claim if word.starts_with(prefix) { prefix <= word }
}

proof fn words_with_a_prefix_are_together(prefix: Str, between: Str, word: Str) {
  require prefix <= between and between < word and word.starts_with(prefix)
  claim between.starts_with(prefix)

  shared = min(prefix.size, between.size)
  if between.bytes[..shared] == prefix.bytes[..shared] {
    less_past(between.bytes, prefix.bytes, shared)
  } else {
    // A letter that differs would put it before the prefix, or after the word.
    less_before(between.bytes, prefix.bytes, shared)
    less_before(between.bytes, word.bytes, shared)
  }
}
