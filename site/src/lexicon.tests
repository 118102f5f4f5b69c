test "the list is in order, with no repeats, and has only the letters a to z" {
  expect all_words.size > 10_000
  for i in 1..all_words.size { expect all_words[i - 1] < all_words[i] }
  for word in all_words {
    expect not word.is_empty() and word.bytes.all(it => it is 'a'..='z')
  }
}

test "every word of the list is found" {
  expect all_words.all(word => is_listed(word))
  expect everyday_words.all(word => is_listed(word))
}

test "stems are listed with their endings" {
  expect is_listed(each("dragon", "dragons", "folded", "coiling", "wove", "tiniest", "a"))
}

test "other text isn't listed" {
  expect not is_listed(each("", "drago", "Dragon", "dragonz", "runned", "zzz", "a a"))
}

test "a prefix finds just the words that start with it" {
  prefix = each("", "a", "drago", "dragon", "qx", "zoo", "zzz")
  expect starting_with(prefix) == all_words.filter(word => word.starts_with(prefix))
}
