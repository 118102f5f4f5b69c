// Searches the list for words that could be played next.
import ./dragon { Dragon }
import ./lexicon { all_words, everyday_words, is_misspelled, starting_with }
import ./strip { starts_by_folding_like }

const group_size = 9

// This prime is larger than the list, so stepping by it visits every word once, in a jumbled order.
const stride = 104_729

pub data Group { title: Text, words: List<Text> }

// No word is in two groups, and no group is empty.
pub fn suggest(dragon: Dragon, draft: Str) -> List<Group> {
  claim every group in result {
    not group.words.is_empty() and (every word in group.words { dragon.accepts(word) })
  }

  claim every group in result {
    every word in group.words { not is_misspelled(word) }
  }

  // Something is offered whenever another word fits along the draft's path, however short that is.
  claim every word in all_words() {
    if word != draft and starts_by_folding_like(word, draft) and dragon.accepts(word) {
      is_misspelled(word) or not result.is_empty()
    }
  }

  groups: List<Group> = if draft.is_empty() {
    [Group { title: "Words to try", words: openers(dragon) }]
  } else {
    [
      Group { title: "Starting with {draft.upper_ascii()}", words: completions(dragon, draft) },
      Group { title: "Folding the same way", words: lookalikes(dragon, draft) },
    ]
  }

  groups.filter(group => not group.words.is_empty())
}

// In a tight corner, only a very short or unusual word may fit.
fn openers(dragon: Dragon) -> List<Text> {
  everyday = first_fitting(dragon, "", jumbled(dragon), count: 12)
  if everyday.is_empty() { first_fitting(dragon, "", all_words()) } else { everyday }
}

// The order changes as the dragon grows, so that each turn offers other words.
fn jumbled(dragon: Dragon) -> List<Text> {
  start = 97 * dragon.strip.folds.sum(fold => Int(fold.letter))
  List.filled_by(
    everyday_words.size,
    i => everyday_words[(start + (i + 1) * stride) % everyday_words.size],
  )
}

fn completions(dragon: Dragon, draft: Str) -> List<Text> {
  claim every word in result {
    word.starts_with(draft) and word != draft and dragon.accepts(word) and not is_misspelled(word)
  }

  // No place is left empty while another completion fits.
  claim if result.size < group_size {
    every word in all_words() {
      if word.starts_with(draft) and word != draft and dragon.accepts(word) {
        is_misspelled(word) or result.has(word)
      }
    }
  }

  longer = starting_with(draft).filter(word => word != draft).sorted_by(word => word.size)
  var found = first_fitting(dragon, draft, longer)

  // Words that repeat a path take the places that are left.
  for at, word in longer {
    invariant every seen in longer[..at] {
      found.has(seen) or is_misspelled(seen) or not dragon.accepts(seen)
    }

    if found.size >= group_size { break }
    if not found.has(word) and not is_misspelled(word) and dragon.accepts(word) { found.push(word) }
  }

  found.sorted_by(word => (word.size, word[..]))
}

// The draft needn't be a word, so a path can be sketched with any letters, such as "abbab".
fn lookalikes(dragon: Dragon, draft: Str) -> List<Text> {
  claim every word in result {
    starts_by_folding_like(word, draft) and not word.starts_with(draft) and dragon.accepts(word)
  }

  alike =
    all_words().filter(word => starts_by_folding_like(word, draft) and not word.starts_with(draft))
  first_fitting(dragon, draft, alike.sorted_by(word => word.size))
}

// For variety, no two of the words go on past the draft by the same path.
fn first_fitting(
  dragon: Dragon,
  draft: Str,
  candidates: [Text],
  count: Int = group_size,
) -> List<Text> {
  require count > 0
  claim every word in result { dragon.accepts(word) and not is_misspelled(word) }
  claim every word in result { candidates.has(word) }
  claim if result.is_empty() {
    every word in candidates { is_misspelled(word) or not dragon.accepts(word) }
  }

  var found = List<Text>()
  for word in candidates {
    if found.size == count { break }
    if is_misspelled(word) { continue }
    is_repeat = word.size > draft.size
      and found.any(other => other.size == word.size and starts_by_folding_like(word, other))
    if not is_repeat and dragon.accepts(word) { found.push(word) }
  }

  found
}
