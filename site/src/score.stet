// The figures above the field, and the card that takes its place when a puzzle is solved.
import browser
import icons { Icon }
import widgets/toasts
import ./advice { against_par }
import ./game
import ./navigation
import ./puzzle { Puzzle }

pub view Score() {
  strip = game.dragon.strip

  <dl class="score">
    if game.puzzle is some(puzzle) {
      gathered = puzzle.pearls.size - puzzle.pearls_left(strip).size
      <Figure label="Pearls" count={gathered} note="of {puzzle.pearls.size}"/>
      <Figure label="Words" count={game.dragon.words.size} note="par {puzzle.par()}"/>
    } else {
      <Figure label="Letters" count={strip.folds.size}/>
      <Figure label="Words" count={game.dragon.words.size}/>
    }
    <Figure label="Scales" count={strip.scales()}/>
  </dl>
}

view Figure(label: Str, count: Int, note: Str = "") {
  <div>
    <dt>{label}</dt>
    <dd>
      "{count}" if not note.is_empty() { <small>" {note}"</small> }
    </dd>
  </div>
}

pub view Result(puzzle: Puzzle) {
  words = game.dragon.words.size

  <section class="result" aria-label="Result" tabindex="-1" autofocus>
    <h2>"Every pearl!"</h2>
    <p>
      "You took {words.with_noun("word", "words")}, which is {against_par(words, puzzle.par())}."
    </p>
    if game.is_helped { <p>"This result was helped by Hint or Solution."</p> }
    if game.best is some(best) {
      <p class="standing">
        if best.has_words(game.dragon.words) and best.is_helped == game.is_helped {
          "This is your best"
        } else {
          "Best to beat: {best.in_words()}"
        }
      </p>
    }
    <div class="row">
      if navigation.next is some(next) {
        <button class="primary" on.click={navigation.open(next)}>
          "Next puzzle"<Icon name={icons.arrow_right}/>
        </button>
      }
      <button on.click={copy_result(puzzle.par())}>
        <Icon name={icons.share_2}/>"Copy result"
      </button>
    </div>
  </section>
}

// The text has a link to the puzzle, and doesn't give away the words.
action copy_result(par: Int) {
  skip if running

  words = game.dragon.words.size
  scales = game.dragon.strip.scales().with_noun("scale", "scales")
  help = if game.is_helped { " (helped)" } else { "" }
  figures = "{words.with_noun("word", "words")}, {against_par(words, par)}, with {scales}{help}"
  link = "{window.origin}{window.location.pathname}?sheet={navigation.sheet.key()}"
  if await Clipboard.write("The Paper Dragon, {navigation.sheet.title()}: {figures}.\n{link}") {
    toasts.show("Copied, with a link to this puzzle.", kind: :success)
  } else {
    toasts.show("This browser wouldn't copy it.", kind: :error)
  }
}
