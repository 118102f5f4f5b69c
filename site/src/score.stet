// The figures above the field, and the card that takes its place when a puzzle is solved.
import icons { Icon }
import ./advice { against_par }
import ./game

pub view Score() {
  <dl class="score">
    <div id="pearls">
      <dt>"Pearls"</dt>
      <dd>"{game.pearls_gathered}" <small>" of {game.puzzle.pearls.size}"</small></dd>
    </div>
    <div id="words">
      <dt>"Words"</dt>
      <dd>"{game.dragon.words.size}" <small>" par {game.puzzle.par()}"</small></dd>
    </div>
    <div id="scales">
      <dt>"Scales"</dt>
      <dd>"{game.dragon.strip.scales()}"</dd>
    </div>
  </dl>
}

pub view Result() {
  words = game.dragon.words.size

  <section class="result" aria-label="Result" tabindex="-1" autofocus>
    <h2>"Every pearl!"</h2>
    <p>
      "You took {words.with_noun("word", "words")}, which is {against_par(words, game.puzzle.par())}."
    </p>
  </section>
}

// The words that have been played, and the buttons that take them back.
pub view Story() {
  <section class="story">
    <div class="tools">
      <button class="ghost" disabled={game.dragon.words.is_empty()} on.click={game.undo()}>
        <Icon name={icons.undo_2}/>"Undo"
      </button>
      <button class="ghost" disabled={game.dragon.words.is_empty()} on.click={game.start_over()}>
        <Icon name={icons.rotate_ccw}/>"Start over"
      </button>
    </div>
    <ol aria-label="Your words">
      for i, word in game.dragon.words key i { <li>{word}</li> }
    </ol>
  </section>
}
