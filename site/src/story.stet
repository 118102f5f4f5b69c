// The words that have been played, with the buttons that take them back or help with the next.
import icons { Icon }
import ./game
import ./navigation
import ./swap { SwapBox }

pub view Story() {
  <section class="story">
    <Tools/>
    <Played/>
    if game.shown_route is some(route) {
      <h3 id="route-label">"The Solution's words"</h3>
      <ol class="route" aria-labelledby="route-label">
        for i, word in route.words key i { <li>{word}</li> }
      </ol>
    }
  </section>
}

view Played() {
  var chosen: Size? = none

  task forget_choice {
    restart on navigation.sheet, game.dragon.words

    @chosen = none
  }

  <ol class="played" aria-label="Your words">
    for i, word in game.dragon.words key i {
      <li>
        if game.is_solved {
          {word}
        } else {
          <button
            class="plain"
            aria-label="Swap {word.upper_ascii()}, word {i + 1}"
            aria-haspopup="dialog"
            on.click={@chosen = i}
          >
            {word}
          </button>
        }
      </li>
    }
  </ol>
  if @chosen is some(index) and game.dragon.words.get(index) is some(word) {
    <SwapBox index={index} chosen={word} on.close={@chosen = none}/>
  }
}

view Tools() {
  is_bare = game.dragon.words.is_empty()

  <div class="tools">
    <button class="ghost" disabled={is_bare} on.click={game.undo()}>
      <Icon name={icons.undo_2}/>"Undo"
    </button>
    <button class="ghost" disabled={is_bare} on.click={game.start_over()}>
      <Icon name={icons.rotate_ccw}/>"Start over"
    </button>
    if game.puzzle is not none {
      <button
        class="ghost"
        disabled={game.is_solved}
        on.click={
          game.take_hint()
          Window.focus("word")
        }
      >
        <Icon name={icons.lightbulb}/>"Hint"
      </button>
      <button class="ghost" aria-pressed={game.shows_route} on.click={game.toggle_route()}>
        <Icon name={icons.route}/>"Solution"
      </button>
    }
    if game.can_bring_back_best {
      <button class="ghost" on.click={game.bring_back_best()}>
        <Icon name={icons.trophy}/>"Bring back best"
      </button>
    }
  </div>
}
