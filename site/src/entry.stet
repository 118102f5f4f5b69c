// The field where a word is typed, and what's said about it.
import icons { Icon }
import ./advice { capital }
import ./finder
import ./game
import ./strip { Fold, turn_for }

pub view Entry() {
  live folds = game.trial.strip.folds[game.dragon.strip.folds.size..].list()

  <form class="entry" on.submit={game.enter()}>
    <div class="field" class.refused={game.was_refused}>
      <input
        id="word"
        aria-label="Your word"
        aria-describedby="advice"
        role="combobox"
        aria-autocomplete="list"
        aria-expanded={not finder.list.listed.is_empty()}
        aria-controls={finder.list.id}
        aria-activedescendant={finder.list.active_id}
        placeholder="Type a word"
        autocomplete="off"
        autocapitalize="none"
        spellcheck="false"
        enterkeyhint="go"
        autofocus
        value={game.field_text}
        on.input={game.read_input(value, event)}
        on.compositionend={game.commit(value)}
        on.keydown={
          if not finder.list.press(event) and event.key == "Escape" { game.clear_draft() }
        }
        on.keydown.space.prevent={game.enter()}
        on.blur={finder.list.close()}
      />
      <button class="primary">"Fold"</button>
    </div>
    if game.draft.is_empty() { <Legend/> } else { <Tiles word={game.draft} folds={@folds}/> }
    <p id="advice" role="status" class="tone-{game.remark.tone.name}">{game.remark.text}</p>
  </form>
}

view Legend() {
  <p class="legend">
    <span class="vowel"><Icon name={icons.corner_up_left}/>"A E I O U fold left"</span>
    <span class="consonant">"The rest fold right"<Icon name={icons.corner_up_right}/></span>
  </p>
}

// A word's letters, each with the way that it folds. The advice says the same in words. There's a
// fold for each letter that fits, so the next is the offending one.
pub view Tiles(word: Str, folds: [Fold]) {
  <ol class="tiles" aria-hidden="true">
    for i, letter in word.bytes key i {
      fold = folds.get(i)
      turns_left = turn_for(letter) == :left
      <li
        class={if turns_left { "vowel" } else { "consonant" }}
        class.on-pearl={fold is some(it) and not it.is_scale and game.pearls.has(it.at)}
        class.on-scale={fold?.is_scale == true}
        class.offending={i == folds.size}
        class.unreached={i > folds.size}
      >
        <b>{capital(letter)}</b>
        <Icon name={if turns_left { icons.corner_up_left } else { icons.corner_up_right }}/>
      </li>
    }
  </ol>
}
