// The suggested words under the field. Pointing at one, or reaching it by the arrow keys, shows it
// on the board.
import widgets/combobox
import ./game
import ./geometry { thumbnail }
import ./search { suggest }

live groups = suggest(game.dragon, game.draft)
live words = @groups.flat_map(group => group.words)
pub live list = combobox.choices(@words, on.pick: pick(value))

var pointed_at: Text? = none

pub live previewed: Text? = if @list.active is some(i) { @words.get(i) } else { @pointed_at }

// The list changes under a pointer that hasn't moved, and its old word mustn't stay on the board.
// Nor may a suggestion hide why the draft was refused.
task forget_choice {
  restart on game.draft, game.dragon, game.refusals

  @pointed_at = none
  @list.close()
}

fn pick(word: Str) {
  game.set_draft(word)
  Window.focus("word")
}

pub view Finder() {
  <div class="finder" id={@list.id} role="listbox" aria-label="Suggested words">
    for group in @groups key group.title {
      <div class="group" role="group" aria-label={group.title}>
        <h3 aria-hidden="true">{group.title}</h3>
        for word in group.words { <Suggestion word={word}/> }
      </div>
    }
  </div>
}

view Suggestion(word: Str) {
  index = @words.find(word) else return

  <div
    id={@list.option_id(index)}
    role="option"
    aria-selected={@list.active == index}
    on.pointermove={@pointed_at = word}
    on.pointerleave={@pointed_at = none}
    on.mousedown.prevent={}
    on.click={@list.pick(index)}
  >
    <Shape word={word}/>
    <span>{word}</span>
  </div>
}

// The path that the word would take from the head, which is the dot.
view Shape(word: Str) {
  strip = game.dragon.strip
  small = thumbnail(strip.head(), game.dragon.try_out(word).strip.corners()[strip.folds.size..])

  <svg viewBox={small.view_box} aria-hidden="true">
    <polyline points={small.points}/>
    <circle r="0.42"/>
  </svg>
}
