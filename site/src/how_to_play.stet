// The rules, with examples that are folded by the game's own code.
import icons { Icon }
import widgets/dialog
import ./board { Drawing }
import ./dragon { Dragon }
import ./grid { Corner }
import ./lexicon { all_words }
import ./picture { Picture }

pub view HowToPlayButton() {
  var is_open = false

  <button class="ghost" aria-label="How to play" on.click={@is_open = true}>
    <Icon name={icons.circle_help}/><span class="wide-only">"How to play"</span>
  </button>
  if @is_open {
    <dialog.Dialog class="how-to-play" aria-label="The rules" on.close={@is_open = false}>
      <h2 tabindex="-1" autofocus>"How to play"</h2>
      <p>
        "Grow a dragon that passes through every pearl, in as few words as you can. Par is how many "
        "the program took when it laid the pearls, and it can often be beaten."
      </p>
      <Examples/>
      <Tips/>
      <BestAndHelp/>
      <footer><button class="primary" on.click={@is_open = false}>"Start folding"</button></footer>
    </dialog.Dialog>
  }
}

view Examples() {
  pearls: List<Corner> = [Corner { x: 2, y: 1 }, Corner { x: 4, y: 3 }]

  <div class="examples">
    <Example title="Step, then fold" picture={Picture(Dragon.from_words(["paper"]), "", pearls)}>
      "Each letter moves one step, then folds to the dragon's left for a vowel, or its right for a "
      "consonant. Y is a consonant."
    </Example>
    <Example title="Match to touch" picture={Picture(Dragon.from_words(["extreme"]), "", [])}>
      "Returning to a corner with the same letter earns a golden scale, as the second E of EXTREME "
      "does."
    </Example>
    <Example title="Or be refused" picture={Picture(Dragon(), "angle", [])}>
      "The E of ANGLE would land on the A, so the whole word is refused. Nothing may land on the tail."
    </Example>
  </div>
}

view Example(title: Str, picture: Picture, children: view()) {
  <figure>
    <div class="night"><Drawing picture={picture} least_span={2}/></div>
    <figcaption><h3>{title}</h3>children()</figcaption>
  </figure>
}

view Tips() {
  <ul>
    <li>
      "Vowels and consonants in turn, as in BANANA, run diagonally. Two of a kind change course."
    </li>
    <li>
      "Sketch a path with any letters, such as ABBAB, to see real words that fold the same way."
    </li>
    <li>
      "Choose a word under an unsolved dragon to swap it for one that folds the same way, as LEMON "
      "does for PAPER. The path stays as it is, so letters that meet at a scale must still match."
    </li>
    <li>"The list has {all_words().size.with_commas()} words. Enter or a space plays one."</li>
  </ul>
}

view BestAndHelp() {
  <h3>"Best and help"</h3>
  <ul>
    <li>
      "Each puzzle keeps your Best dragon. Fewer words is better, then unhelped, then more scales. "
      "On a tie, the earlier one stays."
    </li>
    <li>
      "A word that Hint offers or Solution shows is given on that puzzle for good. A result is "
      "helped if it holds a word that was given before its last pearl. Suggestions are free, and "
      "later help never spoils a result."
    </li>
    <li>"Bring back best puts that dragon on the board again, and the Album shows them all."</li>
  </ul>
}
