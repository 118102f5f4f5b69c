// The box where a played word is swapped for another.
import widgets/dialog
import ./advice { why_not_swapped }
import ./dragon { SwapRefusal }
import ./entry { Tiles }
import ./game
import ./typing { as_draft }

pub view SwapBox(index: Size, chosen: Str, on.close) {
  var draft = ""
  var refusal: SwapRefusal? = none
  live title = "Swap {chosen.upper_ascii()} for"

  fn type_in(text: Str) {
    @draft = as_draft(text)
    @refusal = none
  }

  fn enter() {
    if @draft.is_empty() { return }
    @refusal = game.swap(index, @draft)
    if @refusal is none { on.close() } else { Window.focus("swap") }
  }

  <dialog.Dialog class="swap" aria-label="Swap a word" on.close={on.close()}>
    <form on.submit={enter()}>
      <label for="swap">{@title}</label>
      <input
        id="swap"
        aria-describedby="swap-reason"
        aria-invalid={@refusal is not none}
        autocomplete="off"
        autocapitalize="none"
        spellcheck="false"
        enterkeyhint="go"
        autofocus
        value={@draft}
        on.input={type_in(value)}
      />
      if @refusal is some(:collides(mismatch)) {
        start = game.dragon.start_of(index)
        <Tiles word={@draft} folds={game.dragon.strip.folds[start..start + mismatch.at]}/>
      }
      <p id="swap-reason" role="status">
        if @refusal is some(refusal) { {why_not_swapped(chosen, @draft, refusal)} }
      </p>
      <footer>
        <button type="button" on.click={on.close()}>"Cancel"</button>
        <button class="primary">"Swap"</button>
      </footer>
    </form>
  </dialog.Dialog>
}
