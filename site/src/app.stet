import widgets/dialog
import ./board { Board }
import ./entry { Entry }
import ./game
import ./score { Result, Score, Story }

view Page() {
  <div class="game" on.keydown={steer_to_field(event)}>
    <header>
      <h1>"The Paper Dragon"</h1>
    </header>
    <main>
      <div class="night">
        <Board picture={game.picture}/>
      </div>
      <div class="desk">
        <Score/>
        if game.is_solved { <Result/> } else { <Entry/> }
        <Story/>
      </div>
    </main>
    <dialog.ConfirmDialog/>
  </div>
}

// A letter goes into the word, wherever the focus was.
fn steer_to_field(event: KeyEvent) {
  if event.in_text_field or event.ctrl or event.meta or event.alt { return }
  if event.key.size == 1 and event.key[0] is 'a'..='z' | 'A'..='Z' { Window.focus("word") }
}
