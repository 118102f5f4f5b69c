import widgets/dialog
import widgets/tabs
import widgets/toasts
import ./album { AlbumButton }
import ./board { Board, Paints }
import ./chooser { Kinds, SheetTitle }
import ./clouds { Clouds }
import ./entry { Entry }
import ./finder { Finder }
import ./game
import ./how_to_play { HowToPlayButton }
import ./navigation
import ./picture { Picture }
import ./saves
import ./score { Result, Score }
import ./story { Story }
import ./typing { plain_letter }

// Every handler saves through `saves.save`. It's only tested that this goes on to the functions in
// progress.stet and notebook.stet, whose claims protect the other sheets and the best results.
claim never uses Storage.set except [saves.save]

// No save goes over another tab's games without reading them first.
claim before saves.save(_, _) { saves.catch_up called }

live picture = Picture {
  ..Picture(game.dragon, finder.previewed else game.draft, game.pearls),
  route: game.shown_route?.strip.corners() else [],
  is_finished: game.is_solved,
}

view Page() {
  <div class="game" on.keydown={steer_to_field(event)}>
    <header>
      <h1>"The Paper Dragon"</h1>
      <Kinds/>
      <div class="corner"><AlbumButton/><HowToPlayButton/></div>
    </header>
    <main>
      <tabs.Panel id="kinds" class="table">
        <div class="night">
          <Clouds/>
          <Board key={navigation.sheet.key()} picture={@picture}/>
        </div>
        <Desk/>
      </tabs.Panel>
    </main>
    <Paints/>
    <dialog.ConfirmDialog/>
    <toasts.ToastList/>
  </div>
}

view Desk() {
  <div class="desk">
    <SheetTitle/>
    <Score/>
    if game.is_solved and game.puzzle is some(puzzle) {
      <Result puzzle={puzzle}/>
    } else {
      <Entry/>
    }
    <Story/>
    if not game.is_solved { <Finder/> }
  </div>
}

// A letter goes into the word, wherever the focus was.
fn steer_to_field(event: KeyEvent) {
  if event.in_text_field or event.ctrl or event.meta or event.alt { return }
  if event.key.chars.list() is [char] and plain_letter(char) is not none { Window.focus("word") }
}
