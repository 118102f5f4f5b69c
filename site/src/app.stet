import ./board { Board }
import ./game

view Page() {
  var draft = ""

  <div class="game">
    <header>
      <h1>"The Paper Dragon"</h1>
    </header>
    <main>
      <div class="night">
        <Board strip={game.dragon.strip} pearls={game.puzzle.pearls} description="The dragon"/>
      </div>
      <div class="desk">
        <form on.submit={if game.play(@draft) { @draft = "" }}>
          <input aria-label="Your word" value={edit @draft}/>
        </form>
      </div>
    </main>
  </div>
}
