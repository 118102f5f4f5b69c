// The album of every puzzle that's been begun or solved.
import icons { Icon }
import extra/data_table/pagination { Pagination }
import widgets/dialog
import ./miniature { Miniature }
import ./navigation
import ./saves
import ./sheet { Sheet }
import ./shelves { Keepsake, Shelf, shelves }

// Each entry's puzzle has to be set to draw its pearls, so this is what keeps the album quick.
const page_size = 8

pub view AlbumButton() {
  var is_open = false

  <button class="ghost" aria-label="Album" on.click={@is_open = true}>
    <Icon name={icons.book_open}/><span class="wide-only">"Album"</span>
  </button>
  if @is_open { <Album on.close={@is_open = false}/> }
}

view Album(on.close) {
  live all = shelves(saves.notebook)

  fn choose(sheet: Sheet) {
    navigation.open(sheet)
    on.close()
  }

  <dialog.Dialog class="album" aria-label="Your album" on.close={on.close()}>
    <header>
      <h2 tabindex="-1" autofocus>"Your album"</h2>
      <button class="ghost icon" aria-label="Close" on.click={on.close()}>
        <Icon name={icons.x}/>
      </button>
    </header>
    if @all.all(shelf => shelf.sheets.is_empty()) {
      <p class="empty">
        "Your album is empty. Play a word on any Hatchling, Drake, Elder or Daily puzzle to add it, "
        "and solve it to keep your best dragon here."
      </p>
    } else {
      for shelf in @all { <AlbumShelf shelf={shelf} on.choose={choose(value)}/> }
    }
  </dialog.Dialog>
}

view AlbumShelf(shelf: Shelf, on.choose: Sheet) {
  var wanted_page = 1

  // Another tab can shorten the shelf while it's open.
  live page_count = max(shelf.sheets.size.ceil_div(page_size), 1)
  live page = @wanted_page.clamp(1, @page_count)
  live shown =
    shelf.sheets[(@page - 1) * page_size..min(@page * page_size, shelf.sheets.size)].list()

  <section aria-label={shelf.title}>
    <hgroup>
      <h3>{shelf.title}</h3>
      <p>"{shelf.solved.with_commas()} solved, {shelf.under_par.with_commas()} under par"</p>
    </hgroup>
    if @page_count > 1 {
      <Pagination
        page={@page}
        page_count={@page_count}
        label="{shelf.title} pages"
        on.change={@wanted_page = value}
      />
    }
    <ul>
      for sheet in @shown key sheet.key() {
        <li><KeepsakeButton sheet={sheet} on.choose={on.choose(sheet)}/></li>
      }
    </ul>
  </section>
}

view KeepsakeButton(sheet: Sheet, on.choose) {
  live puzzle = sheet.puzzle()
  live progress = saves.notebook.progress(sheet)
  live keepsake = @puzzle.map(it => Keepsake(it, @progress))

  shown = @keepsake else return

  <button class="plain keepsake" on.click={on.choose()}>
    <Miniature strip={shown.strip} pearls={shown.pearls}/>
    <b>{sheet.title()}</b>
    <small>{shown.caption}</small>
  </button>
}
