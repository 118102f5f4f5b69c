// The controls that choose a sheet.
import browser
import icons { Icon }
import widgets/tabs
import ./game
import ./navigation
import ./saves
import ./setter { Level }
import ./sheet { Sheet }

type Kind = level(Level) | daily | doodle

const kinds: List<Kind> = [:level(:hatchling), :level(:drake), :level(:elder), :daily, :doodle]

fn kind_of(sheet: Sheet) -> Kind {
  match sheet {
    :numbered(level, _) => :level(level)
    :daily(_) => :daily
    :doodle => :doodle
  }
}

fn choose(kind: Kind) {
  navigation.open(match kind {
    :level(level) => saves.notebook.first_without_best(level)
    :daily => :daily(navigation.today() else return)
    :doodle => :doodle
  })
}

// Daily is selected on any day's puzzle, and Tabs sends no `select` for the selected tab. It stops
// the click from bubbling too, so this has to capture it. Enter and the space bar also click.
fn choose_daily_again(clicked: Element?) {
  is_selected_tab = clicked?.get_attribute("aria-selected") == "true"
  if is_selected_tab and navigation.sheet is :daily(_) { choose(:daily) }
}

pub view Kinds() {
  <tabs.Tabs
    id="kinds"
    aria-label="Puzzles"
    items={kinds}
    selected={kind_of(navigation.sheet)}
    on.select={choose(value)}
    on.mount={element.on_click(click => choose_daily_again(click.target_element), capture: true)}
  >
    view label(kind) {
      match kind {
        :level(level) => "{level.title}"
        :daily => "Daily"
        :doodle => "Doodle"
      }
    }
  </tabs.Tabs>
}

pub view SheetTitle() {
  <div class="sheet-title">
    <Step to={navigation.previous} label="Previous sheet">
      <Icon name={icons.chevron_left}/>
    </Step>
    <h2>
      {navigation.sheet.title()}
      if game.best is some(best) { " " <small>"Best: {best.in_words()}"</small> }
    </h2>
    <Step to={navigation.next} label="Next sheet"><Icon name={icons.chevron_right}/></Step>
  </div>
}

view Step(to: Sheet?, label: Str, children: view()) {
  <button
    class="ghost icon"
    aria-label={label}
    disabled={to is none}
    on.click={navigation.open(to else return)}
  >
    children()
  </button>
}
