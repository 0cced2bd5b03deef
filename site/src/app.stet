import icons { Icon }
import locale
import router
import widgets/toasts
import ./challenge
import ./gallery { Gallery }
import ./help { Help }
import ./maker { Maker }
import ./play { Play }
import ./progress

type Screen = play | plates | maker

view Layout(children: view()) {
  var shows_help = false

  // The focus would go back to the Help button, where the arrows and Enter don't reach the board.
  fn close_help() {
    @shows_help = false
    Window.focus_match("#board", 0)  // Some screens have none.
  }

  <header class="masthead">
    <a class="wordmark" href="/">
      <svg viewBox="-10 -10 20 20" aria-hidden="true">
        <path d="M0 0L9.4-3.4A10 10 0 1 0 7.7 6.4Z"/>
      </svg>
      "The Shape That Isn’t There"
    </a>
    <nav>
      <a class="button ghost" href="/?show=plates">
        <Icon name={icons.layout_grid}/><span>"Plates"</span>
      </a>
      <a class="button ghost" href="/?plate=today">
        <Icon name={icons.calendar}/><span>"Daily"</span>
      </a>
      <a class="button ghost" href="/?plate={progress.next_wild_plate()}">
        <Icon name={icons.infinity}/><span>"Endless"</span>
      </a>
      <a class="button ghost" href="/?show=maker">
        <Icon name={icons.pen_tool}/><span>"Make"</span>
      </a>
      <button class="ghost" on.click={@shows_help = true}>
        <Icon name={icons.circle_question_mark}/><span>"Help"</span>
      </button>
    </nav>
  </header>
  children()
  if @shows_help { <Help on.close={close_help()}/> }
  <toasts.ToastList/>
}

// Every address is a query on the one path, so any host of plain files can serve the page.
view Page(show: Screen = :play, plate: Text? = none) at "/" in Layout {
  var today = todays_id()

  // The front page holds its plate here, so that it doesn't move on at the moment when that's won.
  var held: Text? = none

  live named = if plate == "today" { @today } else { plate }
  live id = @named else @held else progress.next_plate()

  // The date takes the place of "today" in the address, which then names this plate for good.
  task name_the_day {
    run while show == :play and plate == "today"

    @today = todays_id()
    if @today is some(date) { router.replace("/?plate={date}") }
  }

  // Once the front page's plate is won, "/" would open another, so the address has to name it.
  task name_the_won_plate {
    restart on show, plate

    @held = if show == :play and plate is none { progress.next_plate() } else { none }
    unsolved = @held else return
    await until progress.best(unsolved) is not none
    router.replace("/?plate={unsolved}")
  }

  match show {
    :play => <Visit key={@id} plate={@id}/>
    :plates => <Gallery/>
    :maker => <Maker/>
  }
}

view Elsewhere() at else in Layout { <Missing/> }

view Visit(plate: Text) {
  live found = challenge.find(plate)

  if @found is some(found) { <Play challenge={found}/> } else { <Missing/> }
}

fn todays_id() -> Text? { locale.local_date(Clock.now()).map(date => "{date}") }

view Missing() {
  <main class="flow narrow">
    <title>"No such plate"</title>
    <h1>"This plate isn’t there either"</h1>
    <p class="lesson">
      "The link may have been cut short. " <a href="/?plate=1">"Start from the first plate."</a>
    </p>
  </main>
}
