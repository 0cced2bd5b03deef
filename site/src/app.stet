import site
import ./challenge
import ./play { Play }

// Every address is a query on the one path, so the site needs no server and works in any folder.
const config = site.Config { base: "./" }

view Layout(children: view()) {
  <header class="masthead">
    <a class="wordmark" href="/">
      <svg viewBox="-10 -10 20 20" aria-hidden="true">
        <path d="M0 0L9.4-3.4A10 10 0 1 0 7.7 6.4Z"/>
      </svg>
      "The Shape That Isn’t There"
    </a>
  </header>
  children()
}

view Page(plate: Text = "1") at "/" in Layout {
  live found = challenge.find(plate)

  if @found is some(found) { <Play key={found.id} challenge={found}/> } else { <Missing/> }
}

view Missing() {
  <main class="flow narrow">
    <title>"No such plate"</title>
    <h1>"This plate isn’t there either"</h1>
    <p class="lesson">
      "The link may have been cut short. " <a href="?plate=1">"Start from the first plate."</a>
    </p>
  </main>
}
