import ./plates
import ./play { Play }

view Layout(children: view()) {
  <header class="masthead">
    <a class="wordmark" href="/">
      <svg viewBox="-10 -10 20 20" aria-hidden="true">
        <path d="M0 0L9.4-3.4A10 10 0 1 0 7.7 6.4Z"/>
      </svg>
      "The Shape That Isn’t There"
    </a>
  </header>
  children()
}

view Page() at "/" in Layout { <Play plate={plates.all[0]}/> }
