import icons { Icon }
import site
import ./place
import ./views/question { Question }

const config = site.Config { base: "./" }

view Page() {
  <div class="desk">
    <header class="masthead">
      <a class="wordmark" href="?"><Icon name={icons.folder_tree}/>"Why Is This Filed Here"</a>
    </header>
    <main class="stage">
      if place.membership is some(asked) { <Question asked={asked}/> }
    </main>
  </div>
}
