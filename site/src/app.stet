// A game of putting stained glass back in order, which maps the shades that the player confuses.
import ./views/sorting { Sorting }

view Page() {
  <div class="page dark">
    <header class="masthead"><h1>"The Panes Lost Their Numbers"</h1></header>
    <main><Sorting/></main>
  </div>
}
