// A game of putting stained glass back in order, which maps the shades that the player confuses.
import ./views/sorting { Sorting }
import ./views/verdict { Verdict }
import ./workshop

view Page() {
  <div class="page dark">
    <header class="masthead"><h1>"The Panes Lost Their Numbers"</h1></header>
    <main>
      if workshop.is_lit { <Verdict/> } else { <Sorting/> }
    </main>
  </div>
}
