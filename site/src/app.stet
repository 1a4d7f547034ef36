import widgets/tooltips
import ./views/overview { Overview }

view Page() {
  <main>
    <h1>"Lathe Channel Timing Table"</h1>
    <Overview/>
    <tooltips.Tooltips/>
  </main>
}
