import widgets/tooltips
import ./views/board { Board }
import ./views/overview { Overview }

view Page() {
  <main>
    <h1>"Lathe Channel Timing Table"</h1>
    <Overview/>
    <Board/>
    <tooltips.Tooltips/>
  </main>
}
