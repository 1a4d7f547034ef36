import widgets/tooltips
import ./views/board { Board }
import ./views/checks { Checks }
import ./views/overview { Overview }

view Page() {
  <main>
    <h1>"Lathe Channel Timing Table"</h1>
    <Overview/>
    <div class="workspace">
      <Board/>
      <aside class="panel"><Checks/></aside>
    </div>
    <tooltips.Tooltips/>
  </main>
}
