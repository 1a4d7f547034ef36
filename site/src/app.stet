import widgets/toasts
import widgets/tooltips
import ./views/board { Board }
import ./views/checks { Checks }
import ./views/details { Details }
import ./views/overview { Overview }
import ./views/savings { Savings }

view Page() {
  <main>
    <h1>"Lathe Channel Timing Table"</h1>
    <Overview/>
    <div class="workspace">
      <Board/>
      <aside class="panel"><Checks/><Savings/></aside>
    </div>
    <Details/>
    <toasts.ToastList/>
    <tooltips.Tooltips/>
  </main>
}
