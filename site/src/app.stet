import browser
import widgets/dialog
import widgets/shortcuts
import widgets/toasts
import widgets/tooltips
import ./moving
import ./sheet
import ./views/board { Board }
import ./views/checks { Checks }
import ./views/details { Details }
import ./views/overview { Overview }
import ./views/savings { Savings }
import ./views/toolbar { Toolbar }

type Command = undo | redo | dismiss

const commands: List<shortcuts.Command<Command>> = [
  shortcuts.Command { id: Command.undo, label: "Undo", keys: "mod+z" },
  shortcuts.Command { id: Command.redo, label: "Redo", keys: "mod+shift+z" },
  shortcuts.Command { id: Command.dismiss, label: "Dismiss the preview", keys: "escape" },
]

var listener = shortcuts.Listener()

fn run(command: Command) {
  match command {
    :undo => sheet.step_back()
    :redo => sheet.step_forward()
    :dismiss => moving.dismiss()
  }
}

// A browser doesn't leave a field at a reload, or when a tab closes.
fn save_typing_on_leaving() { window.on_pagehide(_ => sheet.save_typing()) }

view Page() {
  <main
    style.--axes={sheet.job.axes.size}
    on.mount={save_typing_on_leaving()}
    on.keydown={if @listener.press(event, commands) is some(command) { run(command) }}
  >
    <Toolbar/>
    if sheet.is_saved_job_unreadable {
      <p class="alert warning">
        "The job kept in this browser couldn't be read, so this is an example."
      </p>
    }
    <Overview/>
    <div class="workspace">
      <Board/>
      <aside class="panel"><Checks/><Savings/></aside>
    </div>
    <Details/>
    <dialog.ConfirmDialog/>
    <toasts.ToastList/>
    <tooltips.Tooltips/>
  </main>
}
