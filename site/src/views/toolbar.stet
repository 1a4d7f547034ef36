// The job's name, and the commands that apply to all of it.
import browser
import icons { Icon }
import json
import uploads
import widgets/dialog
import widgets/menus
import widgets/toasts
import ../rules/examples
import ../rules/job { Job, Program, max_programs }
import ../rules/job_file { read_job }
import ../sheet

const example_jobs: List<(Text, Job)> = [
  ("Three programs, with time to save", examples.valve_stem()),
  ("A spindle clash", examples.spindle_clash()),
  ("A deadlock", examples.crossed_waits()),
]

// This is the job as it was last opened from a file or saved to one.
var filed: Job? = none

live has_unfiled_work = @filed != sheet.job
  and sheet.job != examples.blank(sheet.job.unit)
  and not example_jobs.any(example => example.1 == sheet.job)

action replace_job(next: Job) {
  queue if running

  if @has_unfiled_work {
    detail = "It has changes that aren't saved to a file. Undo can bring it back until you reload."
    if not await dialog.confirm("Replace this job?", detail: detail, accept: "Replace") { return }
  }

  sheet.change(job => job = next)
}

action open_file(file: File) {
  queue if running

  job = read_job(await Files.read_text(file) else "")
    else return toasts.show("That file isn't a job that was saved from this page.", kind: :error)

  replace_job(job)
  @filed = job
}

fn save_file() {
  name = if sheet.job.name.is_blank() { "Job" } else { sheet.job.name }
  Files.download(File([json.encode(sheet.job)], "{name}.json"))
  @filed = sheet.job
}

pub view Toolbar() {
  <header>
    <h1><img src="/icon.svg" alt=""/>"Lathe Channel Timing Table"</h1>
    <input
      class="quiet"
      aria-label="Job name"
      placeholder="Name this job"
      value={sheet.job.name}
      on.change={sheet.change(job => job.name = value.trim())}
    />
    <div class="commands">
      <button
        class="ghost icon"
        aria-label="Undo"
        data-tip="Undo"
        disabled={not sheet.history.can_undo()}
        on.click={sheet.step_back()}
      >
        <Icon name={icons.undo_2}/>
      </button>
      <button
        class="ghost icon"
        aria-label="Redo"
        data-tip="Redo"
        disabled={not sheet.history.can_redo()}
        on.click={sheet.step_forward()}
      >
        <Icon name={icons.redo_2}/>
      </button>
      <button
        class="ghost"
        disabled={sheet.job.programs.size >= max_programs}
        on.click={sheet.change(job => job.programs.push(Program {}))}
      >
        <Icon name={icons.columns_3}/>"Add program"
      </button>
      <NewMenu/>
      <uploads.FileButton
        class="ghost"
        accept=".json"
        multiple={false}
        on.files={for file in value { open_file(file) }}
      >
        <Icon name={icons.folder_open}/>"Open"
      </uploads.FileButton>
      <button class="ghost" on.click={save_file()}><Icon name={icons.download}/>"Save"</button>
    </div>
  </header>
}

view NewMenu() {
  <menus.Menu class="ghost">
    view label() { <Icon name={icons.file_plus}/>"New" }
    <menus.MenuItem on.click={replace_job(examples.blank(:millimeter))}>
      "Blank job in millimeters"
    </menus.MenuItem>
    <menus.MenuItem on.click={replace_job(examples.blank(:inch))}>
      "Blank job in inches"
    </menus.MenuItem>
    <hr/>
    for (title, job) in example_jobs key title {
      <menus.MenuItem on.click={replace_job(job)}>"Example: {title}"</menus.MenuItem>
    }
  </menus.Menu>
}
