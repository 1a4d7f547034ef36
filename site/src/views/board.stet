// The programs, side by side, with their wait marks lined up.
import icons { Icon }
import extra/sortable
import ../moving
import ../rules/editing
import ../rules/job { Place, Program, Reach, max_programs }
import ../sheet
import ../steps { add_mark, add_operation }
import ../words { channel, seconds }
import ./axis_list { AxisList }
import ./row_sizes { height_in_rems }
import ./rows { MarkRow, OperationRow }

pub view Board() {
  <div>
    <div class="above"><AxisList/><ColumnLinks/></div>
    <Columns/>
  </div>
}

// Four columns only fit beside the checks in a wide window.
view ColumnLinks() {
  if sheet.job.programs.size < max_programs { return }

  <div class="column-links" role="group" aria-label="Programs">
    "{max_programs} programs"
    for p in 0..max_programs {
      <button class="small" aria-label="Go to {channel(p)}" on.click={go_to_column(p)}>
        {channel(p)}
        if p == max_programs - 1 { <Icon name={icons.arrow_right}/> }
      </button>
    }
  </div>
}

fn go_to_column(program: Int) {
  Window.focus("heading-{program}")
  Window.scroll_into_view("heading-{program}")
}

view Columns() {
  <div class="board">
    for p, program in sheet.job.programs key p {
      end = Place { program: p, index: program.steps.size }
      <section class="column panel" aria-label="Program {channel(p)}" tabindex="-1">
        <Heading index={p} program={program}/>
        <sortable.Column
          board={moving.board}
          index={p}
          label="Steps of {channel(p)}"
          by_handle_only={true}
          class="steps"
        >
          view row(step) {
            <div id="row-{step.id}" class="step" style.height="{height_in_rems(step.id)}rem">
              match step.action {
                :run(operation) => <OperationRow id={step.id} operation={operation}/>
                :wait(mark) => <MarkRow id={step.id} mark={mark}/>
              }
            </div>
          }
        </sortable.Column>
        if program.steps.is_empty() { <p class="hint">"Add an operation, or drag one here."</p> }
        <footer>
          <button
            class="ghost small"
            aria-label="Add an operation to {channel(p)}"
            on.click={add_operation(end)}
          >
            <Icon name={icons.plus}/>"Operation"
          </button>
          <button
            class="ghost small"
            aria-label="Add a wait mark to {channel(p)}"
            on.click={add_mark(end)}
          >
            <Icon name={icons.diamond_plus}/>"Wait mark"
          </button>
        </footer>
      </section>
    }
  </div>
}

view Heading(index: Int, program: Program) {
  busy = program.busy_time()

  <header id="heading-{index}" tabindex="-1">
    <div class="title">
      <b>{channel(index)}</b>
      <input
        class="quiet"
        aria-label="Name of {channel(index)}"
        placeholder="Program name"
        value={program.name}
        on.change={sheet.change(job => job.programs[index].name = value.trim())}
      />
      <select
        class="quiet"
        aria-label="Reach of {channel(index)}"
        data-tip="Only work on these spindles is suggested for this program"
        value={program.reach}
        on.change={sheet.change(job => job.programs[index].reach = value)}
      >
        for reach in Reach.all { <option value={reach.name}>{reach.label}</option> }
      </select>
      <button
        class="ghost tiny"
        aria-label="Delete {channel(index)}"
        disabled={sheet.job.programs.size == 1}
        on.click={sheet.change(job => editing.remove_program(edit job, index))}
      >
        <Icon name={icons.trash_2}/>
      </button>
    </div>
    <p class="load">
      "{seconds(busy)} s busy"
      if sheet.plan.cycle() is some(cycle) and cycle >= busy { " · {seconds(cycle - busy)} s idle" }
    </p>
    <div class="numbers captions" aria-hidden="true">
      <span>"Length" <small>{sheet.job.unit.label}</small></span>
      <span>"Feed" <small>"{sheet.job.unit.label}/rev"</small></span>
      <span>"Speed" <small>"rpm"</small></span>
      <span>"Extra" <small>"s"</small></span>
      <span>"Spindle"</span>
    </div>
  </header>
}
