// The rows of a column: an operation's fields, or a wait mark.
import icons { Icon }
import widgets/menus
import ../moving
import ../rules/axes
import ../rules/chain { cycle_chain, slack }
import ../rules/editing
import ../rules/job { Mark }
import ../rules/operation { AxisUse, Distance, Drive, FineDecimal, Operation }
import ../sheet
import ../steps { add_mark, add_operation, delete_steps }
import ../words { channel, channels, listed, named, seconds }
import ./details { open_details }
import ./row_sizes

live chain_ids = cycle_chain(sheet.plan).map(place => sheet.plan.job.step(place).id)
live slacks = slack(sheet.plan)

pub view OperationRow(id: Int, operation: Operation) {
  live title = operation.title()

  fn change(make_change: fn(edit Operation)) { sheet.change_operation(id, make_change) }

  <div
    class="operation"
    class.off={operation.is_off}
    class.critical={@chain_ids.has(id)}
    class.faulty={sheet.problems.any(finding => finding.faults_operation(id))}
  >
    <div class="line">
      <input
        id="step-{id}"
        class="quiet name"
        aria-label="Name of {@title}"
        placeholder="Operation name"
        value={operation.name}
        on.change={change(it => it.name = value.trim())}
      />
      <input
        class="quiet tool"
        aria-label="Tool for {@title}"
        placeholder="Tool"
        value={operation.tool}
        on.change={change(it => it.tool = value.trim())}
      />
      <PrerequisitesButton id={id} operation={operation}/>
      <b
        class="time"
        tabindex="0"
        data-tip={@slacks.get(id).map(room => "{seconds(room)} s of slack")}
      >
        if operation.is_off {
          "Off"
        } else if operation.is_untimed() {
          "?"
        } else {
          "{seconds(operation.duration())} s"
        }
      </b>
      <StepMenu id={id} title={@title}>
        <menus.MenuItem on.click={open_details(id)}>
          "Prerequisites and cutting speed…"
        </menus.MenuItem>
        if not operation.is_off { <MoveItems id={id}/> }
        <menus.MenuItem
          on.click={sheet.change(job => editing.switch(edit job, id, not operation.is_off))}
        >
          if operation.is_off { "Switch on" } else { "Switch off" }
        </menus.MenuItem>
        <menus.MenuItem on.click={delete_steps(step => step.id == id)}>"Delete"</menus.MenuItem>
      </StepMenu>
    </div>
    <div class="numbers">
      <DistanceField
        label="Length of {@title}"
        distance={operation.length}
        on.set={change(it => it.length = value)}
      />
      <DistanceField
        label="Feed of {@title}"
        distance={operation.feed}
        on.set={change(it => it.feed = value)}
      />
      <input
        class="quiet"
        inputmode="numeric"
        placeholder="–"
        aria-label="Speed of {@title}"
        value={operation.rpm}
        on.change={change(it => it.rpm = value)}
      />
      <input
        class="quiet"
        inputmode="decimal"
        placeholder="–"
        aria-label="Extra time of {@title}"
        value={operation.extra}
        on.change={change(it => it.extra = value)}
      />
      <select
        class="quiet"
        aria-label="Spindle for {@title}"
        value={operation.drive}
        on.change={change(it => it.drive = value)}
      >
        for drive in Drive.all { <option value={drive.name}>{drive.label}</option> }
      </select>
    </div>
    if not sheet.job.axes.is_empty() { <AxisUses id={id} operation={operation}/> }
  </div>
}

view AxisUses(id: Int, operation: Operation) {
  <div
    class="uses"
    style.grid-template-columns="repeat({min(row_sizes.axes_a_line, sheet.job.axes.size)}, minmax(0, 1fr))"
  >
    for axis in sheet.job.axes {
      use = operation.use_of(axis.id)
      <select
        class="quiet"
        class.unused={use is none}
        aria-label="Use of {axis.name} by {operation.title()}"
        value={use}
        on.change={sheet.change(job => axes.set_use(edit job, id, axis.id, value))}
      >
        <option value="">"No {axis.name}"</option>
        for choice in AxisUse.all {
          <option value={choice.name}>"{choice.label} {axis.name}"</option>
        }
      </select>
    }
  </div>
}

view PrerequisitesButton(id: Int, operation: Operation) {
  names = operation.after.map(earlier => named(sheet.job, earlier))

  <button
    class="ghost tiny links"
    class.unlinked={names.is_empty()}
    aria-label="Prerequisites of {operation.title()}"
    data-tip={if names.is_empty() { "Add a prerequisite" } else { "After {listed(names)}" }}
    on.click={open_details(id)}
  >
    <Icon name={icons.link_2}/>
    if not names.is_empty() { "{names.size}" }
  </button>
}

view MoveItems(id: Int) {
  from = sheet.job.place_of(id) else return

  for program in 0..sheet.job.programs.size {
    if program == from.program { continue }
    <menus.MenuItem on.click={moving.show_best(from, program)}>
      "Preview a move to {channel(program)}"
    </menus.MenuItem>
  }
}

// A distance is typed as a float, which is shown without five decimals' worth of zeros.
type TypedDistance = F64 where 0.0 <= it <= 10_000.0, "Enter a number from 0 to 10,000."

fn as_distance(typed: TypedDistance?) -> Distance? {
  Distance.of(try FineDecimal.read((try typed).to_fixed(5)))
}

fn as_typed(distance: Distance?) -> TypedDistance? {
  TypedDistance.of(try "{try distance}".to_float())
}

view DistanceField(label: Str, distance: Distance?, on.set: Distance?) {
  <input
    class="quiet"
    inputmode="decimal"
    placeholder="–"
    aria-label={label}
    value={as_typed(distance)}
    on.change={on.set(as_distance(value))}
  />
}

pub view MarkRow(id: Int, mark: Mark) {
  place = sheet.job.place_of(id) else return
  title = "M{mark} in {channel(place.program)}"
  others = sheet.job.partners(mark).filter(program => program != place.program)

  <div
    class="wait"
    class.faulty={others.is_empty() or sheet.plan.is_stuck_at(place)}
    class.idle={sheet.plan.span(place)?.length() != 0}
  >
    <div class="line">
      <label>
        "M"
        <input
          id="step-{id}"
          class="quiet"
          inputmode="numeric"
          aria-label="Number of {title}"
          value={mark}
          on.change={sheet.change(job => editing.renumber_mark(edit job, id, value))}
        />
      </label>
      <span class="partners">
        if others.is_empty() { "no partner" } else { "with {channels(others)}" }
      </span>
      <b class="pause">
        match sheet.plan.span(place) {
          some(span) => if span.length() > 0 { "waits {seconds(span.length())} s" }
          none => "never passed"
        }
      </b>
      <StepMenu id={id} title={title}>
        <menus.MenuItem on.click={delete_steps(step => step.id == id)}>"Delete"</menus.MenuItem>
        <menus.MenuItem on.click={delete_steps(step => step.mark() == mark)}>
          "Delete M{mark} everywhere"
        </menus.MenuItem>
      </StepMenu>
    </div>
  </div>
}

view StepMenu(id: Int, title: Str, children: view()) {
  place = sheet.job.place_of(id) else return

  <menus.Menu class="ghost tiny" aria-label="More for {title}">
    view label() { <Icon name={icons.ellipsis_vertical}/> }
    <menus.MenuItem on.click={add_operation(place)}>"Insert an operation above"</menus.MenuItem>
    <menus.MenuItem on.click={add_mark(place)}>"Insert a wait mark above"</menus.MenuItem>
    <hr/>
    children()
  </menus.Menu>
}
