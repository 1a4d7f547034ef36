// A dialog for what doesn't fit in an operation's row.
import text_search
import widgets/combobox
import widgets/dialog
import ../rules/cutting_speed { rpm_for }
import ../rules/operation { Operation }
import ../rules/prerequisites { with_dependents }
import ../sheet
import ../words { named, seconds }

var open_id: Int? = none

pub fn open_details(id: Int) { @open_id = id }

// Another tab may delete the operation, and later give its id to a new one.
task close_if_deleted {
  restart on sheet.job

  if @open_id is some(id) and sheet.job.operation(id) is none { @open_id = none }
}

pub view Details() {
  id = @open_id else return
  operation = sheet.job.operation(id) else return

  <dialog.Dialog aria-label="Details of {operation.title()}" on.close={@open_id = none}>
    <div class="stack">
      <hgroup>
        <h3>{named(sheet.job, id)}</h3>
        <p class="breakdown">
          "{seconds(operation.cutting_time())} s cutting + {operation.extra else 0} s extra"
        </p>
      </hgroup>
      <Prerequisites id={id} operation={operation}/>
      <label>
        <input
          type="checkbox"
          checked={operation.is_pinned}
          on.change={sheet.change_operation(id, it => it.is_pinned = checked)}
        />
        "Never suggest moving this"
      </label>
      <SpeedCalculator id={id}/>
      <div class="row"><button class="primary end" on.click={@open_id = none}>"Done"</button></div>
    </div>
  </dialog.Dialog>
}

fn option_for(id: Int) -> combobox.Option {
  combobox.Option { value: "{id}", label: named(sheet.job, id) }
}

view Prerequisites(id: Int, operation: Operation) {
  var search = ""
  live ruled_out = with_dependents(sheet.job, id)
  live candidates =
    sheet.job.steps().filter(step => step.action is :run(_) and not @ruled_out.has(step.id))

  <div class="field">
    <label for="prerequisites">"Must come after"</label>
    <combobox.MultiSelect
      id="prerequisites"
      chosen={operation.after.map(earlier => option_for(earlier))}
      options={@candidates
        .map(step => option_for(step.id))
        .filter(it => text_search.contains(it.label, @search))}
      no_options="No such operation can come before this one."
      on.search={@search = value}
      on.change={sheet.change_operation(
        id,
        it => it.after = value.filter_map(option => option.value.to_int()),
      )}
    />
    <small class="muted">
      "Suggested moves respect these, and the checks tell you if your marks don't."
    </small>
  </div>
}

view SpeedCalculator(id: Int) {
  var surface_speed: F64? = none
  var diameter: F64? = none
  live rpm = rpm_for(@surface_speed else 0.0, @diameter else 0.0, sheet.job.unit)
  live is_in_use = @rpm == sheet.job.operation(id)?.rpm

  <form
    class="calculator"
    on.submit={if @rpm is some(rpm) { sheet.change_operation(id, it => it.rpm = rpm) }}
  >
    <label>
      "Cutting speed, {sheet.job.unit.surface_label}"
      <input inputmode="decimal" value={edit @surface_speed}/>
    </label>
    <label>
      "Diameter, {sheet.job.unit.label}" <input inputmode="decimal" value={edit @diameter}/>
    </label>
    <button disabled={@rpm is none}>
      match @rpm {
        some(rpm) if @is_in_use => "Set to {rpm.with_commas()} rpm"
        some(rpm) => "Use {rpm.with_commas()} rpm"
        none => "Work out rpm"
      }
    </button>
  </form>
}
