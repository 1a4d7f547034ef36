// The axes that the programs share, to add, rename and delete.
import icons { Icon }
import widgets/toasts
import ../rules/axes { Refusal, max_axes }
import ../rules/job { Axis }
import ../sheet

fn refuse(refusal: Refusal) {
  reason = match refusal {
    :blank => "An axis needs a name."
    :taken => "Another axis has that name."
    :too_many => "A job has up to {max_axes} axes."
  }

  toasts.show(reason, kind: :warning)
}

pub view AxisList() {
  var name = ""
  live is_full = sheet.job.axes.size >= max_axes

  fn add() {
    typed = copy @name
    sheet.change(job => axes.add(edit job, typed)) catch refusal { return refuse(refusal) }
    @name = ""
  }

  <section aria-label="Shared axes" tabindex="-1">
    <h2>"Shared axes"</h2>
    for axis in sheet.job.axes { <AxisChip axis={axis}/> }
    <form on.submit={add()}>
      <input
        class="quiet"
        aria-label="Name of a new axis"
        placeholder={if @is_full { "Eight at most" } else { "Name, such as Z" }}
        value={edit @name}
      />
      <button class="ghost small" disabled={@is_full}><Icon name={icons.plus}/>"Add axis"</button>
    </form>
  </section>
}

view AxisChip(axis: Axis) {
  fn rename(typed: Str) {
    sheet.change(job => axes.rename(edit job, axis.id, typed)) catch refusal { refuse(refusal) }
  }

  <div class="axis-chip panel">
    <input
      class="quiet"
      aria-label="Name of axis {axis.name}"
      value={axis.name}
      on.change={rename(value)}
    />
    <button
      class="ghost tiny"
      aria-label="Delete axis {axis.name}"
      on.click={sheet.change(job => axes.remove(edit job, axis.id))}
    >
      <Icon name={icons.trash_2}/>
    </button>
  </div>
}
