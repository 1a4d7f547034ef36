// The time for a part, beside the chart that explains it.
import ../moving
import ../rules/findings { findings }
import ../rules/job { Job }
import ../rules/moves { most_telling, saving }
import ../rules/operation { Hundredths }
import ../rules/plan { Plan }
import ../sheet
import ../words { channel, marks, seconds, shared_tool }
import ./chart { Chart }
import ./checks { headline }

const hundredths_an_hour = 360_000

pub view Overview() {
  live shown: Plan = moving.preview?.plan else sheet.plan

  <section
    class="overview panel"
    class.previewing={moving.preview is not none}
    aria-label="Cycle"
    tabindex="-1"
  >
    <div class="readout">
      if moving.preview is some(preview) {
        <Comparison preview={preview}/>
      } else {
        <CycleTime plan={sheet.plan}/>
      }
    </div>
    <div class="scroller">
      <Chart
        plan={@shown}
        scale={max(width_of(@shown), width_of(sheet.plan))}
        moved_id={moving.preview?.id}
        saving={saving(sheet.plan, @shown)}
      />
    </div>
  </section>
}

// Stuck programs need room to say so.
fn width_of(plan: Plan) -> Hundredths { plan.cycle() else max(plan.timeline.end() * 5 / 4, 100) }

view Comparison(preview: moving.Preview) {
  live problems = findings(preview.plan)

  job = preview.plan.job
  place = job.place_of(preview.id) else return

  <h2>"Preview"</h2>
  <p class="cycle" class.fault={preview.plan.cycle() is none}>
    {preview.plan.cycle().map(seconds) else "Stuck"}
  </p>
  if preview.plan.cycle() is not none and job.has_untimed_cut() { <OrMore/> }
  <OffCount job={job}/>
  <p class="rate">"{job.step(place).title()} → {channel(place.program)}"</p>
  match saving(sheet.plan, preview.plan) {
    some(0) => <p class="difference">"No change"</p>
    some(time) if time > 0 => <p class="difference gain">"Saves {seconds(time)} s a part"</p>
    some(time) => <p class="difference fault">"Costs {seconds(-time)} s a part"</p>
    none => {}
  }
  if most_telling(sheet.problems, @problems) is some(finding) {
    <p class="note fault">{headline(job, finding)}</p>
  }
  if not preview.new_marks.is_empty() {
    <p class="note">"Adds {marks(preview.new_marks)}"</p>
  }
  if preview.can_apply {
    if shared_tool(job, preview.id) is some(note) { <p class="note">{note}</p> }
    <div class="decision">
      <button id="apply-move" class="primary small" on.click={moving.apply()}>"Apply"</button>
      <button class="small" on.click={moving.dismiss()}>"Dismiss"</button>
    </div>
  }
}

view CycleTime(plan: Plan) {
  <h2>"Seconds per part"</h2>
  if plan.cycle() is some(cycle) {
    <p class="cycle">{seconds(cycle)}</p>
    if plan.job.has_untimed_cut() {
      <OrMore/>
    } else if sheet.problems.any(finding => finding.is_fault()) {
      <p class="rate fault">"but the checks fail"</p>
    } else if cycle > 0 {
      <p class="rate">"{(hundredths_an_hour / cycle).with_noun("part", "parts")} an hour"</p>
    } else if plan.job.off_ids().is_empty() {
      <p class="rate">"Add an operation below."</p>
    }
  } else {
    <p class="cycle fault">"Stuck"</p>
    <p class="rate">"The part never finishes."</p>
  }
  <OffCount job={plan.job}/>
  <ul class="legend">
    <li><i class="critical"></i>"Sets the cycle time"</li>
    <li><i class="spare"></i>"Runs alongside"</li>
    <li><i class="idle"></i>"Idle"</li>
  </ul>
}

view OrMore() { <p class="rate fault">"or more: a cut isn't timed"</p> }

// This is so that nobody quotes the figure for the whole part.
view OffCount(job: Job) {
  count = job.off_ids().size

  if count > 0 {
    <p class="off-count">"{count.with_noun("operation is", "operations are")} off"</p>
  }
}
