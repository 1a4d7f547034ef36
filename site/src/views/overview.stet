// The time for a part, beside the chart that explains it.
import ../rules/plan { Plan }
import ../sheet
import ../words { seconds }
import ./chart { Chart }

const hundredths_an_hour = 360_000

pub view Overview() {
  // Stuck programs need room to say so.
  live scale = sheet.plan.cycle() else max(sheet.plan.timeline.end() * 5 / 4, 100)

  <section class="overview panel" aria-label="Cycle">
    <div class="readout">
      <CycleTime plan={sheet.plan}/>
    </div>
    <div class="scroller"><Chart plan={sheet.plan} scale={@scale}/></div>
  </section>
}

view CycleTime(plan: Plan) {
  <h2>"Seconds per part"</h2>
  if plan.cycle() is some(cycle) {
    <p class="cycle">{seconds(cycle)}</p>
    if plan.runs().any(run => run.operation.is_incomplete()) {
      <p class="rate fault">"or more: a cut isn't timed"</p>
    } else if cycle > 0 {
      <p class="rate">"{(hundredths_an_hour / cycle).with_noun("part", "parts")} an hour"</p>
    } else {
      <p class="rate">"Add an operation below."</p>
    }
  } else {
    <p class="cycle fault">"Stuck"</p>
    <p class="rate">"The part never finishes."</p>
  }
  <ul class="legend">
    <li><i class="critical"></i>"Sets the cycle time"</li>
    <li><i class="spare"></i>"Runs alongside"</li>
    <li><i class="idle"></i>"Idle"</li>
  </ul>
}
