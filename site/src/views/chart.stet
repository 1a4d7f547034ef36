// The cycle against time, with a lane for each program, spindle and shared axis, and a ruler of
// seconds.
import widgets/list_keys
import ../rules/chain { cycle_chain }
import ../rules/job { Axis, Place }
import ../rules/lanes { Release, axis_bands, releases, spindle_bands, ticks }
import ../rules/operation { AxisDemand, Hundredths, Spindle }
import ../rules/plan { Plan, Span }
import ../steps { go_to }
import ../words { channel, motion, seconds }

// `scale` is the time at the right edge. In a preview, a step has been moved and may save time.
pub view Chart(plan: Plan, scale: Hundredths, moved_id: Int?, saving: Hundredths?) {
  live chain = cycle_chain(plan)

  <div
    class="chart"
    role="group"
    aria-label="Timing chart"
    tabindex="0"
    on.keydown={
      if list_keys.move_for(event.key, :row) is some(move) {
        event.prevent_default()
        focus_piece(move)
      }
    }
  >
    <small class="keys">"← and → go through the bars and bands"</small>
    <div class="programs">
      for p in 0..plan.job.programs.size {
        <ProgramLane plan={plan} program={p} chain={@chain} scale={scale} moved_id={moved_id}/>
      }
      if saving is some(time) and time > 0 {
        <div
          class="saving"
          style.width="calc((100% - var(--names)) * {share(time, scale) / 100.0})"
        >
          "−{seconds(time)} s"
        </div>
      }
      <Marks marks={releases(plan)} scale={scale}/>
    </div>
    <div class="lane ruler" aria-hidden="true">
      <span></span>
      <div class="track">
        for tick in ticks(scale) {
          <span style.left="{share(tick, scale)}%">"{F64(tick) / 100.0} s"</span>
        }
      </div>
    </div>
    for spindle in Spindle.all {
      <SpindleLane plan={plan} spindle={spindle} scale={scale}/>
    }
    for axis in plan.job.axes { <AxisLane plan={plan} axis={axis} scale={scale}/> }
    <ChainNames plan={plan} chain={@chain}/>
  </div>
}

// The chart is one stop for Tab, and the arrows bring up the tooltips in it.
fn focus_piece(move: list_keys.Move) {
  selector = ".chart [data-tip]"
  pieces = Window.find(selector, "data-tip")
  current = pieces.find_where(((_, has_focus)) => has_focus)
  if list_keys.item_after(move, current, pieces.size, :stop, _ => true) is some(index) {
    Window.focus_match(selector, index)
  }
}

fn share(time: Hundredths, scale: Hundredths) -> F64 { 100.0 * F64(time) / F64(max(scale, 1)) }

view ProgramLane(plan: Plan, program: Int, chain: List<Place>, scale: Hundredths, moved_id: Int?) {
  live stopped_at = plan.timeline.times[program].last() else 0

  <div class="lane program">
    <span class="name"><b>{channel(program)}</b>" {plan.job.programs[program].name}"</span>
    <div class="track">
      <div class="idle" style.width="{share(plan.cycle() else @stopped_at, scale)}%"></div>
      for run in plan.runs().filter(it => it.place.program == program) {
        <button
          class="plain bar"
          tabindex="-1"
          on.click={go_to(run.id)}
          class.moved={run.id == moved_id}
          class.critical={chain.has(run.place)}
          style.left="{share(run.span.start, scale)}%"
          style.width="{share(run.span.length(), scale)}%"
          data-tip="{run.operation.title()}: {seconds(run.span.start)} to {seconds(run.span.end)} s"
        >
          <span>{run.operation.title()}</span>
          <small>{seconds(run.span.length())}</small>
        </button>
      }
      if plan.timeline.current_beat(program) is some(:wait(meeting)) {
        <div class="stuck" style.left="{share(@stopped_at, scale)}%">
          "Stuck at M{meeting.mark}"
        </div>
      }
    </div>
  </div>
}

// A bar can be too short for any name, so the chain is also spelled out. It keeps to one line, so
// that a preview doesn't shift the columns.
view ChainNames(plan: Plan, chain: List<Place>) {
  <div class="lane chain">
    <span class="name">"Chain"</span>
    <ol aria-label="The chain that sets the cycle time">
      for index, place in chain key index {
        <li>
          if chain.get(index - 1)?.program != place.program { <b>"{channel(place.program)} "</b> }
          {plan.job.step(place).title()}
        </li>
      }
    </ol>
  </div>
}

// A label that would run into the next one goes a row higher.
view Marks(marks: List<Release>, scale: Hundredths) {
  <div class="marks" aria-hidden="true">
    for index, release in marks key index {
      is_crowded = marks.count(other => share((other.time - release.time).abs(), scale) < 6.0) > 1
      <div
        class="mark"
        class.raised={is_crowded and index % 2 == 0}
        style.left="{share(release.time, scale)}%"
        style.height="calc({release.partners.last() else 0} * var(--lane) + var(--lane) / 2)"
      >
        <span>"M{release.mark}"</span>
        for partner in release.partners {
          <i style.top="calc({partner} * var(--lane) + var(--lane) / 2)"></i>
        }
      </div>
    }
  </div>
}

view SpindleLane(plan: Plan, spindle: Spindle, scale: Hundredths) {
  <div class="lane shared" data-spindle={spindle.name}>
    <span class="name">{spindle.label}</span>
    <div class="track">
      for index, band in spindle_bands(plan, spindle) key index {
        speeds = "{band.demands.map(rpm => rpm.with_commas()).join(" ≠ ")} rpm"
        <Stretch
          span={band.span}
          scale={scale}
          label={speeds}
          tip={speeds}
          is_clash={band.demands.size > 1}
        />
      }
    </div>
  </div>
}

view AxisLane(plan: Plan, axis: Axis, scale: Hundredths) {
  <div class="lane shared" data-axis={axis.id}>
    <span class="name">"{axis.name} axis"</span>
    <div class="track">
      for index, band in axis_bands(plan, axis.id) key index {
        <Stretch
          span={band.span}
          scale={scale}
          label={band.demands.map(in_a_word).join(" ≠ ")}
          tip="{axis.name} {band.demands.map(it => motion(it, plan.job.unit)).join(" and ")}"
          is_clash={band.demands.size > 1}
        />
      }
    </div>
  </div>
}

table in_a_word(demand: AxisDemand) -> Text {
  :held   => "held"
  :fed(_) => "fed"
  :moved  => "moved"
}

view Stretch(span: Span, scale: Hundredths, label: Str, tip: Str, is_clash: Bool) {
  <div
    class="band"
    tabindex="-1"
    class.clash={is_clash}
    style.left="{share(span.start, scale)}%"
    style.width="{share(span.length(), scale)}%"
    data-tip="{tip}: {seconds(span.start)} to {seconds(span.end)} s"
  >
    {label}
  </div>
}
