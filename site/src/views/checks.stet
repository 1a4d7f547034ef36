// Says what's wrong with the job, and offers a wait mark where that would mend it.
import icons { Icon }
import ../rules/conflicts { Resource }
import ../rules/deadlock { Hold }
import ../rules/findings { Finding }
import ../rules/job { Job }
import ../rules/mending { mend, remedy }
import ../rules/pairs { Pair }
import ../rules/plan { Plan, Run }
import ../rules/prerequisites { Link }
import ../sheet
import ../words { axis_name, channel, channels, marks, motion, named, seconds, speed }

pub view Checks() {
  <section aria-label="Checks" tabindex="-1">
    <h2>"Checks"</h2>
    if sheet.problems.is_empty() {
      <p class="clear">
        <Icon name={icons.circle_check}/>"No deadlocks, clashes or broken prerequisites."
      </p>
    }
    for index, finding in sheet.problems key index {
      <article class="finding" class.is-fault={finding.is_fault()}>
        <h3>{headline(sheet.job, finding)}</h3>
        for line, sentence in explanation(sheet.plan, finding) key line { <p>{sentence}</p> }
        <Remedy finding={finding}/>
      </article>
    }
  </section>
}

view Remedy(finding: Finding) {
  live offered = remedy(sheet.plan, finding)

  // A press saves what was being typed, so by the click this may be the button of another pair.
  var pressed: Link? = none

  // A click that comes from a key has no press, and a count of 0.
  fn mend_named(shown: Link, click_count: Int) {
    link = if click_count > 0 { @pressed else shown } else { shown }
    @pressed = none
    sheet.change(job => mend(edit job, link))
  }

  if @offered is some(link) {
    <button
      class="small"
      on.pointerdown={@pressed = link}
      on.click={mend_named(link, event.click_count)}
    >
      "Make {sheet.job.operation(link.later)?.title() else ""} wait"
    </button>
  }
}

pub fn headline(job: Job, finding: Finding) -> Text {
  match finding {
    :circular_wait(ring) => "Circular wait at {marks(ring.map(hold => hold.mark))}"
    :stuck(hold) => "{channel(hold.program)} never passes M{hold.mark}"
    :clash(clash) => match clash.over {
      :spindle(spindle) => "{spindle.label} clash"
      :tool(_) => "Tool clash"
      :axis(_) => "Axis clash"
    }
    :too_early(_) => "Prerequisite broken"
    :untimed(_, _) => "Cut not timed"
    :unenforced(_) => "Prerequisite not enforced"
    :near_miss(closest, _) => match closest.over {
      :spindle(_) => "Speeds not kept apart"
      :tool(_) => "{closest.first.operation.tool.trim()} not kept apart"
      :axis(id) => "{axis_name(job, id)} not kept apart"
    }
    :out_of_reach(_) => "Spindle out of reach"
    :lone_mark(mark, _) => "M{mark} has no partner"
  }
}

fn explanation(plan: Plan, finding: Finding) -> List<Text> {
  job = plan.job
  match finding {
    :circular_wait(ring) => ring.map(hold => about_hold(plan, hold))
    :stuck(hold) => [about_hold(plan, hold)]
    :clash(clash) => about_clash(plan, clash)
    :too_early(link) => [
      "{named(job, link.later)} starts before {named(job, link.earlier)} has finished.",
    ]
    :untimed(id, :length) => [
      "{named(job, id)} has a feed, so it needs a length, or 0 if it cuts nothing.",
    ]
    :untimed(id, :feed_or_speed) => [
      "{named(job, id)} has a length, so it needs a feed and a speed above zero.",
    ]
    :unenforced(link) => [
      "{named(job, link.later)} follows {named(job, link.earlier)} only by luck of timing.",
    ]
    :near_miss(closest, others) => about_near_miss(plan, closest, others.size)
    :out_of_reach(id) => ["{named(job, id)} uses a spindle that its program can't get to."]
    :lone_mark(_, program) => [
      "Only {channel(program)} has it. The times here pass it, but a control may wait there for ever.",
    ]
  }
}

fn about_hold(plan: Plan, hold: Hold) -> Text {
  partners = hold.missing.map(partner => match plan.timeline.current_beat(partner) {
    some(:wait(meeting)) => "for {channel(partner)}, which is stuck at M{meeting.mark}"
    else => "for {channel(partner)}, which ends without coming to it again"
  })

  "{channel(hold.program)} waits at M{hold.mark} {partners.join(", and ")}."
}

fn about_clash(plan: Plan, clash: Pair) -> List<Text> {
  needs = [clash.first, clash.second].map(run => need(plan, run, clash.over))
  span = clash.shared_time()
  ["{needs.join(" while ")}, from {seconds(span.start)} to {seconds(span.end)} s."]
}

fn about_near_miss(plan: Plan, miss: Pair, more: Int) -> List<Text> {
  needs = [miss.first, miss.second].map(run => need(plan, run, miss.over))
  heading = if miss.over is :spindle(spindle) { "{spindle.label}: " } else { "" }
  closest = "{heading}{needs.join(" and ")}. "
    + "They're {seconds(miss.gap().length())} s apart, only by luck of timing."
  if more == 0 { return [closest] }
  (one, other) = miss.programs()
  [closest, "{channels([one, other])} have {more.with_noun("more pair", "more pairs")} like this."]
}

fn need(plan: Plan, run: Run, resource: Resource) -> Text {
  needed = match resource {
    :spindle(spindle) => "it {speed(run.operation.demand(spindle) else 0)}"
    :tool(_) => "{run.operation.tool.trim()}"
    :axis(id) => {
      demand = run.operation.axis_demand(id) else panic("a conflict is between two that use it")
      "{axis_name(plan.job, id)} {motion(demand, plan.job.unit)}"
    }
  }

  "{named(plan.job, run.id)} needs {needed}"
}
