import json
import ./helpers { Few, job_of, job_with_z, work, z_id }
import ./job_file { read_job }

fn names(job: Job) -> List<Text> { job.axes.map(axis => axis.name) }

test "a name is refused if it's blank, or another axis has it in any case" {
  var job = job_with_z([[]])
  add(edit job, " Head X ")
  for (typed, refusal) in [("", Refusal.blank), (" \u{a0}", :blank), (" head x", :taken)] {
    expect add(edit job, typed) fails refusal
    expect rename(edit job, z_id, typed) fails refusal
  }

  expect names(job) == ["Z", "Head X"]
  rename(edit job, z_id, "z ")
  expect names(job) == ["z", "Head X"]
}

test "a job has up to eight axes" {
  var job = job_of([[]])
  for number in 1..=8 { add(edit job, "Z{number}") }
  expect add(edit job, "Z9") fails Refusal.too_many
  expect job.axes.size == 8 and read_job(json.encode(job)) == job
}

test "a new axis doesn't take over a deleted one's uses" {
  var job = job_with_z([[work(1, 1, z: :moves)]])
  remove(edit job, z_id)
  set_use(edit job, 1, z_id, :holds)
  add(edit job, "Z")
  expect job == job_with_z([[work(1, 1)]])
}

type Name = z | upper_z | x | y | blank
type Edit = add(Name) | rename(Few, Name) | remove(Few) | use(Few, Few, AxisUse?)

table typed(name: Name) -> Str {
  :z       => "z"
  :upper_z => " Z"
  :x       => "X"
  :y       => "Y"
  :blank   => " "
}

// The model keeps each axis's uses with the axis, so it needs no ids.
test "edits agree with a plain list of axes, and leave a job that reads back" (edits: List<Edit>) {
  var job = job_of([[work(1, 1), work(2, 1)], [work(3, 1), work(4, 1)]])
  var model = List<(Text, List<AxisUse?>)>()
  for change in edits {
    match change {
      :add(name) => {
        is_free =
          name != :blank and not model.any(it => it.0.equals_no_case_ascii(typed(name).trim()))
        add(edit job, typed(name)) catch _ {}
        if is_free { model.push((typed(name).trim(), [none, none, none, none])) }
      }
      :rename(at, name) if at < model.size => {
        holder = model.find_where(it => it.0.equals_no_case_ascii(typed(name).trim()))
        rename(edit job, job.axes[at].id, typed(name)) catch _ {}
        if name != :blank and (holder else at) == at { model[at].0 = typed(name).trim() }
      }
      :remove(at) if at < model.size => {
        remove(edit job, job.axes[at].id)
        _ = model.remove(at)
      }
      :use(at, row, use) if at < model.size => {
        set_use(edit job, row + 1, job.axes[at].id, use)
        model[at].1[row] = use
      }
      else => {}
    }

    expect model
      == job.axes.map(axis => (axis.name, job.steps().map(it => it.operation()?.use_of(axis.id))))
    expect read_job(json.encode(job)) == job
  }
}
