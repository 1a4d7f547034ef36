import ./examples
import ./helpers { job_of, off, work }

test "every example reads back as it was written" {
  for job in [
    examples.valve_stem(), examples.spindle_clash(), examples.crossed_waits(),
    examples.blank(:inch),
  ] {
    expect read_job(json.encode(job)) == job
  }
}

test "a job that the page couldn't have written is refused" {
  expect read_job("G01 Z-5.") is none
  expect read_job(json.encode(job_of([]))) is none
  expect read_job(json.encode(job_of([[], [], [], [], []]))) is none
  expect read_job(json.encode(job_of([[work(1, 1)], [work(1, 2)]]))) is none
  expect read_job(json.encode(job_of([[work(1, 1, after: [9])]]))) is none
  expect read_job(`{"programs":[{"steps":[{"id":1,"action":{"run":{"rpm":5}}}]}]}`) is not none
  expect read_job(`{"programs":[{"steps":[{"id":1,"action":{"run":{"rpm":-5}}}]}]}`) is none
}

// A job whose one operation has these uses.
fn with_axes(named: Str, uses: Str = "") -> Job? {
  step = `{"id":1,"action":{"run":{"uses":[` + uses + `]}}}`
  read_job(`{"axes":[` + named + `],"programs":[{"steps":[` + step + `]}]}`)
}

test "an older job opens with no axes" {
  job = read_job(`{"programs":[{"steps":[{"id":1,"action":{"run":{"name":"A","extra":1}}}]}]}`)
  expect job == job_of([[work(1, 1)]])
}

test "a file keeps which operations are off, and those of an older one are on" {
  job = job_of([[work(1, 1), off(work(2, 1))]])
  expect read_job(json.encode(job)) == job
  older = read_job(`{"programs":[{"steps":[{"id":1,"action":{"run":{"is_pinned":true}}}]}]}`)
  expect older?.operation(1)?.is_off == false
}

test "a job is refused if it uses an axis that it doesn't have, or breaks the rules on them" {
  z = `{"id":1,"name":"Z"}`
  expect with_axes(z, `{"axis":1,"use":"holds"}`)?.operation(1)?.use_of(1) == :holds
  expect with_axes(z, `{"axis":2,"use":"holds"}`) is none
  expect with_axes("", `{"axis":1,"use":"holds"}`) is none
  expect with_axes(z, `{"axis":1,"use":"spins"}`) is none
  expect with_axes(z, `{"axis":1,"use":"holds"},{"axis":1,"use":"moves"}`) is none
  expect with_axes(`{"id":1,"name":" "}`) is none
  expect with_axes(z + `,{"id":2,"name":"X"}`) is not none
  expect with_axes(z + `,{"id":2,"name":" z"}`) is none
  expect with_axes(z + `,{"id":1,"name":"X"}`) is none
  nine = List.filled_by(9, id => "\{\"id\":{id},\"name\":\"Z{id}\"}")
  expect with_axes(nine[..8].join(",")) is not none and with_axes(nine.join(",")) is none
}
