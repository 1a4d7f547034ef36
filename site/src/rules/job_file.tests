import ./examples
import ./helpers { job_of, work }

test "every example reads back as it was written" {
  for job in [
    examples.valve_stem(), examples.spindle_clash(), examples.crossed_waits(),
    examples.blank(:inch),
  ] {
    expect read_job(json.encode(job)) == job
  }
}

test "a job that the page couldn't have written is refused" {
  expect read_job("G01 Z-5.") is none
  expect read_job(json.encode(job_of([]))) is none
  expect read_job(json.encode(job_of([[], [], [], [], []]))) is none
  expect read_job(json.encode(job_of([[work(1, 1)], [work(1, 2)]]))) is none
  expect read_job(json.encode(job_of([[work(1, 1, after: [9])]]))) is none
  expect read_job(`{"programs":[{"steps":[{"id":1,"action":{"run":{"rpm":5}}}]}]}`) is not none
  expect read_job(`{"programs":[{"steps":[{"id":1,"action":{"run":{"rpm":-5}}}]}]}`) is none
}
