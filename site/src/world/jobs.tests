import ./calendar { last_day }

test "every job has a cable of its own, and six more go to nobody" {
  expect Job.all.all(job => job.cable.goes_upstairs() and job_on(job.cable) == job)
  expect Cable.all.count(cable => cable.goes_upstairs() and job_on(cable) is none) == 6
}

test "everyone relies on something, and every job comes round within the year" {
  expect Person.all.all(person => not jobs_of(person).is_empty())
  expect Job.all.all(job => job.schedule.first_from(0) <= last_day)
}
