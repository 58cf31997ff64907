import ./calendar { last_day, short_date }

test "every job has a cable of its own, and six more go to nobody" {
  expect Job.all.all(job => job.cable.goes_upstairs() and job_on(job.cable) == job)
  expect Cable.all.count(cable => cable.goes_upstairs() and job_on(cable) is none) == 6
}

test "everyone relies on something, and every job comes round within the year" {
  expect Person.all.all(person => not jobs_of(person).is_empty())
  expect Job.all.all(job => job.schedule.first_from(0) <= last_day)
}

test "each job is next due on the day that a calendar for 2000 shows" {
  expect Job.all.map(job => short_date(job.next_due()))
    == [
      "Mon 3 Jan", "Mon 3 Jan", "Mon 3 Jan", "Mon 3 Jan", "Mon 3 Jan", "Tue 4 Jan", "Thu 6 Jan",
      "Fri 7 Jan", "Tue 4 Jan", "Tue 11 Jan", "Wed 19 Jan", "Fri 21 Jan", "Thu 27 Jan",
      "Tue 11 Apr",
      "Mon 19 Jun", "Mon 25 Sep", "Wed 1 Nov", "Mon 4 Dec",
    ].map(date => "{date} 2000")
}
