import ./playing { back_on, finished, off, played, symptoms_of, unplug, weeks }
import ./symptoms { Symptom }

test "nobody misses a machine that nobody uses" {
  game = finished([off(:telex), unplug(:typing_pool)])
  expect game.is_over() and game.troubles.is_empty()
  expect game.last_runs.size == 18 and not game.last_traffic.has(:parasols)
}

test "harm waits for the day when the job is needed" {
  game = finished([off(:quill), off(:bertha), off(:domesday)])
  expect symptoms_of(game) == ["payslips Thu 28 Jan", "tax Tue 13 Apr", "letters Mon 6 Dec"]
  expect game.troubles.flat_map(trouble => trouble.symptom.causes) == [1, 2, 0]
}

test "a cut that's undone before the job is needed is never felt" {
  expect finished([off(:domesday)] + weeks(14) + [back_on(:domesday)]).troubles.is_empty()
}

test "a fortnight is in time, and a day more isn't" {
  in_time = played([off(:pigeon), :trace(:menu), back_on(:pigeon), :wait])
  expect in_time.troubles.map(trouble => trouble.ending) == [Ending { day: 14, outcome: :mended }]
  expect not in_time.troubles[0].was_left_too_long(in_time.today)

  late = played([off(:pigeon)] + weeks(3))
  expect late.troubles.size == 1 and late.troubles[0].was_left_too_long(late.today)
}

test "a workaround is a new dependency, and its failure is blamed on both cuts" {
  game = played([off(:dot)] + weeks(3) + [off(:bertha), :wait])
  expect game.workarounds[0] == Workaround { day: 14, job: :labels, way: :lead(:bertha) }
  again = game.troubles[game.open_trouble(:labels) else panic("no trouble")].symptom
  expect again
    == Symptom { day: 21, job: :labels, way: Way.lead(:bertha), log_size: 2, causes: [0, 1] }
}

test "someone whose workaround breaks goes back to their own cable without a word" {
  habit = [off(:dot)] + weeks(3) + [back_on(:dot), Move.wait]
  expect not played(habit).last_traffic.has(:labels)

  game = played(habit + [off(:bertha), Move.wait])
  expect game.open_trouble(:labels) is none and game.last_traffic.get(:labels) == 32
}
