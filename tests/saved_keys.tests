// The limits that README.md gives for saved keys. Each variant stands for one build's type of key.

import bytes { Anywhere, Bytes }
import wakeups { Schedule, Scheduler, Timer }

const schedule = Schedule { due: Moment.epoch() + 5m }

type OldJob = heartbeat | stop_token
type NewJob = heartbeat | poll

// This one retires the old name, as README.md says to.
type CarefulJob = heartbeat | poll

CarefulJob is Bytes { removed = ["stop_token"] }

// The names erase_clock and stop_token have the same hash.
type UnluckyJob = heartbeat | erase_clock

data Request { id: Int, attempt: Int = 0 }

Request is Bytes { skip attempt }

fn save_of<K: Key + Copy + Owned + Bytes<Anywhere>>(keys: [K]) -> List<u8> {
  var timers = Scheduler<K>.new()
  for key in keys { timers.set(key, schedule) }
  timers.save()
}

test "one timer of a case that was removed loses the whole save" {
  saved = save_of<OldJob>([:heartbeat, :stop_token])
  expect Scheduler<NewJob>.restore(saved) fails :invalid
  expect Scheduler<CarefulJob>.restore(saved) fails :invalid
}

test "a case can be removed once its timer is canceled and the rest are saved again" {
  var timers = Scheduler<OldJob>.restore(save_of<OldJob>([:heartbeat, :stop_token]))
  timers.cancel(:stop_token)
  saved = timers.save()
  expect Scheduler<NewJob>.restore(saved).list() == [Timer { key: NewJob.heartbeat, schedule }]
  expect Scheduler<CarefulJob>.restore(saved).list()
    == [Timer { key: CarefulJob.heartbeat, schedule }]
}

test "rolling back past a new case loses the save only if a timer has that case" {
  expect Scheduler<OldJob>.restore(save_of<NewJob>([:heartbeat, :poll])) fails :invalid
  expect Scheduler<OldJob>.restore(save_of<NewJob>([:heartbeat])).get(:heartbeat) == schedule
}

test "a new case inherits the timer of a removed one whose name has the same hash" {
  expect Scheduler<UnluckyJob>.restore(save_of<OldJob>([:stop_token])).get(:erase_clock) == schedule
}

test "a field that isn't written comes back reset, and can make two keys the same" {
  (first, retry) = (Request { id: 7 }, Request { id: 7, attempt: 1 })
  expect Scheduler<Request>.restore(save_of([retry])).list() == [Timer { key: first, schedule }]
  saved = save_of([first, retry])
  expect Scheduler<Request>.restore(saved) fails :invalid
}
