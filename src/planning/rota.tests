test "a day is shared until it's full, and a canceled share is free again" {
  var rota = Rota([[8, 4], [0, 8]])
  expect rota.book(0, 0, job: 0, step: 0, wanted: 5) == 5
  expect rota.book(0, 0, job: 0, step: 1, wanted: 5) == 3
  expect rota.book(0, 0, job: 1, step: 0, wanted: 5) == 0
  expect rota.book(1, 0, job: 1, step: 0, wanted: 5) == 0
  expect rota.free_hours(0, 1) == 4

  rota.cancel(0, 0, job: 0, step: 0)
  expect rota.shares[0][0] == [Share { job: 0, step: 1, hours: 3 }]
  expect rota.free_hours(0, 0) == 5
}

test "new hours fit before closing time, and those that were given earlier count anyway" {
  var rota = Rota([[8, 8], [8, 8]])
  expect rota.book(0, 0, job: 0, step: 0, wanted: 3) == 3
  rota.move_on(until_closing: 2)
  expect rota.book(0, 0, job: 1, step: 0, wanted: 8) == 2 and rota.hours_available(0, 0) == 5
  expect rota.book(0, 1, job: 1, step: 0, wanted: 8) == 8

  // They can't be passed to other work, or to someone else.
  rota.cancel(0, 0, job: 0, step: 0)
  expect rota.room_for(0, 0, job: 0, step: 0) == 3
  expect rota.room_for(0, 0, job: 0, step: 1) == 0 and rota.room_for(1, 0, job: 0, step: 0) == 2
}

test "an afternoon that's been filled has no room for more, however often it's planned" {
  var rota = Rota([[8]], Closing { max_new_hours: 4 })
  expect rota.book(0, 0, job: 0, step: 0, wanted: 8) == 4
  rota.move_on(until_closing: each(0..5))
  expect rota.room_for(0, 0, job: 1, step: 0) == 0
  rota.cancel(0, 0, job: 0, step: 0)
  expect rota.room_for(0, 0, job: 0, step: 0) == 4
}
