test "a day is shared until it's full, and a canceled share is free again" {
  var rota = Rota([[8, 4], [0, 8]])
  expect rota.book(0, 0, job: 0, step: 0, wanted: 5) == 5
  expect rota.book(0, 0, job: 0, step: 1, wanted: 5) == 3
  expect rota.book(0, 0, job: 1, step: 0, wanted: 5) == 0
  expect rota.book(1, 0, job: 1, step: 0, wanted: 5) == 0
  expect rota.free_hours(0, 1) == 4

  rota.cancel(0, 0, job: 0, step: 0)
  expect rota.shares[0][0] == [Share { job: 0, step: 1, hours: 3 }]
  expect rota.free_hours(0, 0) == 5
}
