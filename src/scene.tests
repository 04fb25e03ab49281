import ./sketches { route, scene_of }

const trip = "A1 C1 C3 E3 E5"

test "a route has to hit everything fallen and spare everything standing" {
  expect scene_of(5, trip, fallen: "B2 D2 D4", standing: "A3 E1 C5").is_explained_by(route(trip))
  expect not scene_of(5, trip, fallen: "B2 A3").is_explained_by(route(trip))
  expect not scene_of(5, trip, standing: "E1 D2").is_explained_by(route(trip))
}

test "a route has to go all the way from the start to the finish" {
  expect not scene_of(5, trip).is_explained_by(route(each("A1 C1 C3 E3", "C1 C3 E3 E5")))
  expect not scene_of(5, trip).is_explained_by([])
}

test "a route can't skip a swing, make a half circle or leave the map" {
  swings = route(trip)
  expect not scene_of(5, trip).is_explained_by([swings[0], swings[2]])
  expect not scene_of(5, "A1 C1 E1").is_explained_by(route("A1 C1 E1"))
  expect not scene_of(3, trip).is_explained_by(route(trip))
}

test "a rider can come back to a crossing, but the sofa can't come back to a position" {
  around_a_block = "A1 C1 C3 A3 A1"
  expect scene_of(5, around_a_block).is_explained_by(route(around_a_block))

  once_too_often = "A1 C1 C3 A3 A1 C1 C3 E3"
  expect not scene_of(5, once_too_often).is_explained_by(route(once_too_often))
}
