test "a flight is found however its number is written" {
  expect find_flight(each("BA 430", "ba430", " BA0430"))?.from == :london
  expect find_flight(each("", "BA", "BA 43", "BA 4300")) is none
}

test "flights are joined up in any order" {
  route = Route.of(["LH 992", "TK 55", "LH 1299"])
  expect route == Route { stops: [:singapore, :istanbul, :frankfurt, :amsterdam], is_whole: true }
  expect route.against(:istanbul) == :same
  expect route.against(:lisbon) == :different
}

test "a route rules nothing out while it's empty, stops short, has a gap or has an unknown flight" {
  routes: List<List<Text>> = [[], ["AF 1025"], ["AF 1025", "BA 430"], ["KL 1406", "XY 1"]]
  for numbers in routes {
    expect Airport.all.all(airport => Route.of(numbers).against(airport) != :different)
  }
}

test "every flight in the timetable has its own number, and a way on to Amsterdam" {
  for flight in timetable {
    expect find_flight(flight.number) == flight
    expect flight.to == :amsterdam
      or timetable.any(next => Route.of([flight.number, next.number]).is_whole)
  }
}
