import ./helpers { whole_routes }

test "a flight is found however its number is written" {
  expect find_flight(each("BA 430", "ba430", " BA0430"))?.from == :london
  expect find_flight(each("", "BA", "BA 43", "BA 4300")) is none
}

test "a flight is found whatever her keyboard's digits and spaces" {
  expect find_flight(each("ＢＡ４３０", "BA ٠٤٣٠", "BA\u{a0}430"))?.number == "BA 430"
}

test "flights are joined up in any order" {
  route = Route.of(["LH 992", "TK 55", "LH 1299"])
  expect route == Route { stops: [:singapore, :istanbul, :frankfurt, :amsterdam], is_whole: true }
  expect route.against(:istanbul) == :same
  expect route.against(:lisbon) == :different
}

test "a route rules nothing out while it's empty, stops short, has a gap or has an unknown flight" {
  routes: List<List<Text>> = [[], ["AF 1025"], ["AF 1025", "BA 430"], ["KL 1406", "XY 1"]]
  for numbers in routes {
    expect Airport.all.all(airport => Route.of(numbers).against(airport) != :different)
  }
}

test "every flight in the timetable has its own number, and a way on to Amsterdam" {
  for flight in timetable {
    expect find_flight(flight.number) == flight
    expect flight.to == :amsterdam
      or timetable.any(next => Route.of([flight.number, next.number]).is_whole)
  }
}

test "a bag that's held abroad takes from one to three days to come" {
  expect Airport.all.map(airport => airport.days_away) == [0, 1, 1, 1, 1, 2, 2, 3]
}

fn expect_route_is_right(numbers: List<Text>) {
  route = Route.of(numbers)
  flown = whole_routes.first_where(known => known.sorted() == numbers.sorted())
  expect route.is_whole == (flown is not none)
  if flown is some(in_order) {
    expect route.stops == in_order.filter_map(number => find_flight(number)?.from) + [:amsterdam]
  }
}

test "of all lists of up to three flights, just the ways to Amsterdam are whole" {
  numbers = timetable.map(flight => flight.number)
  for first in numbers {
    expect_route_is_right([first])
    for second in numbers {
      expect_route_is_right([first, second])
      for third in numbers { expect_route_is_right([first, second, third]) }
    }
  }
}
