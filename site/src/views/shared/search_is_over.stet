// What shows in place of the days on which a bag could land, once there are none.
import ../../rules/delivery { days_of_search }

pub view SearchIsOver() {
  <p>"The {days_of_search} days of searching are over, so the bag now counts as lost."</p>
}
