// Rain over the town, and a flash for each trip.
import ../desk

pub view Weather() {
  live trips = desk.shift.log.count(entry => entry.event is :tripped(_, _, _))

  <div
    class="weather"
    class.still={desk.phase == :on_duty and not desk.is_running}
    aria-hidden="true"
  >
    if desk.phase is not :finished(_) { <div class="rain"></div> }
    if @trips > 0 { <div class="lightning" key={@trips}></div> }
  </div>
}
