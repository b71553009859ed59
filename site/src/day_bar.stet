// What's shown above the order during a day: its number, the takings and the queue.
import ./day { rent }
import ./job { Job }
import ./portrait { Portrait }
import ./queue { spots_on }
import ./stall

pub view DayBar() {
  live waiting = spots_on(stall.day.number).filter(spot => spot.place > stall.day.past.size)

  // The sale is made as the roll begins, but its pay mustn't give the verdict away.
  live takings = if stall.phase == :serving {
    stall.day.earlier_takings()
  } else {
    stall.day.takings()
  }

  <section class="day-bar" aria-label="The day">
    <h2>"Day {stall.day.number}"</h2>
    <p class="takings">
      <span>"Takings " <strong>{@takings.with_commas()}</strong></span>
      <small>"Rent {rent.with_commas()}"</small>
    </p>
    <ul class="queue" aria-label="Waiting">
      for spot in @waiting key spot.place {
        customer = Job.in_day(spot).customer()
        <li>
          <Portrait customer={customer} stars={none}/>
          <span class="sr-only">{customer.name}</span>
        </li>
      }
    </ul>
  </section>
}
