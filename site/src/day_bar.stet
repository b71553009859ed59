// What's shown above the order during a day: its number, the takings and the queue.
import widgets/dialog
import ./day { rent }
import ./job { Job }
import ./portrait { Portrait }
import ./queue { spots_on }
import ./state/day_play
import ./state/stall

view SendAway() {
  live is_waiting = stall.day.is_waiting()

  // Another tab may deal with this customer meanwhile, and a yes mustn't fall on the next one.
  task withdraw_question {
    restart on stall.job, @is_waiting

    ask.stop()
  }

  action ask() {
    skip if running

    is_sure = await dialog.confirm(
      "Send {stall.job.customer().name} away?",
      detail: "You'll earn nothing from them, and use no stock.",
      accept: "Yes, send away",
      decline: "Keep serving",
      is_destructive: true,
    )
    if is_sure { day_play.change(day => day.send_away()) }
  }

  <button disabled={not @is_waiting} on.click={ask()}>"Send away"</button>
}

pub view DayBar() {
  live waiting = spots_on(stall.day.number).filter(spot => spot.place > stall.day.past.size)

  // The sale is made as the roll begins, but its pay mustn't give the verdict away.
  live takings = if stall.phase == :serving {
    stall.day.earlier_takings()
  } else {
    stall.day.takings()
  }

  <section class="day-bar" aria-label="The day">
    <h2>"Day {stall.day.number}"</h2>
    <p class="takings">
      <span>"Takings " <strong>{@takings.with_commas()}</strong></span>
      <small>"Rent {rent.with_commas()}"</small>
    </p>
    <ul class="queue" aria-label="Waiting">
      for spot in @waiting key spot.place {
        customer = Job.in_day(spot).customer()
        <li>
          <Portrait customer={customer} stars={none}/>
          <span class="sr-only">{customer.name}</span>
        </li>
      }
    </ul>
    <SendAway/>
  </section>
}
