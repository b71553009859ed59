// What takes the tray's place once the chapati has been rolled.
import ./bowls { BowlContents }
import ./layout { Knife }
import ./menu { Dish }
import ./order { Stars, Verdict, percent_for_three_stars }
import ./remarks { advice, exclamation }
import ./state/day_play
import ./state/play
import ./state/stall
import ./strip { Filling }

pub view StarRow(stars: Stars) {
  <span class="stars" role="img" aria-label="{stars} of 3 stars">
    for star in 1..=3 { <span class.earned={star <= stars}>"★"</span> }
  </span>
}

// Each slice's score, which goes beside its plate.
pub view Scores(verdict: Verdict) {
  <ul class="scores" aria-label="How each slice matched">
    for knife in Knife.all {
      percent = verdict.of_slice(knife).percent
      <li>
        <span class.is-good={percent >= percent_for_three_stars}>"{knife.label} {percent}%"</span>
      </li>
    }
  </ul>
}

fn remark(verdict: Verdict) -> Text {
  if verdict.stars() == 3 { return exclamation(3) }
  weakest = verdict.weakest()
  (made, wanted) = (stall.made_slices[Int(weakest)], stall.wanted_slices[Int(weakest)])
  misfit = verdict.of_slice(weakest).misfit
  "{exclamation(verdict.stars())} {advice(weakest.label, made, wanted, misfit)}"
}

pub view Serving() {
  <div class="tray serving">
    <button autofocus on.click={play.finish_serving()}>"Skip"</button>
    <p>"Rolling and slicing…"</p>
  </div>
}

view VerdictLines(verdict: Verdict, children: view()) {
  <div class="verdict" id="verdict">
    <StarRow stars={verdict.stars()}/>
    <p>
      <strong>"{verdict.percent()}% match"</strong>
      <span>{remark(verdict)}</span>
      children()
    </p>
  </div>
}

pub view Result(verdict: Verdict) {
  live is_delighted = verdict.stars() == 3
  live has_cleared_menu = stall.notebook.total_stars() == 3 * Dish.all.size

  <div class="tray">
    <VerdictLines verdict={verdict}>
      if @has_cleared_menu {
        <span>"You've mastered the whole menu. All Kampala is queuing!"</span>
      }
    </VerdictLines>
    <button
      class.primary={not @is_delighted}
      autofocus={not @is_delighted}
      aria-describedby="verdict"
      on.click={unroll()}
    >
      "Unroll"
    </button>
    if verdict.stars() > 0 {
      <button
        class.primary={@is_delighted}
        autofocus={@is_delighted}
        aria-describedby="verdict"
        on.click={take_next_order()}
      >
        "Next customer"
      </button>
    }
  </div>
}

pub view DayResult(verdict: Verdict) {
  live visit = stall.day.current
  live with_tip = if @visit.tip() > 0 {
    ", including a tip of {@visit.tip().with_commas()}"
  } else {
    ""
  }

  <div class="tray sold">
    <div class="bowls">
      for filling in Filling.all { <div class="bowl"><BowlContents filling={filling}/></div> }
    </div>
    <VerdictLines verdict={verdict}>
      <span class="pay">"Paid {@visit.pay().with_commas()} shillings{@with_tip}."</span>
    </VerdictLines>
    <button
      class="primary"
      autofocus
      aria-describedby="verdict"
      on.click={day_play.change(day => day.call_next())}
    >
      "Next customer"
    </button>
  </div>
}

pub view OwnResult() {
  <div class="tray">
    <p class="verdict">"Nobody judges a cook's own roll. Enjoy it while it's hot!"</p>
    <button class="primary" autofocus on.click={unroll()}>"Unroll"</button>
  </div>
}

// Passers-by keep coming once there's nobody else to serve.
fn take_next_order() {
  if stall.job is :dish(dish) and stall.notebook.next_after(dish) is some(next) {
    play.take_job(:dish(next))
  } else {
    play.call_passer_by()
  }
}

fn unroll() {
  play.unroll()
  Window.focus("roll")
}
