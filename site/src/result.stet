// What takes the tray's place once the chapati has been rolled.
import ./layout { Knife }
import ./order { Stars, Verdict, percent_for_three_stars }
import ./remarks { advice, exclamation }
import ./stall

pub view StarRow(stars: Stars) {
  <span class="stars" role="img" aria-label="{stars} of 3 stars">
    for star in 1..=3 { <span class.earned={star <= stars}>"★"</span> }
  </span>
}

// Each slice's score, which goes beside its plate.
pub view Scores(verdict: Verdict) {
  <ul class="scores" aria-label="How each slice matched">
    for knife in Knife.all {
      percent = verdict.of_slice(knife).percent
      <li>
        <span class.is-good={percent >= percent_for_three_stars}>"{knife.label} {percent}%"</span>
      </li>
    }
  </ul>
}

fn remark(verdict: Verdict) -> Text {
  if verdict.stars() == 3 { return exclamation(3) }
  weakest = verdict.weakest()
  (made, wanted) = (stall.made_slices[Int(weakest)], stall.wanted_slices[Int(weakest)])
  "{exclamation(verdict.stars())} {advice(weakest.label, made, wanted)}"
}

pub view Result() {
  <div class="tray result">
    <div class="verdict" role="status">
      if stall.phase == :serving {
        <p>"Rolling and slicing…"</p>
      } else if stall.verdict is some(verdict) {
        <StarRow stars={verdict.stars()}/>
        <p><strong>"{verdict.percent()}% match"</strong><span>{remark(verdict)}</span></p>
      }
    </div>
    if stall.phase == :serving {
      <button autofocus on.click={stall.finish_serving()}>"Skip"</button>
    } else {
      <button class="primary" autofocus on.click={unroll()}>"Unroll"</button>
    }
  </div>
}

fn unroll() {
  stall.unroll()
  Window.focus("roll")
}
