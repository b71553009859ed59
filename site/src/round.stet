// One chapati on its way from the bench to the plates, with the job that it's for and its verdict.
// They're one value so that no handler can change one of them and leave the others behind.
import ./bench { Bench }
import ./job { Job }
import ./layout { Knife, Layout }
import ./likeness { Turn, compare, picture_of }
import ./order { Verdict }
import ./slice { Slice, cut }

// The chapati is flat, or is being rolled and cut, or is on the plates.
pub type Phase = laying | serving | served

pub type Round {
  pub readonly job: Job,
  pub readonly bench: Bench,
  pub readonly phase: Phase = :laying,
  judged: Verdict? = none,
}
  claim if @phase == :laying {
    @judged is none
  } else {
    is_verdict_on(@judged, @job, @bench.layout)
  }
  // The job is fixed, so another job takes another round. A rolled chapati can't be changed.
  claim every method { identical(@job, old @job) }
  claim every method {
    if old @phase != :laying { identical(@bench.layout, old @bench.layout) }
  }

// This is what the job's own customer makes of this layout. The cook's own roll isn't judged.
pub spec fn is_verdict_on(verdict: Verdict?, job: Job, layout: Layout) -> Bool {
  match job {
    :dish(dish) => verdict == dish.order().judge(layout)
    :off_menu(order) => verdict == order.judge(layout)
    :own => verdict is none
    :in_day(spot) => verdict == spot.order().judge(layout)
  }
}

pub fn Round.new(take job: Job, take draft: Layout) -> Round {
  claim identical(result.job, job) and identical(result.bench.layout, draft)
  claim result.phase == :laying

  Round { job, bench: Bench(draft) }
}

pub fn Round.work(edit self, change: fn(edit Bench)) {
  if @phase == :laying { change(edit @bench) }
}

pub fn Round.roll(edit self) {
  claim identical(@bench.layout, old @bench.layout)
  claim @phase
    == if old @phase == :laying and not @bench.layout.is_empty() {
      Phase.serving
    } else {
      old @phase
    }

  if @phase != :laying or @bench.layout.is_empty() { return }
  @bench.put_down()
  (@phase, @judged) = (:serving, @job.order()?.judge(@bench.layout))
}

pub fn Round.finish_serving(edit self) {
  claim @phase == if old @phase == :serving { Phase.served } else { old @phase }

  if @phase == :serving { @phase = :served }
}

pub fn Round.unroll(edit self) {
  claim @phase == :laying and identical(@bench.layout, old @bench.layout)

  (@phase, @judged) = (:laying, none)
}

// The customer says nothing until the slices are on their plates.
pub fn Round.verdict(self) -> Verdict? {
  claim if @phase == :served { is_verdict_on(result, @job, @bench.layout) } else { result is none }

  if @phase == :served { @judged } else { none }
}

// A slice, the one that was ordered, and how many degrees clockwise the first is turned to match.
pub data Plate { made: Slice, wanted: Slice, turn: Turn }

// The plates, in the order of the knives.
pub type Plates = List<Plate> where it.size == Knife.all.size

pub fn Round.plates(self) -> Plates? {
  claim (result is none) == (@phase == :laying)
  claim if result is some(plates) {
    every knife: Knife { plates[Int(knife)].made == cut(@bench.layout, knife) }
  }

  // Each score in the verdict is that of the two slices on its plate, as they're turned there.
  claim if result is some(plates) and @verdict() is some(verdict) {
    every knife: Knife {
      plate = plates[Int(knife)]
      verdict.of_slice(knife) == compare(picture_of(plate.made), picture_of(plate.wanted))
        and verdict.of_slice(knife).turn == plate.turn
    }
  }

  if @phase == :laying { return none }
  recipe: Layout = @job.order()?.recipe else []
  Knife.all.map(knife => Plate {
    made: cut(@bench.layout, knife),
    wanted: cut(recipe, knife),
    turn: @judged?.of_slice(knife).turn else 0,
  })
}
