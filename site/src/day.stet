// A working day and its books. The takings and the bowls are always worked out from the visits.
must not panic

import json { Json }
import ./job { Job }
import ./layout { Knife, Layout }
import ./queue { DayNumber, Spot, customers_a_day, opening_stock }
import ./round { Round }
import ./stock { grams_in }
import ./strip { Filling }
import ./visit { Sale, Visit, most_pay }

pub const rent = 10_000

pub data Shortage { filling: Filling, needed: Int, left: Int }

pub type Takings = Int where 0 <= it <= customers_a_day * most_pay

pub type Visits = List<Visit> where it.size <= customers_a_day

// `past` has the customers who have left, and `current` the one at the stall, who stays after the
// sale until the next is called.
pub type Day {
  pub readonly number: DayNumber,
  pub readonly past: Visits,
  pub readonly current: Visit,
  pub readonly shows_sketch: Bool,
}
  // No bowl is ever below zero. It goes over a list, since only then is a saved day tested against it.
  claim every filling in Filling.all {
    grams_used(@past, @current, filling) <= opening_stock(@number, filling)
  }
  // There's no sixth customer, and bare bread is never sold.
  claim if @past.size == customers_a_day { @current == Visit() }
  claim if @current.sale is not none { not @current.layout.is_empty() }
  // Those who were sent away leave no trace.
  claim every visit in @past { visit.sale is not none or visit == Visit() }
  // The sketch can't be seen before the sale without losing the tip.
  claim if @shows_sketch and @current.sale is none { @current.saw_sketch }

pub Day is Json

fn grams_used(past: Visits, current: Visit, filling: Filling) -> Int {
  past.sum(visit => Int(visit.grams_used(filling))) + current.grams_used(filling)
}

pub fn Day.new(number: DayNumber) -> Day {
  Day { number, past: [], current: Visit(), shows_sketch: false }
}

pub fn Day.is_closed(self) -> Bool { @past.size == customers_a_day }

// Whether there's a customer at the stall who hasn't had their roll.
pub fn Day.is_waiting(self) -> Bool { not @is_closed() and @current.sale is none }

// The customer at the stall, or the last one once it's closed.
pub fn Day.spot(self) -> Spot {
  Spot { day: @number, place: min(@past.size, customers_a_day - 1) }
}

pub fn Day.job(self) -> Job { :in_day(@spot()) }

// The round that a tab takes up when it comes to this day. One that's been sold is already served.
pub fn Day.round(self) -> Round {
  var round = Round(@job(), @current.layout)
  if @current.sale is not none {
    round.roll()
    round.finish_serving()
  }

  round
}

// Whether a tab that has this round is up to date.
pub fn Day.is_at(self, round: Round) -> Bool {
  round.job == @job()
    and round.bench.settled_layout() == @current.layout
    and (round.phase == :laying) == (@current.sale is none)
}

// What was paid by those who have left.
pub fn Day.earlier_takings(self) -> Int { @past.sum(visit => Int(visit.pay())) }

pub fn Day.takings(self) -> Takings { @earlier_takings() + @current.pay() }

pub fn Day.stock(self, filling: Filling) -> Int {
  opening_stock(@number, filling) - grams_used(@past, @current, filling)
}

// What a bowl would hold once this was rolled, which is negative if it's short. A chapati that's been
// sold has already come out of the stock.
pub fn Day.would_leave(self, layout: Layout, filling: Filling) -> Int {
  @stock(filling) - if @is_waiting() { Int(grams_in(layout, filling)) } else { 0 }
}

// The first filling that the bowls haven't enough of to roll this.
pub fn Day.shortage(self, layout: Layout) -> Shortage? {
  filling = try Filling.all.first_where(filling => grams_in(layout, filling) > @stock(filling))
  Shortage { filling, needed: grams_in(layout, filling), left: @stock(filling) }
}

pub fn Day.keep_draft(edit self, draft: Layout) {
  if @is_waiting() { @current.layout = draft }
}

pub fn Day.take_hint(edit self) {
  if @is_waiting() and @current.hints < @spot().order().recipe.size { @current.hints += 1 }
}

pub fn Day.show_sketch(edit self, is_shown: Bool) {
  if @is_closed() { return }
  if is_shown and @is_waiting() { @current.saw_sketch = true }
  @shows_sketch = is_shown
}

// Sells a chapati that has just been rolled, if it's for the waiting customer and there's the
// stock.
pub fn Day.sell(edit self, take round: Round) {
  layout = copy round.bench.layout
  if not @is_waiting() or round.job != @job() { return }
  if layout.is_empty() or @shortage(layout) is not none { return }

  // The books don't wait for the show to end.
  round.finish_serving()
  verdict = round.verdict() else return
  sale = Sale { stars: verdict.stars(), turn: verdict.of_slice(Knife.b).turn }
  @current = Visit { ..@current, layout, sale }
}

pub fn Day.call_next(edit self) {
  if @current.sale is none { return }
  (@past, @current, @shows_sketch) = (@past + [@current], Visit(), false)
}

pub fn Day.send_away(edit self) {
  if not @is_waiting() { return }
  (@past, @current, @shows_sketch) = (@past + [Visit()], Visit(), false)
}

pub fn Day.has_made_rent(self) -> Bool { @is_closed() and @takings() >= rent }

// The day to open next.
pub fn Day.on_offer(self) -> DayNumber {
  if @has_made_rent() { @number.saturating_add(1) } else { @number }
}

pub fn Day.reopen(edit self) {
  if @is_closed() { self = Day(@on_offer()) }
}
