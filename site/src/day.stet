// A working day and its books. The takings and the bowls are always worked out from the visits.
must not panic

import json { Json }
import ./job { Job }
import ./layout { Knife, Layout }
import ./queue { DayNumber, Spot, customers_a_day }
import ./round { Round }
import ./stock { full_stock, grams_in, opening_stock }
import ./strip { Filling }
import ./visit { Sale, Visit, most_pay }

pub const rent = 10_000

pub data Shortage { filling: Filling, needed: Int, left: Int }

pub type Takings = Int where 0 <= it <= customers_a_day * most_pay

pub type Visits = List<Visit> where it.size <= customers_a_day

// `past` has the customers who have left, and `current` the one at the stall, who stays after the
// sale until the next is called.
pub type Day {
  pub readonly number: DayNumber,
  pub readonly past: Visits,
  pub readonly current: Visit,
  pub readonly shows_sketch: Bool,
  // A day that was saved before the bowls got leaner lacks this, and so keeps its full bowls.
  pub readonly is_lean: Bool = false,
}
  // No bowl is ever below zero. With `filling: Filling`, a saved day wouldn't be tested against
  // this.
  claim every filling in Filling.all {
    grams_used(@past, @current, filling) <= grams_supplied(@number, @is_lean, filling)
  }
  // There's no sixth customer, and bare bread is never sold.
  claim if @past.size == customers_a_day { @current == Visit() }
  claim if @current.sale is not none { not @current.layout.is_empty() }
  // Those who were sent away leave no trace.
  claim every visit in @past { visit.sale is not none or visit == Visit() }
  // The sketch can't be seen before the sale without losing the tip.
  claim if @shows_sketch and @current.sale is none { @current.saw_sketch }
  // A sale is final, so nobody pays twice, and nothing changes what a customer got or paid.
  claim every method except [reopen] {
    @number == old @number
      and @past.size >= old @past.size
      and every place, visit in old @past { @past[place] == visit }
  }
  claim every method except [reopen] {
    if old @current.sale is not none { (@past.get(old @past.size) else @current) == old @current }
  }
  // A day that's under way keeps the bowls that it opened with.
  claim every method except [reopen] { @is_lean == old @is_lean }
  // Only a sale changes the takings or the bowls.
  claim every method except [sell, reopen] {
    @takings() == old @takings()
      and every filling: Filling { @stock(filling) == old @stock(filling) }
  }
  // While a customer is at the stall, nothing buys back a hint or a look at the sketch.
  claim every method except [reopen] {
    if @past.size == old @past.size {
      @current.hints >= old @current.hints and (@current.saw_sketch or not old @current.saw_sketch)
    }
  }

pub Day is Json

fn grams_supplied(number: DayNumber, is_lean: Bool, filling: Filling) -> Int {
  if is_lean { opening_stock(number, filling) } else { full_stock(number, filling) }
}

fn grams_used(past: Visits, current: Visit, filling: Filling) -> Int {
  past.sum(visit => Int(visit.grams_used(filling))) + current.grams_used(filling)
}

pub fn Day.new(number: DayNumber) -> Day {
  claim result.number == number and result.past.is_empty() and result.current == Visit()
  claim result.takings() == 0 and not result.shows_sketch and result.is_lean
  claim every filling: Filling { result.stock(filling) == opening_stock(number, filling) }

  Day { number, past: [], current: Visit(), shows_sketch: false, is_lean: true }
}

pub fn Day.is_closed(self) -> Bool { @past.size == customers_a_day }

// Whether there's a customer at the stall who hasn't had their roll.
pub fn Day.is_waiting(self) -> Bool { not @is_closed() and @current.sale is none }

// The customer at the stall, or the last one once it's closed.
pub fn Day.spot(self) -> Spot {
  Spot { day: @number, place: min(@past.size, customers_a_day - 1) }
}

pub fn Day.job(self) -> Job { :in_day(@spot()) }

// The round that a tab takes up when it comes to this day. One that's been sold is already served.
pub fn Day.round(self) -> Round {
  claim @is_at(result) and result.phase != :serving

  var round = Round(@job(), @current.layout)
  if @current.sale is not none {
    round.roll()
    round.finish_serving()
  }

  round
}

// Whether a tab that has this round is up to date.
pub fn Day.is_at(self, round: Round) -> Bool {
  round.job == @job()
    and round.bench.settled_layout() == @current.layout
    and (round.phase == :laying) == (@current.sale is none)
}

// What was paid by those who have left.
pub fn Day.earlier_takings(self) -> Int { @past.sum(visit => Int(visit.pay())) }

pub fn Day.takings(self) -> Takings {
  claim result == (@past + [@current]).sum(visit => visit.pay())

  @earlier_takings() + @current.pay()
}

// What a bowl held before the first sale.
pub fn Day.opened_with(self, filling: Filling) -> Int {
  claim result
    == if @is_lean { opening_stock(@number, filling) } else { full_stock(@number, filling) }

  grams_supplied(@number, @is_lean, filling)
}

pub fn Day.stock(self, filling: Filling) -> Int {
  spec sold = (@past + [@current]).filter(visit => visit.sale is not none)
  claim result == @opened_with(filling) - sold.sum(visit => grams_in(visit.layout, filling))
  claim 0 <= result <= @opened_with(filling)

  @opened_with(filling) - grams_used(@past, @current, filling)
}

// What a bowl would hold once this was rolled, which is negative if it's short. A chapati that's
// been sold has already come out of the stock.
pub fn Day.would_leave(self, layout: Layout, filling: Filling) -> Int {
  @stock(filling) - if @is_waiting() { Int(grams_in(layout, filling)) } else { 0 }
}

// The first filling that the bowls haven't enough of to roll this.
pub fn Day.shortage(self, layout: Layout) -> Shortage? {
  claim (result is none) == every kind: Filling { grams_in(layout, kind) <= @stock(kind) }
  claim if result is some(short) {
    short.needed == grams_in(layout, short.filling)
      and short.left == @stock(short.filling)
      and short.needed > short.left
      and every kind: Filling {
        if Int(kind) < Int(short.filling) { grams_in(layout, kind) <= @stock(kind) }
      }
  }

  filling = try Filling.all.first_where(filling => grams_in(layout, filling) > @stock(filling))
  Shortage { filling, needed: grams_in(layout, filling), left: @stock(filling) }
}

pub fn Day.keep_draft(edit self, draft: Layout) {
  if @is_waiting() { @current.layout = draft }
}

pub fn Day.take_hint(edit self) {
  if @is_waiting() and @current.hints < @spot().order().recipe.size { @current.hints += 1 }
}

pub fn Day.show_sketch(edit self, is_shown: Bool) {
  if @is_closed() { return }
  if is_shown and @is_waiting() { @current.saw_sketch = true }
  @shows_sketch = is_shown
}

// Sells a chapati that has just been rolled, if it's for the waiting customer and there's the
// stock.
pub fn Day.sell(edit self, round: Round) {
  spec rolled = round.bench.layout
  spec is_accepted = old @is_waiting()
    and round.job == old @job()
    and round.phase != :laying
    and not rolled.is_empty()
    and every filling: Filling { grams_in(rolled, filling) <= old @stock(filling) }
  claim if not is_accepted { identical(self, old self) }

  // The customer pays for the roll that they got, as they judge it, and it comes out of the bowls.
  claim if is_accepted {
    @current == Visit { ..old @current, layout: rolled, sale: @current.sale }
      and @current.sale?.stars == (old @spot()).order().judge(rolled).stars()
      and @past == old @past
  }

  claim if is_accepted { @takings() == old @takings() + @current.pay() }
  claim if is_accepted {
    every filling: Filling {
      @stock(filling) == old @stock(filling) - grams_in(rolled, filling)
    }
  }

  layout = round.bench.layout
  if not @is_waiting() or round.job != @job() { return }
  if layout.is_empty() or @shortage(layout) is not none { return }

  // The books don't wait for the show to end.
  var served = copy round
  served.finish_serving()
  verdict = served.verdict() else return
  sale = Sale { stars: verdict.stars(), turn: verdict.of_slice(Knife.b).turn }
  @current = Visit { ..@current, layout, sale }
}

pub fn Day.call_next(edit self) {
  claim if old @current.sale is none {
    identical(self, old self)
  } else {
    @past.size == old @past.size + 1 and identical(@current, Visit()) and not @shows_sketch
  }

  if @current.sale is none { return }
  (@past, @current, @shows_sketch) = (@past + [@current], Visit(), false)
}

pub fn Day.send_away(edit self) {
  claim if old @is_waiting() {
    @past.size == old @past.size + 1 and identical(@current, Visit()) and not @shows_sketch
  } else {
    identical(self, old self)
  }

  if not @is_waiting() { return }
  (@past, @current, @shows_sketch) = (@past + [Visit()], Visit(), false)
}

pub fn Day.has_made_rent(self) -> Bool { @is_closed() and @takings() >= rent }

// The day to open next.
pub fn Day.on_offer(self) -> DayNumber {
  if @has_made_rent() { @number.saturating_add(1) } else { @number }
}

// What the receipt says that a bowl will open with.
pub fn Day.stock_on_offer(self, filling: Filling) -> Int { opening_stock(@on_offer(), filling) }

pub fn Day.reopen(edit self) {
  claim if old @past.size < 5 { identical(self, old self) } else { self == Day(@number) }
  claim if old @past.size == 5 and old @number < Int.max_value() {
    @number == old @number + if old @takings() >= 10_000 { 1 } else { 0 }
  }

  // The day opens with just the bowls that the receipt said it would.
  claim if old @is_closed() {
    @number == old @on_offer()
      and every filling: Filling { @stock(filling) == old @stock_on_offer(filling) }
  }

  if @is_closed() { self = Day(@on_offer()) }
}
