// The receipt, which takes the stall's place once the fifth customer has left.
import fields
import extra/data_table
import ./art/slice_art { radius_of }
import ./day { rent }
import ./job { Job }
import ./queue { Spot, spots_on }
import ./result { StarRow }
import ./slice { cut }
import ./slice_views { SlicePicture }
import ./state/day_play
import ./state/stall
import ./strip { Filling }
import ./visit { Sale, Visit }

data Line { spot: Spot, visit: Visit }

Line is fields.Fields

fn column(field: Str, label: Str, numeric: Bool = false) -> data_table.Column {
  data_table.column(field, label, sortable: false, numeric: numeric, has_data: false)
}

view Offered(filling: Filling) {
  <span class="amount">
    "{stall.day.stock_on_offer(filling).with_commas()} g of {filling.name}"
  </span>
}

view ServedSlice(line: Line, sale: Sale) {
  live slice = cut(line.visit.layout, :b)

  <SlicePicture
    slice={@slice}
    radius={radius_of([@slice])}
    upright={(line.spot.order().upright + sale.turn).floor_mod(360)}
    label="Slice B as served"
  />
}

view Cell(line: Line, field: Text) {
  job = Job.in_day(line.spot)

  if field == "customer" {
    <strong>{job.title()}</strong> " " <small>"for {job.customer().name}"</small>
  } else if line.visit.sale is some(sale) {
    match field {
      "slice" => <ServedSlice line={line} sale={sale}/>
      "stars" => <StarRow stars={sale.stars}/>
      "hints" => "{line.visit.hints}"
      "tip" => "{line.visit.tip().with_commas()}"
      else => "{line.visit.pay().with_commas()}"
    }
  } else if field == "slice" {
    "Sent away"
  }
}

pub view Receipt() {
  live lines = spots_on(stall.day.number)
    .filter_map(spot => { Line { spot, visit: try stall.day.past.get(spot.place) } })
  live columns = [
    column("customer", "Customer"),
    column("slice", "Slice B"),
    column("stars", "Stars"),
    column("hints", "Hints", numeric: true),
    column("tip", "Tip", numeric: true),
    column("pay", "Pay", numeric: true),
  ]
  live table = data_table.table(@lines, line => "{line.spot.place}", @columns)
  live takings = stall.day.takings()

  // The focus isn't put on the button, where a second Enter would lose the receipt unread.
  <section class="receipt light" aria-label="Receipt" tabindex="-1" autofocus>
    <h2>"Receipt for day {stall.day.number}"</h2>
    <data_table.Table table={@table} label="Customers" cards={false} cell={Cell}/>
    <footer>
      <p class="sum">
        <strong>"Total {@takings.with_commas()} shillings"</strong>
        <span>
          if stall.day.has_made_rent() {
            "That pays the rent of {rent.with_commas()}."
          } else {
            "That's {(rent - @takings).with_commas()} short of the rent of {rent.with_commas()}."
          }
        </span>
        <span>
          "Day {stall.day.on_offer()} opens with " <Offered filling={:egg}/> ", "
          <Offered filling={:tomato}/> " and " <Offered filling={:cabbage}/> "."
        </span>
      </p>
      <button class="primary" on.click={day_play.change(day => day.reopen())}>
        if stall.day.has_made_rent() {
          "Start day {stall.day.on_offer()}"
        } else {
          "Try day {stall.day.on_offer()} again"
        }
      </button>
    </footer>
  </section>
}
