// The game's state, and every way that the player can change it.
import ./bench { Bench }
import ./menu { Dish }
import ./slice { cut_all }

pub var dish = Dish.smile
pub var bench = Bench([])

pub live order = @dish.order()
pub live wanted_slices = cut_all(@order.recipe)
pub live layout = @bench.layout
pub live made_slices = cut_all(@layout)

// Every change to the chapati goes through here.
pub fn work(change: fn(edit Bench)) { change(edit @bench) }
