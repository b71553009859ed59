// The people who come to the stall, and what each dish has to teach.
import ./menu { Dish }

pub type Headwear = hair | puffs | wrap | cap | helmet | glasses

pub data Customer { name: Str, request: Str, headwear: Headwear, clothes: Literal }

fn customer(name: Str, headwear: Headwear, clothes: Literal, request: Str) -> Customer {
  Customer { name, request, headwear, clothes }
}

pub table customer_for(dish: Dish) -> Customer {
  :smile     => customer("Nakato", :puffs, "#2b62b0", "It's exam day. I need a lunch that smiles back.")
  :bananas   => customer("Mama Kato", :wrap, "#d9662b", "I sell bananas all day, and I still want three.")
  :lights    => customer("Okello", :helmet, "#e8641b", "My boda was stuck at these for an hour. Let me eat them.")
  :melon     => customer("Auntie Rose", :wrap, "#b0306a", "A slice of watermelon, but hot.")
  :wink      => customer("Brian", :cap, "#7a3fb0", "It's for someone special. Let the last slice wink.")
  :sunrise   => customer("Mzee Mugisha", :glasses, "#55704a", "The sun over my hills: morning, noon and evening.")
  :paw       => customer("Ranger Akello", :cap, "#55702a", "I saw this in the mud by my tent today.")
  :cheeky    => customer("Wasswa", :hair, "#2b62b0", "My twin got a smile. Make mine wag its tongue!")
  :sun       => customer("Teacher Amina", :wrap, "#1f8a80", "Eight rays, evenly spaced. I will be counting.")
  :butterfly => customer("Dr. Namubiru", :glasses, "#d9d4c7", "One from Mabira Forest, beating its wings.")
  :bloom     => customer("Sanyu", :puffs, "#d93a6a", "For my wedding: a flower that opens as I eat.")
  :watch     => customer("Big Ssali", :hair, "#1d1a17", "Everyone here sells a rolex. I want one that ticks.")
}

pub table lesson_for(dish: Dish) -> Str {
  :smile     => "Start with a wide strip of cabbage, and slide it until it smiles."
  :bananas   => "Bread at a ▲ ends up at the top, and about halfway between two is the bottom."
  :lights    => "A strip at the very start of the bread curls into the middle."
  :melon     => "Work from left to right, since each strip moves all the later ones."
  :wink      => "Drag a strip's end to trim it. A knife that misses it won't show it."
  :sunrise   => "Drag an end sideways to slant a strip, and it travels between slices."
  :paw       => "Tomato is thick, so each toe holds the next one back."
  :cheeky    => "Get slice B right first, and then turn the tongue."
  :sun       => "Wrap the tomato round the very middle, and keep the rays narrow."
  :butterfly => "The left wings slant one way, and the right wings the other."
  :bloom     => "A petal in one slice delays the rest. Slant them to make up for it."
  :watch     => "The hand pushes the hour marks about. Slant them to hold them still."
}

// Whoever brings an order that's off the menu, from a link or made at random.
pub const stranger =
  customer("a passer-by", :cap, "#2b62b0", "I ate this once. Can you make it again?")
