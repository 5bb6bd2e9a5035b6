// Only knows this package through meter, which the scripts publish and then add to this program.

import ./meter

fn main() { Console.print("{meter.peak_of(30)}") }
