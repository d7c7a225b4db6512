// Makes all 29,997 cheeses, and checks that none has changed. It takes minutes, so the gate leaves
// it out. Run it after any change to the generator, or to what a Tunnel or a Cheese allows:
//
//     stet build slow/every_cheese.stet && tmp/every_cheese
import parallel
import /site/src/rules/fingerprint { fingerprint }
import /site/src/rules/generator
import /site/src/rules/label { Label, Ripeness }

table expected(ripeness: Ripeness) -> u32 {
  :mild    => 2_625_523_052
  :mature  => 1_249_034_746
  :pungent => 4_170_278_968
}

fn fingerprint_all(ripeness: Ripeness) -> u32 {
  var sum: u32 = 0
  for cheese in parallel.filled_by(9999, i => generator.make(Label { ripeness, number: i + 1 })) {
    sum = fingerprint(cheese, earlier: sum)
  }

  sum
}

fn main() -> u8 {
  var status: u8 = 0
  for ripeness in Ripeness.all {
    found = fingerprint_all(ripeness)
    if found == expected(ripeness) {
      Console.print("The {ripeness.name} cheeses are as they always were.")
    } else {
      Console.print("A {ripeness.name} cheese has changed. Their fingerprint is now {found}.")
      status = 1
    }
  }

  status
}
