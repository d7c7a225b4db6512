stet 56 sha384:658c0ceddce032c2ec93ad0d6c2df790ca35b82e3f3ce2910de0543e517042ed50e513aa28f6096ac7d51be6bb79e9c1

// The sites that the page may load from or send to. It checks each address against this as it runs (stet doc NEEDS, Pages).
limits site
  may connect to self

  // Nothing may peek at the answer by making a second round or cheese, and playing that.
  only site/src/state/links may use site/src/state/game.open
  only site/src/state/game may use site/src/state/in_hand.stet
  only site/src/state/in_hand may use site/src/rules/serving.stet
  only site/src/rules/serving may use site/src/rules/generator.make, site/src/rules/entry.Entry.replay
  only site/src/rules/serving, site/src/rules/entry may use site/src/rules/round.Round.slice
  only site/src/rules/serving, site/src/rules/entry may use site/src/rules/round.Round.push_wires
  only site/src/rules/serving, site/src/rules/entry may use site/src/rules/round.Round.melt

ui site/
