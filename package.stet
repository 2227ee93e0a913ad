stet 56 sha384:658c0ceddce032c2ec93ad0d6c2df790ca35b82e3f3ce2910de0543e517042ed50e513aa28f6096ac7d51be6bb79e9c1

// The sites that the page may load from or send to. It checks each address against this as it runs (stet doc NEEDS, Pages).
limits site
  may connect to self
  // Only the save starts a round, or asks a gate whether a round is its own.
  only site/src/gate may use site/src/round.Round.new, site/src/round.Round.hides
  only site/src/progress may use site/src/gate.Gate.new_round, site/src/gate.Gate.owns
  // A wild gate's id is its seal, so a view that could read one could show the answer.
  only site/src/gate may use site/src/seal.read
  // Every play goes through the save, so the page can't take a free picture on a copy of a round.
  only site/src/progress may use site/src/round.Round.play
  only site/src/journey may use site/src/progress.Progress.play

ui site/
