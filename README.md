# Remote lens focus motors

A UDP server that simulates a lens and its motors, so that a film crew can try a focus controller
without the lens.
