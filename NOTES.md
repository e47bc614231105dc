# Notes

## Open questions about the spec
- **What should focus do while the actor is hidden?** It holds still. Guessing where they have gone
  could pull focus off an actor who has stopped, which the spec forbids. So an actor who keeps
  walking behind someone can go soft until they're seen again.
- **Is the rangefinder simulated too?** Yes. Commands place an actor and send people across, and the
  rangefinder reads whoever is nearest. That way the server knows when the actor is really soft.
- **Which motors make up the set?** Focus, iris and zoom. Only focus has marks.

## Rules that must always hold
1. A calibrated motor never drives past its end stops.
2. Changing the lens cancels the calibration, and no move is accepted until it's done again.
3. A mark lands on the same lens position from either direction.
4. A pull that's accepted takes the time that was set.
5. An obstruction shorter than the chosen delay never pulls focus off the actor.
6. No soft moment goes unreported, even if it falls between two replies.
7. A numbered command that the network repeats or delays isn't carried out twice or out of order.
