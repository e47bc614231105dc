# Notes

## Open questions about the spec
None.

## Rules that must always hold
1. A calibrated motor never drives past its end stops.
2. Changing the lens cancels the calibration, and no move is accepted until it's done again.
3. A mark lands on the same lens position from either direction.
4. A pull that's accepted takes the time that was set.
5. An obstruction shorter than the chosen delay never pulls focus off the actor. While a followed
   actor stands still, no brief passer-by moves focus, at any distance. But someone who takes
   another's place, within 10 mm from one millisecond to the next, is taken for them, except as rule
   14 says, or if they cross just after `cross none`.
6. No soft moment goes unreported, even if it falls between two replies, until `take` clears it.
7. A numbered command that the network repeats or delays isn't carried out twice or out of order.
   That leaves out questions, which change nothing. It holds only for its 10 seconds, which run from
   when its sender's latest numbered command last arrived, or a question with a higher number did.
8. Once the stage has been empty, no brief passer-by moves focus before the actor enters. Anyone who
   stays for the delay counts as the actor, since the rangefinder can't tell them apart.
9. After `stop`, no ring turns until it gets another order. A cue of a later run is such an order.
10. In a run, every cue is tried just once, at its exact millisecond and in order, or else is
    reported as skipped.
11. Once a ring has been ordered or stopped by hand during a run, no later cue of that run orders it.
12. An eased ring never turns back, and never overshoots where it was sent. In `pull FROM TO TIME
    ease`, that goes for the hurry to FROM and for the timed part, each by itself.
13. A turn without the word `ease` is never eased, and a mark may be called `ease`.
14. Starting to follow never takes focus to a brief passer-by whom the actor walked past earlier.
15. A question never overtakes another command, or lets one be carried out twice or out of order.
16. After `cross none`, nobody is crossing until the next `cross`.

## Other rules
- Calibrating again first forgets the old calibration, so that motor touches its stops. The marks
  are kept. But a calibration that's still under way, or is putting its ring back, just carries on.
  `stop` before it has found both stops leaves the motor uncalibrated.
- A position beyond a stop, or a distance nearer than the lens can focus, is refused. But a followed
  actor who comes too close leaves the ring at its stop, and is flagged soft.
- A timed move is refused if the motor couldn't make it with all of the slack in its way. The ring
  turns at an even speed, or on its curve if it's eased, once it has made up for the slack.
- In `pull A B ease`, B is always read as a TIME, so anything else there is `bad_time`.
- A new move or pull replaces that motor's last one. Moving, pulling or calibrating focus ends
  following, and so does changing the lens.
- Focus counts as moving for the whole of `pull FROM TO TIME`, even at the moment that it's at FROM.
  While it's following, it counts as moving until its ring has been still for 100 ms.
- A mark is refused while focus is moving, or if it contradicts another mark. Distances are
  whole millimeters, so two positions that read the same can't both be marks. Using a name again
  replaces that mark. A name is up to 12 letters, digits, `-` and `_`, and begins with a letter.
- Beyond the outermost marks, the scale runs to the lens's close focus and to infinity at the stops.
- The rangefinder is simulated too, and reads whoever is nearest, with no noise. Passers-by keep
  their distance, so anyone who's coming or going is taken for the actor, unless someone is being
  followed and they stepped in front somewhere that the actor couldn't have reached.
- Focus doesn't guess where a hidden actor has gone. So one who keeps walking behind someone can go
  soft until they're seen again.
- Following starts with the subject where the marks suggest that focus is. A change to the marks
  turns the ring only once someone is being followed and is in view.
- An `actor none` that empties the stage leaves nobody to follow at once, even if someone enters in
  the same millisecond.
- `cross none` doesn't restart the wait for an actor who's in view. One who was hidden reappears just
  as if the crossings had run out. While someone is being followed, a newcomer who's no nearer than
  the subject is still taken at once.
- An actor who came nearer while hidden is picked up as soon as they're seen to move, even if they
  walked out in front of the passer-by. One who stands still looks like a second passer-by, and has
  to be in view for the delay. One who jumps nearer in plain view, at over 10 m/s, waits too, until
  they're seen to move somewhere that they could have reached at that speed.
- At most 1,000 people can be crossing. A `cross` beyond that is `too_many_people`, even if its place
  is occupied too.
- An actor is sharp or soft even while hidden. An empty stage is never soft.
- Changing the lens leaves the stage and the take's soft moments alone.
- All three rings have the same travel, of up to 100,000 steps, and the same slack. A prime's zoom
  ring turns, but does nothing.
- A `cue` is read from left to right, so a bad name is refused before a bad time, and both before
  anything that's wrong with its command. A first word that can't be cued is `bad_cue`, even if it's
  no command at all, and whatever follows it.
- A replaced cue keeps its turn among ties even if its time changes. One that's erased and stored
  again goes last.
- `action` checks each cue by itself against the rig as it is, and not as earlier cues will leave it.
- `started` stays as it was when cues are stored or erased, even by `uncue *`.
- A hand order skips cues even if it changes nothing, as a `follow` with the same delay does. A
  repeat of a numbered one isn't carried out, so it skips none.
- A cue for `actor` or `cross` orders no ring, though a ring that's following still reacts to it.
- A datagram that's blank, too long, not ASCII text, or itself a reply gets no answer.
- A numbered command that's refused uses up its number. A stale one doesn't renew the 10 seconds.
- A sender's latest number may be forgotten early if 10,000 other senders have started their 10
  seconds since, and then no question brings it back. Senders who only ask questions don't count.
