# Remote lens focus motors

A UDP server that simulates a lens with focus, iris and zoom motors, so that a film crew can try a
focus controller without the lens. It finds the end stops, takes up gear slack, maps positions to
distances from your marks, pulls focus over a set time and follows a rangefinder. Replies say what's
sharp, and when the actor wasn't. A scene can be stored as a list of cues, and replayed exactly.

## Try it

    stet build
    tmp/main --listen 127.0.0.1:9000

Then, in another bash:

```bash
exec 3<>/dev/udp/127.0.0.1/9000
say() { echo "$*" >&3; head -n 1 <&3; }

say calibrate; sleep 2
say move focus 1500; sleep 1; say mark cup
say move focus 3000; sleep 1; say mark door
say move focus 4500; sleep 1; say mark gate
say pull cup gate 2000; sleep 3
say pull door gate 2000 ease; sleep 3   # It starts and lands gently.

say actor 2450; say follow 500; say take
say actor 1500 2000; sleep 3   # The actor walks toward the camera.
say cross 800 400; sleep 1     # Someone hides them for 400 ms.
say moments
```

The last reply shows that the actor was never soft (its time will differ):

    ok time=12034 focus=1518 near=1475 far=1563 eta=0 actor=1500 soft=no soft_moments=0 soft_ms=0 moments=none

To get the same take every time, store the scene. Its first cues take any passers-by off and put
the actor and the lens back, and `take` is cued for when they've settled:

```bash
say cue clear 0 cross none
say cue place 0 actor 2450
say cue open 0 move iris 0
say cue wide 0 move zoom 0
say cue preset 0 pull door gate 200   # Always from the same side, so the slack is the same too.
say cue roll 1000 take
say cue track 1000 follow 500
say cue walk 2000 actor 1500 2000
say cue extra 2500 cross 800 400

say action; sleep 5; say cues; say moments
say action; sleep 5; say cues; say moments   # Only the times differ.
```

Leave out `track` to have your own controller keep the actor sharp.

Anyone who can reach the port can command the rig, and replies are larger than requests, so listen
only on this machine or on the crew's own network. Nothing is saved.

## Commands

A datagram holds one command in ASCII, of up to 1,024 bytes, and gets one line back. Distances are
whole millimeters, or `inf`, which is 1 km. Times are milliseconds, up to a day. Positions are motor
steps from the low end stop. A motor takes up to 10 steps a millisecond.

| Command | What it does |
|-|-|
| `mount [SETTING…]` | Changes the lens, which cancels every calibration and erases the marks. The defaults, and the lens at the start, are `focal=50-100 aperture=2-22 close=500 travel=6000 slack=40`. For a prime, write `focal=35`. |
| `calibrate [MOTOR]` | Finds the end stops and the slack of `focus`, `iris` or `zoom`, or all three. Then it puts the ring back. |
| `move MOTOR POSITION [TIME [ease]]` | Turns a ring. With no time, it goes as fast as it can. |
| `mark NAME [DISTANCE]` | Names where focus is now. With no distance, it reads the lens's true one. A lens has up to 40 marks. |
| `unmark NAME` | Erases a mark. |
| `marks` | Adds `marks=NAME:POSITION:DISTANCE,…` to the reply. |
| `pull TO [TIME [ease]]` | Pulls focus to a mark or a distance. A distance is interpolated between the marks, so more marks make it more exact. |
| `pull FROM TO TIME [ease]` | Hurries to FROM, and then takes TIME to reach TO. Only that part is eased. |
| `follow DELAY` | Follows the rangefinder, and ignores anyone who's in front for less than DELAY, unless they take another's place (see Limits). Sent while following, it only changes the delay. |
| `stop` | Halts every motor, and ends following. |
| `actor DISTANCE [TIME]` | Places the actor, or has them walk there. `actor none` takes them off. |
| `cross DISTANCE TIME` | Has someone cross the shot at that distance, for that long. It's refused as `occupied` less than 100 mm from another passer-by, or from where the actor is now. The actor may still walk or be placed anywhere. |
| `cross none` | Takes every passer-by off at once, if there are any. If that empties the stage, there's nobody to follow. Anyone who crosses afterward is someone new, even at the same distance in the same millisecond. |
| `take` | Starts a new take, which clears the soft moments, so ask for the old ones first. |
| `moments` | Adds `moments=FIRST-LAST,…`, the times of the take's latest 40 soft moments. |
| `status` | Adds the state of the rangefinder, the lens and the motors. |
| `cue NAME AT COMMAND` | Stores a `move`, `pull`, `follow`, `actor`, `cross` or `take` for AT after `action`, in place of any cue with that name. Only its wording is checked now. There's room for 32. |
| `uncue NAME` | Erases a cue, and `uncue *` erases them all. Nothing else does. |
| `action` | Starts a run of the cues. |
| `cut` | Skips every waiting cue. Whatever is turning, following, walking or crossing carries on. |
| `cues` | Adds `running=yes\|no started=TIME cues=NAME:AT:OUTCOME,…`, in playing order. |

A timed move or pull turns at an even speed, unless `ease` follows its TIME. Then the ring gathers
speed for the first half of TIME, and loses it in the second. When a fraction u of TIME has passed,
it has covered 2u² of its way, and from halfway on it has 2(1 − u)² left. Either way, the steps
covered are rounded down, and the slack is taken up first. An eased turn that replaces another starts
its curve afresh, and `stop` still halts it at once. It can be cued, and a mark may be called `ease`.

An eased ring reaches twice its average speed, so it's `too_fast` with less than 1 ms for every 5
steps, as well as whenever an even one would be. On the default lens, 3,000 steps take at least 600 ms
eased, and 304 ms even.

When following starts, and whenever the rangefinder reads nothing, there's nobody to follow. Then
`subject` stays as it was, and the ring only finishes the turn that it was making, until someone has
been in view for the delay without a break, or is seen to move. That goes for nearer and farther
alike. Time in view before `follow` counts only from when the rangefinder's reading last changed, so
an actor who has just stopped waits out the rest of the delay.

A command may begin with a number, as in `17 pull door 500`, and then its reply does too. Count
upward, and if no reply comes, send the same datagram again. A repeat of your latest command gets
the first reply and isn't carried out again, and an older one gets `error stale`. The server
remembers that for each address and port, until 10 seconds after the latest command last arrived.

`status`, `marks`, `moments` and `cues` are *questions* when nothing follows the word, and those
rules leave them out. A numbered question is always answered afresh, with its number. It's never
`stale`, uses up no number and overtakes nothing. If it's numbered higher than your latest other
command, it starts that command's 10 seconds again, even if they had run out. So polling with
higher numbers protects you from late copies.

## Runs

Each cue is carried out when exactly AT milliseconds have passed, as if it had arrived first in that
millisecond, so those at 0 come before the reply to `action`. Ties go in the order that they were
added, and a replaced cue keeps its turn. Marks are looked up when the cue is played. A cue that's
refused changes nothing, and the run goes on. It lasts while any cue is waiting, and until then
`cue`, `uncue` and `action` are refused as `running`.

`action` is `no_cues` on an empty list. It's also refused if a cue would now be `uncalibrated`,
`no_such_mark`, `too_close` or `past_stop`, or is a `pull FROM TO TIME` that's `too_fast`. The reply
names the first such cue, as in `error no_such_mark preset: this lens has no mark with that name`.

The hand wins. A `move`, `pull`, `follow` or `calibrate` that's sent and accepted during a run skips
every waiting cue for the rings that it orders, and `stop` and `mount` do so for all three. Cues for
`actor`, `cross` and `take` still play.

In the reply to `cues`, `started` is the `time` of the latest accepted `action`, so `moments` can be
matched to cues. It and the list may be `none`. An outcome is `unplayed` for a new or replaced cue,
`waiting`, `done`, `skipped`, or the code that refused it, and stays until the next accepted `action`.

## Replies

A refusal is `error CODE MESSAGE`, and changes nothing. src/refusal.stet lists the codes. Any other
reply is `ok` and these fields. It comes at once, without waiting for a motor.

| Field | Meaning |
|-|-|
| `time` | The time since the server started. |
| `focus`, `near`, `far` | Where the lens is really focused, and the nearest and farthest sharp distances, for a blur of 0.025 mm. |
| `eta` | The time that's left of the focus motor's move or pull. |
| `actor`, `soft` | Where the actor is, and whether that's outside `near` to `far`. |
| `soft_moments`, `soft_ms` | How many times the actor has gone soft in this take, and for how long in all. |

`status` adds these:

| Field | Meaning |
|-|-|
| `range`, `subject` | What the rangefinder reads, and the distance that's being followed. Either may be `none`. |
| `estimate` | Where the marks suggest that focus is, or `none` before calibration. |
| `focal`, `aperture` | The focal length and the f-number. |
| `MOTOR.state` | `uncalibrated`, `calibrating`, `moving` or `ready`. |
| `MOTOR.position`, `MOTOR.stalls` | Where the ring really is, and how often it has been driven against a stop. A calibration does that twice. |
| `MOTOR.travel`, `MOTOR.slack` | What calibration measured, once it has. |

## Limits

- Someone who takes another's place, within 10 mm from one millisecond to the next, is taken for
  them. So if a followed actor walks through a passer-by and on behind them, focus waits on that
  passer-by, however brief they are. There are two exceptions. Time in view before `follow` counts
  only from when the reading last changed, and anyone who crosses after `cross none` is someone new.
- With too few marks, a pull to a distance lands wide, and `follow` can turn focus off a sharp actor
  and leave them soft. With none, `pull 3000` focuses the default lens at 3.8 m. Add marks near
  where the actor will be.
- Each passer-by restarts the wait for an actor who's standing still and hasn't been picked up. So a
  busy foreground can keep that actor soft for as long as it lasts.
- While someone is being followed, a farther reading is still taken at once. That includes a
  passer-by who's behind the actor when the actor leaves. A passer-by who stays for the delay is
  followed just as the actor would be.
- Nothing is followed toward the camera at over 10 m/s, unless the delay is under 2 ms, which
  ignores nobody.
- A numbered command is protected only for its 10 seconds. A copy that comes later is carried out,
  even if its sender has been polling without numbers, or with none higher than its latest command's.
- A pull keeps to its schedule, so with a lot of slack it starts unevenly. With `slack=1000`, the
  ring can wait for 100 ms, and then hurries to where it should be. An eased one does the same, so
  it may not start gently, or even land gently if it has barely the time.
- `action` puts nothing back, so two takes are alike only if the first cues do. Begin with
  `cross none`, or the last take's passers-by may still be there.
- A cued `move` or `pull TO` may be `too_fast` when it's played, though `action` was accepted. The
  take then runs without it, so read `cues` after a take.
- A passer-by's place is still `occupied` in their last millisecond. After `cue a 0 cross 800 400`,
  the next can cross there at 401, and not at 400.
- F-numbers are in tenths, so `mount aperture=0.95-16` is refused as `bad_lens`.

## What's proved

The proofs are about the simulated rig, for any travel and slack. Most say what one command or one
millisecond does, whatever came before. What's only tested is said beside each rule, or at the end if
several rules share it.

**Motors**
- A calibration that's left alone finishes, and has then measured the travel and the slack exactly.
  It puts the ring back where it was, even if `calibrate` is sent again meanwhile.
- A calibrated motor never drives against an end stop. Calibrating it again first cancels its
  calibration, so it then touches both.
- Changing the lens leaves every motor uncalibrated, with no marks. An uncalibrated motor stays
  still, and refuses to move, pull, mark or follow, until it's calibrated.
- `stop` halts every motor where it is, and no ring then turns until it gets another order.

**Marks and pulls**
- A mark is accepted just when focus is calibrated and still, there's room, and its distance is
  possible and agrees with the other marks. It records where the ring really is, and stays as it is
  until it's replaced or erased, or the lens is changed. While following, focus is still once its
  ring has rested for 100 ms.
- A move or a pull is accepted just when the motor is calibrated, its positions, marks or distances
  are on this lens, and any TIME is enough. That's 1 ms for every 10 steps of the turn and the slack
  together. An eased turn also needs 1 ms for every 5 of its own steps.
- A move or a pull that's left alone ends with the ring exactly on its position or mark, from either
  direction, when its time is up and not before. `pull FROM TO TIME` first hurries to FROM, and is
  exactly there with all of TIME left. Only another order for that motor, `stop` or `mount` disturbs
  it.
- The ring is never ahead of its curve, even or eased. It can fall behind while the slack is taken
  up, and then catches up at full speed. From then on it's exactly on the curve.
- A calibrated ring never turns away from where it's being sent, or goes past it. In
  `pull FROM TO TIME`, it's sent to FROM and then to TO, so it may turn round at FROM.
- Marks never contradict each other, and the position for a distance is between the marks around it.
  How near the lens then is to that distance is only tested, and depends on the marks.

**Following.** The *subject* is the distance that's being followed, and a passer-by is *brief* until
they've been there for the delay. Two readings in a row that are within 10 mm count as one person,
as Limits says. So if the actor walks through a passer-by and on behind them while focus is
following, that passer-by is taken for the actor, and needn't wait for the delay.
- There's nobody to follow when following starts, and whenever the stage is empty. The subject then
  stays as it was until someone is picked up, which is just when they're seen to move or the reading
  has stood still for the delay. Counting that time is only tested.
- Wherever the actor walked before, a brief passer-by isn't picked up, unless they take someone's
  place in that very millisecond. That leaves out a scene in which someone began to cross exactly
  where the last reading was, with no `cross none` in that millisecond.
- Once the stage has been empty, and so long as every passer-by is brief, nobody is picked up before
  the actor is seen.
- Once the actor is in view and followed, the subject stays on them for as long as they stand still
  and every passer-by is brief, at any distance.
- However the actor moves, a brief passer-by can move the subject in just two ways. One is to within
  10 mm of where the actor was last seen. The other is farther off, though never past an actor who's
  on stage.
- A `cross` is accepted just when there's room, and nobody is less than 100 mm from it.
- `cross none` is always accepted, and then nobody is crossing until the next `cross`. It leaves the
  actor, the motors, the marks and the soft moments alone. A passer-by who's read in the next
  millisecond is someone new, with no time in view. That a hidden actor reappears just as if the
  crossings had run out is only tested.
- While the person who's followed is in view, the ring gets nearer each millisecond to the position
  that the marks give for them, and stays put once it's there. That it's quick enough to keep a
  walking actor sharp is only tested.
- Starting to follow halts the ring. While there's nobody to follow or the subject is hidden, it
  only finishes the turn that it was making.
- While someone is being followed, an actor in view who's no nearer than the subject is followed at
  once. A nearer one is followed as soon as they're seen to move, if they've kept to 10 m/s since
  they were last followed. Just after `cross none`, one who's exactly where a new passer-by is isn't
  seen to move.
- Two things are only tested: the subject that following starts with, and picking up an actor who
  came nearer while hidden and then stands still for the delay.

**Soft moments**
- `near` to `far` is exactly the distances that a thin lens blurs by at most 0.025 mm, at the
  `focus`, `focal` and `aperture` that `status` gives. Working those three out from the rings'
  positions is only tested.
- Every millisecond that ends with the actor outside `near` to `far` is added to `soft_ms`, and no
  other is. Only `take` clears it. Counting and listing the moments of a whole take are only tested.

**Cues**
- A cue is stored just when there's no run, and there's room or it replaces one, whose turn it keeps.
  Only `cue` and `uncue` change what's stored. That `uncue` erases the right one is only tested.
- `action` is accepted just when there's no run, there are cues, and none would now get one of the
  refusals under Runs. A cue can still be refused when it's played. Which cue a refusal of `action`
  names is only tested.
- In a run, every cue is tried just once, at its exact millisecond and with ties in their turns, or
  else is skipped. It does to the rig what the same command would if it were sent, and its outcome
  is what became of it. Sorting the reply to `cues` is only tested.
- Once a ring has been ordered or stopped by hand, no cue is left waiting for it, and no later cue of
  that run orders it. A cue is skipped only by such an order for its ring, or by `cut`.

**Commands**
- A question is always answered afresh, and leaves the rig and the cue list as they were. All that
  it can do to its sender's numbers is to start the latest command's 10 seconds again, which it does
  just when its number is higher.
- Of the other commands, a numbered one isn't carried out if that number or a higher one is
  remembered from its sender, and the rest are tried just once. A number is remembered for 10 seconds
  from its latest copy or such a question, unless a flood of other senders pushes it out. That this
  takes 10,000 of them, and that a repeat gets the first reply, are only tested.
- A refusal leaves the rig and the cue list as they were.

**Also only tested**
- The socket, the clock, and the wording of replies.
- Reading a datagram as a number and a command. That includes where `ease` is read, and that
  commands without it do what they did before.
- Handing a command to the right part of the rig or the cue list, with the values that were sent,
  such as a `pull`'s TIME and `ease`. That's proved only for `move`, `stop`, `cut` and `cross none`.
- The scene itself: that the actor stands and walks where they're told, and that a passer-by stays
  for all of their time.

The lens's curves use floats, and their range is checked at run time. src/cue_list.tests compares
drawn runs with a slow model, and test/shoot.py runs the built server in real time.

## The code

| In src/ | |
|-|-|
| main, protocol, senders, command, reply, refusal | The socket, the clock and the protocol. |
| shoot, cue_list, playable | The rig with its cue list, and the commands that can be cued. |
| rig | The whole simulation, a millisecond at a time. |
| motor, scale, follower, soft_log | The controller, which works from motor loads, marks and readings, and its log. |
| lens, gear, stage, optics, ramp | The simulated world. |
