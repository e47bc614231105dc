// Remembers each sender's latest numbered command, because UDP can repeat and reorder datagrams.
// Questions are never remembered, so "command" here leaves them out.

// A sender may start its numbers again this many milliseconds after its latest command last came,
// or was renewed.
const memory_ms = 10_000

// A sender is forgotten early only if this many others have had a command remembered or renewed
// since it last did.
const generation_size = 10_000

pub data Exchange { number: Int, command: Text, reply: Text, time: Int }

// When `newer` fills up it replaces `older`, which bounds the memory without any searching.
pub type Senders<K: Key + Copy + Owned> { newer: Map<K, Exchange>, older: Map<K, Exchange> }

pub fn Senders.new<K: Key + Copy + Owned>() -> Senders<K> { Senders { newer: Map(), older: Map() } }

pub type Verdict = fresh | repeat(reply: Text) | stale

// What's remembered of a sender's latest command.
pub spec fn Senders.latest(self, sender: K) -> Exchange? {
  @newer.get(sender) else @older.get(sender)
}

// Whether the sender's latest command has this number or a higher one, and last came or was renewed
// under ten seconds ago.
pub spec fn Senders.has_heard(self, sender: K, number: Int, now: Int) -> Bool {
  @latest(sender) is some(last) and number <= last.number and now - last.time < 10_000
}

// Whether all the other senders are remembered just as `before`. One may be forgotten only if
// 10,000 are newer, and never changes in any other way.
pub spec fn Senders.keeps_others(self, sender: K, before: Senders<K>) -> Bool {
  every other: K {
    other == sender
      or @latest(other) == before.latest(other)
      or (@latest(other) is none and before.newer.size >= 10_000 and not before.newer.has(other))
  }
}

fn Senders.find(self, sender: K) -> read Exchange? { @newer.get(sender) else @older.get(sender) }

pub fn Senders.judge(self, sender: K, number: Int, command: Str, now: Int) -> Verdict {
  claim (result is :fresh) == not @has_heard(sender, number, now)

  last = @find(sender) else return :fresh
  if number > last.number or i128(now) - last.time >= memory_ms { return :fresh }
  if number == last.number and command == last.command { :repeat(last.reply) } else { :stale }
}

pub fn Senders.remember(edit self, sender: K, take exchange: Exchange) {
  claim @latest(sender) == exchange and @keeps_others(sender, old self)

  if @newer.size >= generation_size and not @newer.has(sender) {
    @older = replace(edit @newer, Map())
  }

  @newer[sender] = exchange
}

// Takes note of a question. If its number is higher than the latest command's, the sender hasn't
// started its numbers again, so a late copy of that command is still not to be carried out.
pub fn Senders.renew(edit self, sender: K, number: Int, now: Int) {
  last = @find(sender) else return
  if number > last.number { @remember(sender, Exchange { ..last, time: now }) }
}
