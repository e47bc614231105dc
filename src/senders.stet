// Remembers each sender's latest numbered request that isn't a question, because UDP can repeat and
// reorder datagrams.

// A sender may start its numbers again this many milliseconds after its latest request last came,
// or was renewed.
const memory_ms = 10_000

// A sender is forgotten early only if this many others have sent numbered requests since.
const generation_size = 10_000

pub data Exchange { number: Int, request: Text, reply: Text, time: Int }

// When `newer` fills up it replaces `older`, which bounds the memory without any searching.
pub type Senders<K: Key + Copy + Owned> { newer: Map<K, Exchange>, older: Map<K, Exchange> }

pub fn Senders.new<K: Key + Copy + Owned>() -> Senders<K> { Senders { newer: Map(), older: Map() } }

pub type Verdict = fresh | repeat(reply: Text) | stale

// What's remembered of a sender's latest request.
pub spec fn Senders.latest(self, sender: K) -> Exchange? {
  @newer.get(sender) else @older.get(sender)
}

// Whether this number, or a higher one, has come from the sender in the last ten seconds.
pub spec fn Senders.has_heard(self, sender: K, number: Int, now: Int) -> Bool {
  @latest(sender) is some(last) and number <= last.number and now - last.time < 10_000
}

// Whether all the other senders are remembered just as `before`. One may be forgotten only if
// 10,000 are newer, and never changes in any other way.
pub spec fn Senders.keeps_others(self, sender: K, before: Senders<K>) -> Bool {
  every other: K {
    other == sender
      or @latest(other) == before.latest(other)
      or (@latest(other) is none and before.newer.size >= 10_000 and not before.newer.has(other))
  }
}

pub fn Senders.judge(self, sender: K, number: Int, request: Str, now: Int) -> Verdict {
  claim (result is :fresh) == not @has_heard(sender, number, now)

  last = @newer.get(sender) else @older.get(sender) else return :fresh
  if number > last.number or i128(now) - last.time >= memory_ms { return :fresh }
  if number == last.number and request == last.request { :repeat(last.reply) } else { :stale }
}

pub fn Senders.remember(edit self, sender: K, take exchange: Exchange) {
  claim @latest(sender) == exchange and @keeps_others(sender, old self)

  if @newer.size >= generation_size and not @newer.has(sender) {
    @older = replace(edit @newer, Map())
  }

  @newer[sender] = exchange
}

// Takes note of a question. If its number is higher than the latest request's, the sender hasn't
// started its numbers again, so a late copy of that request is still not to be carried out.
pub fn Senders.renew(edit self, sender: K, number: Int, now: Int) {
  last = @newer.get(sender) else @older.get(sender) else return
  if number > last.number { @remember(sender, Exchange { ..last, time: now }) }
}
