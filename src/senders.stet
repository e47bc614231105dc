// Remembers each sender's latest numbered request, because UDP can repeat and reorder datagrams.

// A sender may start its numbers again this many milliseconds after its latest request last came.
const memory_ms = 10_000

// A sender is forgotten early only if this many others have sent numbered requests since.
const generation_size = 10_000

pub data Exchange { number: Int, request: Text, reply: Text, time: Int }

// When `newer` fills up it replaces `older`, which bounds the memory without any searching.
pub type Senders<K: Key + Copy + Owned> { newer: Map<K, Exchange>, older: Map<K, Exchange> }

pub fn Senders.new<K: Key + Copy + Owned>() -> Senders<K> { Senders { newer: Map(), older: Map() } }

pub type Verdict = fresh | repeat(reply: Text) | stale

pub fn Senders.judge(self, sender: K, number: Int, request: Str, now: Int) -> Verdict {
  last = @newer.get(sender) else @older.get(sender) else return :fresh
  if number > last.number or i128(now) - last.time >= memory_ms { return :fresh }
  if number == last.number and request == last.request { :repeat(last.reply) } else { :stale }
}

pub fn Senders.remember(edit self, sender: K, take exchange: Exchange) {
  if @newer.size >= generation_size and not @newer.has(sender) {
    @older = replace(edit @newer, Map())
  }

  @newer[sender] = exchange
}
