// A sample of the cards that recent requests were for. There's one for the whole store, and a
// range's traffic is the part that falls within it, so splits and joins needn't touch it.
import bytes { Bytes }
import io
import splitmix
import ./cards { Card, Span }
import ./checksums { Damaged }

pub const name = "traffic"
const capacity = 1024

// A request stays in the sample for about this many later ones, so that an old promotion fades.
const memory = 20_000

pub type Traffic { pub readonly sample: List<Card>, seen: Size, pub since_balance: Size }
Traffic is Bytes { is_saved = true }

pub fn Traffic.new() -> Traffic { Traffic { sample: [], seen: 0, since_balance: 0 } }

// This is reservoir sampling, except that a new request's chance stops falling at `memory`. The
// choice is a hash of the count, so it doesn't fall into step with a pattern in the requests.
pub fn Traffic.record(edit self, card: Card) {
  @seen += 1
  @since_balance += 1
  if @sample.size < capacity { return @sample.push(card) }

  slot = Int(splitmix.mix(u64(@seen)) % u64(min(@seen, memory)))
  if slot < capacity { @sample[slot] = card }
}

pub fn Traffic.count_in(self, span: Span) -> Size { @sample.count(card => span.has(card)) }

// The sample is only a guide, so a damaged one is reported and started again.
pub fn load(folder: io.Folder) -> Traffic {
  sealed = folder.read(name) catch io.Error { reason: :missing, .. } { return Traffic() }
  decode(sealed) else {
    io.print_error("loyalty: {Damaged { name }}, so sampling starts again")
    Traffic()
  }
}

fn decode(sealed: [u8]) -> Traffic? { bytes.try_decode<Traffic>(try checksums.unseal(sealed)) }

pub fn save(folder: io.Folder, traffic: Traffic) {
  folder.save(name, checksums.seal(bytes.encode(traffic)))
}
