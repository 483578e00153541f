// Finds the sides that belong together by their references, although their amounts differ.
part of transfers

// What a side says of its journal entry, apart from the amount.
data Entry { from: Text, to: Text, reference: Text }

fn entry_of(line: Line) -> Entry? {
  reference = try reference_of(line)
  transfer = try (sent_by(line) else received_by(line))
  Entry { from: transfer.from, to: transfer.to, reference }
}

// The positions of the sides that aren't paired, and whose entry has an opposite side that isn't
// either. `paired` has the positions of the first round's pairs.
fn disputed_among(lines: Lines, paired: Set<Int>) -> Set<Int> {
  claim every position: Int {
    result.has(position)
      == (not paired.has(position) and any other, _ in lines {
        not paired.has(other)
          and (share_an_entry(position, other, lines) or share_an_entry(other, position, lines))
      })
  }

  var sent = Set<Entry>(), received = Set<Entry>()
  for position, line in lines {
    invariant every entry in sent {
      any other, side in lines {
        not paired.has(other) and entry_of(side) == entry and side.class.kind is :transfer_out(_)
      }
    }

    invariant every entry in received {
      any other, side in lines {
        not paired.has(other) and entry_of(side) == entry and side.class.kind is :transfer_in(_)
      }
    }

    invariant every done, side in lines {
      if not _rest.has(done) and not paired.has(done) and entry_of(side) is some(entry) {
        if side.class.kind is :transfer_out(_) { sent.has(entry) } else { received.has(entry) }
      }
    }

    if paired.has(position) { continue }
    entry = entry_of(line) else continue
    if line.class.kind is :transfer_out(_) { sent.add(entry) } else { received.add(entry) }
  }

  var disputed = Set<Int>()
  for position, line in lines {
    invariant every done: Int {
      disputed.has(done)
        == (lines.get(done) is some(side)
          and not _rest.has(done)
          and not paired.has(done)
          and entry_of(side) is some(entry)
          and sent.has(entry)
          and received.has(entry))
    }

    if paired.has(position) { continue }
    entry = entry_of(line) else continue
    if sent.has(entry) and received.has(entry) { disputed.add(position) }
  }

  disputed
}
