// How far a tracker has got in its stream.

import ./line { Entry }
import ./outcome { are_first_positions }

pub type Stream {
  // How many numbers there have been, which is also the position of the next.
  pub readonly now: Size = 0,
  // Only proofs keep these: every number so far, and for each, the id that a caller would have for
  // it by following the outcomes.
  pub readonly numbers: ProofOnly<List<Int>> = proof_only([]),
  pub readonly ids: ProofOnly<List<Size>> = proof_only([]),
}
  claim @numbers.size == @now and @ids.size == @now and are_first_positions(@ids)

pub fn Stream.new() -> Stream { Stream {} }

// Moves on by one number, which gets an id. Returns that number with its position.
pub inline fn Stream.advance(edit self, number: Int, id: Size) -> Entry {
  proved require @now < Size.largest() and (id == @now or @ids.get(id) == id)

  entry = Entry { position: @now, number }
  @now += 1
  @numbers = proof_only(@numbers + [number])
  @ids = proof_only(@ids + [id])
  entry
}

// Makes one id of three, as when three numbers start a candidate or three rows become a block.
pub fn Stream.join(edit self, first: Size, second: Size, third: Size) {
  proved require first < second < third < @now and @ids[first] == first
  claim @ids == (old @ids).map(id => if id == second or id == third { first } else { id })

  @ids = proof_only(@ids.map(id => if id == second or id == third { first } else { id }))
}
