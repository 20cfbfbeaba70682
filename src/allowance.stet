// What one owner can spare for the whole upload, and how much of it has gone. The limit is a total,
// so a phone that repeats it after reconnecting doesn't get a fresh allowance.
import server/store
import ./pieces { PieceSize }

pub type ByteCount = Int where it >= 0
pub type Allowance { pub limit: ByteCount = 0, pub readonly spent: ByteCount = 0 }

pub Allowance is store.Row

pub fn Allowance.new() -> Allowance { Allowance {} }

// An owner may lower the limit below what's already spent.
pub fn Allowance.remaining(self) -> ByteCount {
  claim result == if @spent < @limit { @limit - @spent } else { 0 }

  max(@limit - @spent, 0)
}

// How many more pieces the owner can pay for.
pub fn Allowance.room(self, cost: PieceSize) -> Int {
  claim result >= 0
  claim every count: Int {
    if count > 0 { (count <= result) == (@spent + count * cost <= @limit) }
  }

  @remaining() / cost
}

// Pays for one attempt, or returns false if that would go over the limit.
pub fn Allowance.charge(edit self, cost: PieceSize) -> Bool {
  claim result == (old @spent + cost <= @limit)
  claim @spent == old @spent + if result { cost } else { 0 }
  claim @limit == old @limit

  if cost > @remaining() { return false }
  @spent += cost
  true
}

// Undoes the charge for an attempt of which nothing was sent.
pub fn Allowance.refund(edit self, cost: PieceSize) {
  require cost <= @spent
  claim @spent == old @spent - cost and @limit == old @limit

  @spent -= cost
}
