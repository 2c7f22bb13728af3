// The replies that are due. For proofs, it also remembers all that came before them.
import ./protocol { Reply }

pub type Outbox {
  due: List<Reply> = [],
  pub readonly sent: ProofOnly<List<Reply>> = proof_only([]),    // all that `flush` has returned
  pub readonly posted: ProofOnly<List<Reply>> = proof_only([]),  // those, and the ones that are due
}
  claim identical(@posted, @sent + @due)

pub fn Outbox.new() -> Outbox { Outbox {} }

pub fn Outbox.post(edit self, take reply: Reply) {
  claim identical(@posted, old @posted + [old reply]) and identical(@sent, old @sent)

  @posted = proof_only(@posted + [reply])
  @due.push(reply)
}

pub fn Outbox.flush(edit self) -> List<Reply> {
  claim identical(@sent, old @sent + result) and identical(@sent, @posted)
  claim identical(@posted, old @posted)

  @sent = proof_only(@posted)
  replace(edit @due, [])
}
