// Laws about several calls. This file is only here for its proofs.
import ./spinal { Position, Sender }

pub proof fn sending_more_keeps_what_was_sent(
  sender: Sender,
  from: Position,
  few: Size,
  many: Size,
) {
  require few <= many
  claim sender.levels(from, many)[..few] == sender.levels(from, few)
}
