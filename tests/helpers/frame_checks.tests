// Checks of what becomes of a frame, which try both ways to call `rewrite_frame`.

import remarker { Refusal, Remarking, TrustTable }
import ./samples { frame_of }
import ./tables { port_in }

// Rewrites the frame by the port's name, and then another copy on the port itself.
pub fn expect_frame_rewrite(
  table: TrustTable,
  name: Str,
  before: Str,
  after: Str,
  told: Remarking?,
) {
  port = port_in(table, name)
  var by_name = frame_of(before), on_port = frame_of(before)
  expect table.rewrite_frame(name, edit by_name) == told
  expect port.rewrite_frame(edit on_port) == told
  expect by_name == frame_of(after) and on_port == frame_of(after)
}

// The frame is refused both ways, and doesn't change.
pub fn expect_frame_refusal(table: TrustTable, name: Str, sent: [u8], refusal: Refusal) {
  port = port_in(table, name)
  var frame = copy sent
  expect table.rewrite_frame(name, edit frame) fails Refusal(by_name) and by_name == refusal
  expect port.rewrite_frame(edit frame) fails Refusal(on_port) and on_port == refusal
  expect frame == sent
}
