// Why a packet or a frame can't be rewritten. It's left as it arrived, mark and all, so drop it.

part of remarker

// Where the bytes ran out.
pub type Cut = in_frame_header | before_packet | in_ip_header

pub type Refusal =
  | cut_short(Cut)
  // The frame's last type. MPLS or PPPoE could hide a marked packet, so a type that the package
  // doesn't know is passed only if it's listed.
  | unsupported_type(u16)
  // The version that was found.
  | wrong_version(u8)
  | bad_header_length
  | bad_checksum

Refusal is Shown {
  fn text(self) -> Text {
    match self {
      :cut_short(:in_frame_header) => "cut short: the frame ends before its last type is complete"
      :cut_short(:before_packet) => "cut short: the packet has no bytes"
      :cut_short(:in_ip_header) => "cut short: the bytes end inside the IP header"
      :unsupported_type(ether_type) => "unsupported frame type 0x{ether_type.hex(4)}"
      :wrong_version(version) => "wrong IP version {version}"
      :bad_header_length => "bad header length: the IPv4 header claims fewer than five words"
      :bad_checksum => "bad checksum: the IPv4 header is damaged"
    }
  }
}
