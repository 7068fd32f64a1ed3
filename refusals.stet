// Why a packet or a frame can't be rewritten. It's left as it arrived, mark and all, so drop it.

part of remarker

// Where the bytes ran out.
pub type Cut = before_packet | in_ip_header

pub type Refusal =
  | cut_short(Cut)
  // The version that was found.
  | wrong_version(u8)
  | bad_header_length
  | bad_checksum

Refusal is Shown {
  fn text(self) -> Text {
    match self {
      :cut_short(:before_packet) => "cut short: the packet has no bytes"
      :cut_short(:in_ip_header) => "cut short: the bytes end inside the IP header"
      :wrong_version(version) => "wrong IP version {version}"
      :bad_header_length => "bad header length: the IPv4 header claims fewer than five words"
      :bad_checksum => "bad checksum: the IPv4 header is damaged"
    }
  }
}
