fn logged(refusal: Refusal) -> Text { "{refusal}" }

test logged {
  :cut_short(:in_frame_header) => "cut short: the frame ends before its last type is complete"
  :cut_short(:before_packet)   => "cut short: the packet has no bytes"
  :cut_short(:in_ip_header)    => "cut short: the bytes end inside the IP header"
  :unsupported_type(0x8847)    => "unsupported frame type 0x8847"
  :unsupported_type(0x002e)    => "unsupported frame type 0x002e"
  :wrong_version(5)            => "wrong IP version 5"
  :bad_header_length           => "bad header length: the IPv4 header claims fewer than five words"
  :bad_checksum                => "bad checksum: the IPv4 header is damaged"
}
