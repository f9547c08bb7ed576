// Why a stamp can't be read as anything more than one parameter of the first hop.
part of via

spec fn is_address_text(text: [u8]) -> Bool {
  every c in text { c is '0'..='9' | 'a'..='f' | ':' | '.' }
}

proof fn groups_are_hex(groups: [Int], from: Int, to: Int) {
  require 0 <= from <= to <= groups.size, every group in groups { 0 <= group <= 0xffff }
  claim is_address_text(ip_joined(groups, from, to))
}

pub proof fn address_is_hex(address: addr.Addr) {
  claim is_address_text(addr.text_of(address))

  if address is :v6(high, low) {
    groups = addr.groups(high, low)
    prove every at in 0..9 {
      is_address_text(ip_joined(groups, 0, at)) and is_address_text(ip_joined(groups, at, 8))
    } by {
      // These are the groups before and after a "::".
      groups_are_hex(groups, 0, at)
      groups_are_hex(groups, at, 8)
    }
  }
}

proof fn address_is_a_stamp(address: addr.Addr) {
  spec stamp = "received=" + addr.text_of(address)
  claim parameters.is_one_part(stamp) and is_stamp(stamp) and not stamp[stamp.size - 1].is_space()

  address_is_hex(address)
  parameters.plain_text_is_one_part(stamp)
  prove stamp.find('=') == 8
}

proof fn port_is_a_stamp(port: u16) {
  spec stamp = "rport=" + signed_decimal(port)
  claim parameters.is_one_part(stamp) and is_stamp(stamp)
}

proof fn hops_read_back(first: [u8], later: [u8]) {
  require parameters.is_one_item(first, ','), first.last() is some(c) and not c.is_space()
  require later.is_empty() or later[0] == ','
  claim first_hop(first + later) == first and later_hops(first + later) == later

  // Nothing is open at the end of the first hop, so the comma after it is the first that counts.
  parameters.joined(first, later, ',')
}
