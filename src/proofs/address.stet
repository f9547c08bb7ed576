// Why two addresses that differ only in their users are cut into the same other parts.
part of address

spec fn has_sip_scheme(text: [u8]) -> Bool {
  text.cut(':').0.equals_no_case_ascii("sip") or text.cut(':').0.equals_no_case_ascii("sips")
}

proof fn other_parts_are_equal(a: [u8], b: [u8]) {
  require a.size <= Size.max_items(), b.size <= Size.max_items()
  require differ_only_in_user(a, b), has_sip_scheme(a)
  claim uri.split(a) is some(of_a)
    and uri.split(b) is some(of_b)
    and of_b == Parts { ..of_a, user: of_b.user }

  user_ends_at_sign(a)
  user_ends_at_sign(b)
}

// A scheme has no `@`, so the one that ends the user is the first of all.
proof fn user_ends_at_sign(text: [u8]) {
  require has_sip_scheme(text), text.has('@')
  claim text.cut(':').1 is some(after_scheme) and after_scheme.cut('@').1 == text.cut('@').1
}
