import ./state_file { before }

test "any orders read back as they were saved" (orders: Orders) {
  expect decode(encode(orders)) == orders
}

test "a file that's cut short, added to or changed in any bit is damaged" {
  contents = encode(before())
  expect decode(contents + contents) is none
  for at, byte in contents {
    expect decode(contents[..at]) is none
    for bit in 0..8 {
      var changed = copy contents
      changed[at] = byte ^ (u8(1) << bit)
      expect decode(changed) is none
    }
  }
}

test "a closed runway can't be in use, whatever the checksum says" {
  expect decode(with_checksum(`{"closed":["09"],"in_use":"27"}`)) is not none
  expect decode(with_checksum(`{"closed":["27"],"in_use":"27"}`)) is none
}
