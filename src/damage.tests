fn damaged(damage: Damage, position: Size) -> List<u8> {
  damage.apply([0x00, 0x12, 0xff], position)
}

test damaged {
  :flip(0x81), 1 => [0x00, 0x93, 0xff]
  :increment, 1  => [0x00, 0x13, 0xff]
  :increment, 2  => [0x00, 0x12, 0x00]
  :decrement, 0  => [0xff, 0x12, 0xff]
  :drop, 0       => [0x12, 0xff]
  :drop, 2       => [0x00, 0x12]
  :repeat, 2     => [0x00, 0x12, 0xff, 0xff]
  :insert(7), 0  => [0x07, 0x00, 0x12, 0xff]
  :insert(7), 2  => [0x00, 0x12, 0x07, 0xff]
  :set(0xff), 0  => [0xff, 0x12, 0xff]
  :set(0x00), 2  => [0x00, 0x12, 0x00]
  :set(0x12), 1  => [0x00, 0x12, 0xff]
}
