// Gives every byte in turn, so that 256 draws are exactly fair.
pub shared type EveryByte { pub next: u8 = 0 }

pub EveryByte is Random {
  fn below(self, _n: Int) -> Int { panic("a surprise only asks for bytes") }

  fn bytes(edit self, n: Int) -> List<u8> {
    @next = @next +% 1
    List.filled(n, @next)
  }
}
