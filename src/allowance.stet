// Limits the memory that one reply's disagreements take. They can be far larger than the reply,
// since each has its whole path and both whole values.

pub data DisagreementsTooLarge { max_bytes: Size }

pub DisagreementsTooLarge is Shown {
  fn text(self) -> Text {
    "the reply's disagreements would take more than max_bytes, which is {@max_bytes}"
  }
}

pub type Allowance { max_bytes: Size, spent: Int = 0 }

pub fn Allowance.new(max_bytes: Size) -> Allowance { Allowance { max_bytes } }

pub fn Allowance.spend(edit self, bytes: Int) fails DisagreementsTooLarge {
  if bytes > @max_bytes - @spent { fail DisagreementsTooLarge { max_bytes: @max_bytes } }
  @spent += bytes
}
