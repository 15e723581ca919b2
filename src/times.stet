// How merging stores its times. Most limits fit in 32 bits, which halves the memory that it reads.

pub trait Time: Plain {
  of_ns(ns: Int) -> Self
  ns(self) -> Int
}

pub u32 is Time {
  inline fn of_ns(ns: Int) -> u32 { u32(ns) }
  inline fn ns(self) -> Int { self }
}

pub Int is Time {
  inline fn of_ns(ns: Int) -> Int { ns }
  inline fn ns(self) -> Int { self }
}
