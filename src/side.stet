pub type Side = left | right

pub fn Side.other(self) -> Side {
  if self is :left { :right } else { :left }
}
