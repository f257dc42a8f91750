// The paper that the numbered map is printed on.

pub table Paper | columns: Size | lines: Size {
  upright       | 80            | 60
  sideways      | 120           | 40
}

pub table turned(paper: Paper) -> Paper {
  :upright  => :sideways
  :sideways => :upright
}
