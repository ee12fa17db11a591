import ./notation { parse_design, parse_register }

test "clashes are listed once each, by kind, then strokes apart, then line" {
  register = parse_register("""
    Close: 0,2 0,0 2,0 3,1
    Crossed box: 0,0 2,0 2,2 0,2 0,0 2,2
    Box: 0,0 2,0 2,2 0,2 0,0
    Bar: 0,0 2,0
    Far: 0,0 1,3 2,0
    L: 0,2 0,0 2,0
    Bar: 0,0 2,0
    U: 5,5 7,5 7,7 5,7
    """)
  found = search(parse_design("0,2 0,0 2,0 2,2"), register.brands, 2, own_size)
  expect found.map(finding => "{finding.brand.name} {finding.brand.line_number}")
    == ["U 8", "L 6", "Bar 4", "Bar 7", "Box 3", "Crossed box 2", "Close 1"]
}
