fn fields(literal: Str) -> Text {
  (fields_of(literal) catch _ { return "refused" }).join("|")
}

test fields {
  `'{a}'`                              => ""
  `f'é{a} {b + 1}'`                    => "a|b + 1"
  `F"""{a}"""`                         => "a"
  `f'{{a}} {{{b}}}'`                   => "b"
  `f'{a!r:>{width}.{places}f}}}{b}'`   => "a|width|places|b"
  `f'{a=} {b != c} {d >= e = }'`       => "a|b != c|d >= e "
  `f'{a["}:"]} {b[1:]} { {c: 1}[c] }'` => `a["}:"]|b[1:]| {c: 1}[c] `
  `f'{"""a"}""" + b}'`                 => `"""a"}""" + b`
  `f'\N{DEGREE SIGN}\\N{a}\{b}'`       => "a|b"
  `rf'\N{a}'`                          => "a"
  `f'{a'`                              => "refused"
  `f'{a:'`                             => "refused"
  `f'a}'`                              => "refused"
}
