fn parts(value: Str) -> Text {
  (first, parameters) = split(value)
  ([first] + parameters).map(part => part.utf8_lossy()).join("|")
}

test parts {
  ""              => ""
  "a;"            => "a|"
  "a; b=1;;c"     => "a| b=1||c"
  `"a;b" <c;d>;e` => `"a;b" <c;d>|e`
  `a;b="\";";c`   => `a|b="\";"|c`
  `a;b="\\";c`    => `a|b="\\"|c`
  `a;b="<";c`     => `a|b="<"|c`
  `<a">;b`        => `<a">|b`
  `a\;b`          => `a\|b`
}
