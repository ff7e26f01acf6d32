import ../words { counted }

test "a sign at either edge of a word is part of it" {
  expect counted("(\u{2c8}moon moon\u{2d0})") == "\u{2c8}moon=4 moon\u{2d0}=4"
}

test "a bracket stays outside a word that doesn't hold its partner" {
  expect counted("(the sea) sea() [re)turn (sea(s) (re)do)")
    == "the=3 sea=3 sea=3 re)turn=6 sea(s)=4 (re)do=4"
}

expect counted("*’*I*’* ‘[ré]ré’ sea(s*)") == "I=1 [ré]ré=4 sea(s*)=4"
