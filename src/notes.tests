test emptied {
  "# For Anna\nI knew\n#____"     => "#\nI knew\n#"
  "# For Anna\r\nI knew\r\n\r\n"  => "#\nI knew\r\n\r\n"
  "# For\rAnna\u{2028}x\nI knew"  => "#\nI knew"
  "\u{feff}# For Anna\n## I knew" => "#\n#"
  ""                              => ""
}

test "a # after any other character starts no note" {
  draft = each(" #a", "\t#a", "I #a", "I\r#a", "＃a", "\u{feff}\u{feff}#a", "\n\u{feff}#a")
  expect emptied(draft) == draft
}
