test is_kept_in {
  "", "a"      => true
  "ab", "xab"  => true
  "ab", "axb"  => true
  "aa", "aaa"  => true
  "ab", "a"    => false
  "ab", "axy"  => false
  "ab", "xaby" => false
}
